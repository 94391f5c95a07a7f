// Reads scans that have too few or too many fillers after the name.

import random
import time { Date }
import ../passport_lines { Document, read_document, read_document_with_forms }
import ../reader/candidates { Guesses }
import ../reader/dates { BirthDate }
import ../reader/forms { Form }
import ../reader/names { Name }
import ./helpers { british, described, expect_refusal, scanned, two_lines }
import ./issuer { today }

const john_smith = Name { surname: "SMITH", given_names: "JOHN", may_be_cut_short: false }

fn with_name_line_of(length: Size) -> Text { two_lines("P<GBRSMITH<<JOHN", british, length) }

test "a name line that's too short gets fillers, which aren't repairs" {
  document = scanned(with_name_line_of(43))
  expect document.name == :unchecked(john_smith) and document.name_line == :lengthened(1)
  expect document.number == :verified("536401372")
  expect document.birth_date == :verified(BirthDate { year: 1988, month: 3, day: 11 })
  expect document.expiry_date == :verified(Date { year: 2031, month: 6, day: 2 })
  expect document.repairs == [] and described(document.blind_spots) == ["number 2:3 6>G"]
  expect scanned(with_name_line_of(39)) == Document { ..document, name_line: :lengthened(5) }
  expect scanned(with_name_line_of(44)) == Document { ..document, name_line: :as_scanned }
}

test "a name line that's too long loses fillers" {
  exact = scanned(with_name_line_of(44))
  expect scanned(with_name_line_of(45)) == Document { ..exact, name_line: :shortened(1) }
  expect scanned(with_name_line_of(49)) == Document { ..exact, name_line: :shortened(5) }
}

test "a miscount of more than five is refused" {
  expect_refusal(with_name_line_of(38), [38, 44])
  expect_refusal(with_name_line_of(50), [50, 44])
}

test "only fillers are dropped" {
  expect_refusal(with_name_line_of(44).replace("\n", "K\n"), [45, 44])
  expect_refusal(with_name_line_of(44).replace("\n", "C<\n"), [46, 44])
}

test "the other line has to be exactly right" {
  length: Size = each(44, 43)
  expect_refusal(with_name_line_of(length).replace("<08", "08"), [length, 43])
  expect_refusal(with_name_line_of(length) + "<", [length, 45])
}

test "a miscount is forgiven with forms too, and moves no repair" {
  scan = with_name_line_of(42).replace("GBRSMITH", "6BRSM1TH").replace("536", "53G")
  forms = [Form { letter: "P", issuer: "GBR", pattern: "#########" }]
  document = read_document_with_forms(scan, today, each(0, 1, 2), forms)
  expect document.name_line == :lengthened(2)
  expect document.number == :repaired("536401372") and document.number_form == :in_form
  expect described(document.repairs) == ["issuing_state 1:3 6>G", "name 1:8 1>I", "number 2:3 G>6"]
}

const short_card = """
  I<UTO5334013720<<<<<<<<<<<<<<<
  8803115M3106028UTO<<<<<<<<<<<4
  SMITH<<JOHN<<<<<<<<<<<<<<<<
  """

test "the name's line is the last of three" {
  card = scanned(short_card)
  expect card.name == :unchecked(john_smith) and card.name_line == :lengthened(3)
  expect card.number == :verified("533401372")
  expect scanned(short_card + "<<<<<") == Document { ..card, name_line: :shortened(2) }
  expect_refusal(short_card.replace("<\n", "\n"), [29, 30, 27])
}

test "the other line's length decides the layout" {
  second_line = "5364013723GBR8803115M3106028<<<<<<<<"
  visa = scanned(two_lines("V<GBRSMITH<<JOHN", second_line, 40))
  expect visa.layout == :mrv_b and visa.name_line == :shortened(4)
  expect visa.number == :verified("536401372")
  expect_refusal(two_lines("V<GBRSMITH<<JOHN", second_line, 44), [44, 36])
}

test "a miscount elsewhere on the line isn't looked for" {
  joined = scanned(with_name_line_of(44).replace("SMITH<<", "SMITH<"))
  expect joined.name == :unchecked(Name { ..john_smith, surname: "SMITH JOHN", given_names: "" })
  expect joined.name_line == :lengthened(1) and joined.repairs == []
  moved = scanned(with_name_line_of(44).replace("P<", "P"))
  expect moved.name == :unchecked(Name { ..john_smith, surname: "MITH" })
  expect moved.issuing_state == :unreadable("BRS") and moved.name_line == :lengthened(1)
}

// Whether the answer warns of a shift, which is the same with forms.
fn is_shifted(start: Str, length: Size, nationality: Str) -> Bool {
  scan = two_lines(start, british.replace("GBR", nationality), length)
  forms =
    ["GBR", "USA", "D"].map(state => Form { letter: "P", issuer: state, pattern: "#########" })
  is_warned = scanned(scan).may_be_shifted
  expect read_document_with_forms(scan, today, 1, forms).may_be_shifted == is_warned
  is_warned
}

test is_shifted {
  "PAUSANDERSON<<JOHN", 43, "AUS" => true
  "P<D<KLEIN<<HANS", 43, "D<<"    => true
  "P<<GBRSMITH<<JOHN", 45, "GBR"  => true
  "VNUSASMITH<<JOHN", 43, "GBR"   => true
  "P<6BRSMITH<<JOHN", 43, "6BR"   => true
  "P<GBRSMITH<<JOHN", 43, "GB?"   => true
  "P<GB0SMITH<<JOHN", 43, "GB0"   => true
  "P<GB?SMITH<<JOHN", 43, "GB?"   => true
  "P<GBRSMITH<<JOHN", 43, "GBR"   => false
  "P<GBRSMITH<<JOHN", 43, "6BR"   => false
  "P<GBRSMITH<<JOHN", 44, "AUS"   => false
  "P<GBROBERTS<<JOHN", 43, "GBR"  => false
  "VAUSANDERSON<<JOHN", 43, "USA" => false
}

test "a card of three lines has no warning of a shift" {
  card = scanned(short_card.replace("8UTO", "8GBR"))
  expect card.name_line == :lengthened(3) and not card.may_be_shifted
}

test "a slip before a national's name is warned of, unless it leaves the issuer as it was" (
  seed: u64,
  guesses: Guesses,
) {
  var rng = random.new(seed)
  for _ in 0..20 {
    issued = issuer.issue(edit rng)
    if issued.layout == :td1 { continue }
    var chars = copy issued.chars
    for index, at in issued.nationality_at { chars[at] = chars[2 + index] }
    [top, bottom] = issued.lines(chars).lines() else panic("it has two lines")

    // The line's end may be miscounted too, but not so that the two cancel out.
    (at, count) = (rng.below(6), 1 + rng.below(2))
    slipped = if rng.below(2) == 0 {
      top[..at] + top[at + count..] + "<".repeat(rng.below(count))
    } else {
      top[..at] + ["<", "K", "A", "0"][rng.below(4)].repeat(count) + top[at..]
    }

    // A name that's pushed past the line's end is refused.
    document = read_document("{slipped}\n{bottom}", today, guesses) catch _ { continue }
    expect document.may_be_shifted or slipped[2..5] == top[2..5]
  }
}

// Whether the name is marked as possibly cut short, if it's read.
fn is_marked(name_line: Str) -> Bool? {
  card = scanned("{short_card.lines()[..2].join("\n")}\n{name_line}")
  :unchecked(name) = card.name else return none
  name.may_be_cut_short
}

test is_marked {
  "PAPANDROPOULOUS<<JONATHON<ALEC"   => true
  "PAPANDROPOULOUS<<JONATHON<ALEC<<" => true
  "PAPANDROPOULOUS<<JONATHON<ALE"    => true
  "PAPANDROPOULOUS<<JONATHON"        => true
  "PAPANDROPOULOUS<<JONATHON0"       => true
  "PAPANDROPOULOUS<<JONATHON<"       => false
  "PAPANDROPOULOUS<<JONATHON<<K"     => false
  "PAPANDROPOULOUS<<JONATHON<<E"     => none
}

test "a name that fills its field is still marked, whichever character its line loses" {
  full = "PAPANDROPOULOUS<<JONATHON<ALEC"
  lost = each(0..30)
  expect is_marked(full[..lost] + full[lost + 1..]) == true
}

test "an added filler is a K's neighbour, and is in the text of an unreadable name" {
  card = short_card.replace("SMITH<<JOHN<<<<<<<<<<<<<<<<", "WOLFESCHLEGELSTEINHAUSENBERK")
  expect described(scanned(card).blind_spots) == ["name 3:28 K><"]
  expect scanned(card.replace("WOLF", "W?LF")).name == :unreadable("W?LFESCHLEGELSTEINHAUSENBERK<<")
}
