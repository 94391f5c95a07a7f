// Compares the checked fields with a slow model, which tries every combination of candidates.

import random { Rng }
import time { Date }
import ../passport_lines { read_document }
import ../reader/candidates { Guesses }
import ../reader/readings { Reading }
import ./issuer { Issued, alphabet, check_digit, confusions, text_at, today }

// Every text that's within so many guesses of the scan. Only the free indexes can hold letters.
fn variants(scanned: Str, is_free: fn(Int) -> Bool, guesses: Int) -> List<Text> {
  forced = Text.from_chars(List.filled_by(scanned.size, at => {
    group = confusions.first_where(each => each.contains(scanned[at..at + 1]))
    Char(if not is_free(at) and group is some(digit_first) { digit_first[0] } else { scanned[at] })
  }))

  var found = Set.of([forced])
  for _ in 0..guesses {
    for text in found.keys() {
      for at in 0..text.size {
        char = text[at..at + 1]
        group = if char == "K" {
          "<"
        } else {
          confusions.first_where(each => each.contains(char)) else ""
        }

        if not is_free(at) { continue }
        for other in group.chars { found.add("{text[..at]}{other}{text[at + 1..]}") }
      }
    }
  }

  found.keys()
}

fn passing(
  scanned: Str,
  is_free: fn(Int) -> Bool,
  guesses: Int,
  passes: fn(Str) -> Bool,
) -> List<Text> {
  if passes(scanned) { return [scanned] }
  variants(scanned, is_free, guesses).filter(text => passes(text))
}

fn ends_in_its_digit(text: Str) -> Bool { text.ends_with(check_digit(text[..text.size - 1])) }

fn is_number(text: Str) -> Bool {
  if text.starts_with("<") { return false }
  if text.size == 10 { return ends_in_its_digit(text) }
  not text[10..].contains("<") and ends_in_its_digit(text[..9] + text[10..])
}

fn is_date(text: Str, may_have_zeros: Bool) -> Bool {
  number = text.to_u64() else return false
  least = if may_have_zeros { 1 } else { 0 }
  (year, month, day) = (Int(number / 100_000), Int(number / 1000 % 100), Int(number / 10 % 100))
  ends_in_its_digit(text) and Date.of(2000 + year, max(month, least), max(day, least)) is not none
}

// The combinations of the fields' candidates that pass the composite digit.
fn combinations(issued: Issued, fields: [List<Text>], places: [List<Int>]) -> List<List<Text>> {
  var all: List<List<Text>> = [[]]
  for texts in fields {
    all = all.flat_map(start => texts.map(text => start + [text]))
  }

  all.filter(combination => {
    var chars = copy issued.chars
    for field, text in combination {
      for index, at in places[field] { chars[at] = Char(text[index]) }
    }

    issued.composite_at.is_empty()
      or text_at(chars, issued.composite_at) == check_digit(issued.composite_text(chars))
  })
}

// The outcome for the number, the birth date, the expiry date and the optional data, and the
// characters once they've been repaired.
fn model(issued: Issued, chars: [Char], guesses: Int) -> (List<Text>, List<Char>) {
  places = [
    issued.number_at,
    issued.born_at,
    issued.expires_at,
    issued.optional_at,
    issued.composite_at,
  ]
  scans = places.map(field => text_at(chars, field))
  var fields: List<List<Text>> = [
    passing(scans[0], at => at != 9 and at != scans[0].size - 1, guesses, is_number),
    passing(scans[1], _ => false, 0, text => is_date(text, true)),
    passing(scans[2], _ => false, 0, text => is_date(text, false)),
    passing(
      scans[3],
      at => at < 14,
      guesses,
      text => issued.layout != :td3 or ends_in_its_digit(text),
    ),
    variants(scans[4], _ => false, 0),
  ]

  var found = combinations(issued, fields, places)
  if found.is_empty() and issued.layout is :td1 | :td2 {
    var widened = copy fields
    widened[3] = variants(scans[3], _ => true, guesses)
    found = combinations(issued, widened, places)
  }

  is_visa = issued.composite_at.is_empty()
  var outcomes = List<Text>(), repaired = copy chars
  for field, own in fields {
    left = if is_visa { copy own } else { Set.of(found.map(each => each[field])).keys() }
    if left is [only] {
      for index, at in places[field] { repaired[at] = Char(only[index]) }
    }

    outcomes.push(match left {
      [] => if own.is_empty() { "unreadable" } else { "unconfirmed {own.size}" }
      [_] if is_visa and field == 3 => "unchecked"
      [only] => if only == scans[field] { "verified" } else { "repaired" }
      else => "ambiguous {left.size}"
    })
  }

  (outcomes[..4], repaired)
}

fn outcome<T>(reading: Reading<T>) -> Text {
  match reading {
    :verified(_) => "verified"
    :repaired(_) => "repaired"
    :unchecked(_) => "unchecked"
    :ambiguous(values) => "ambiguous {values.size}"
    :unconfirmed(values) => "unconfirmed {values.size}"
    :unreadable(_) => "unreadable"
  }
}

// Misreads a few characters of the checked fields, mostly as look-alikes. Fillers are left alone,
// since they decide where a long number ends.
fn damaged(edit rng: Rng, issued: Issued) -> List<Char> {
  places = (
    issued.number_at + issued.born_at + issued.expires_at + issued.optional_at + issued.composite_at
  ).filter(at => issued.chars[at] != '<')
  var chars = copy issued.chars
  for _ in 0..rng.below(7) {
    at = places[rng.below(places.size)]
    chars[at] = if rng.below(8) == 0 {
      Char(alphabet[rng.below(20)])
    } else {
      issuer.misread(edit rng, chars[at])
    }
  }

  chars
}

test "the reader agrees with the model" (seed: u64, guesses: Guesses) {
  var rng = random.new(seed)
  for _ in 0..10 {
    issued = issuer.issue(edit rng)
    var chars = damaged(edit rng, issued)
    document = read_document(issued.lines(chars), today, guesses)
    (outcomes, repaired) = model(issued, chars, guesses)
    expect outcomes == [
      outcome(document.number),
      outcome(document.birth_date),
      outcome(document.expiry_date),
      outcome(document.optional_data),
    ]

    for repair in document.repairs {
      chars[issued.index_of(repair.line, repair.column)] = repair.replacement
    }

    expect chars == repaired
  }
}
