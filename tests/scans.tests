// Reads random documents, both clean and misread, and checks what the crew list relies on.

import random { Rng }
import ../passport_lines { Document, read_document, read_document_with_forms }
import ../reader/candidates { Guesses }
import ../reader/layout { UnknownLayout }
import ../reader/names { Name }
import ../reader/readings { Reading }
import ./issuer { Issued, look_alike, misread, today }
import ./model

test "a clean document is verified, with no repairs" (seed: u64, guesses: Guesses) {
  var rng = random.new(seed)
  for _ in 0..10 {
    issued = issuer.issue(edit rng)
    document = read_document(issued.lines(issued.chars), today, guesses)
    room = if issued.layout == :td1 { 30 } else { issued.width() - 5 }
    expect document.layout == issued.layout and document.repairs == []
    expect document.name == :unchecked(Name {
      surname: issued.surname,
      given_names: issued.given_names,
      may_be_cut_short: issued.surname.size + 2 + issued.given_names.size == room,
    })

    expect document.document_code == :unchecked(issued.code)
    expect document.issuing_state == :unchecked(issued.state)
    expect document.nationality == :unchecked(issued.nationality)
    expect document.sex == :unchecked(issued.sex)
    expect document.number == :verified(issued.number)
    expect document.birth_date == :verified(issued.born)
    expect document.expiry_date == :verified(issued.expires)
    expect document.optional_data.settled() == issued.optional_data
  }
}

// Whether a blind spot at the misread place offers the character that was issued there.
fn has_blind_spot_at(document: Document, issued: Issued, wrong_at: Int) -> Bool {
  document.blind_spots.any(spot => {
    issued.index_of(spot.line, spot.column) == wrong_at
      and spot.replacement == issued.chars[wrong_at]
  })
}

test "one look-alike in a number never gives a wrong one without warning" (seed: u64) {
  var rng = random.new(seed)
  for _ in 0..10 {
    issued = issuer.issue(edit rng)
    var chars = copy issued.chars
    for at in issued.born_at + issued.expires_at { chars[at] = misread(edit rng, chars[at]) }
    wrong_at = issued.number_at[rng.below(issued.number_at.size)]
    chars[wrong_at] = misread(edit rng, chars[wrong_at])

    // A long number may really have a K where it could end. That leaves the dates unconfirmed.
    is_in_doubt = model.is_end_in_doubt(issued, chars, 1)
    document = read_document(issued.lines(chars), today, 1)
    expect document.birth_date.settled() == if is_in_doubt { none } else { issued.born }
    expect document.expiry_date.settled() == if is_in_doubt { none } else { issued.expires }
    expect match document.number {
      :verified(number) => number == issued.number or has_blind_spot_at(document, issued, wrong_at)
      :repaired(number) => number == issued.number
      :ambiguous(numbers) => numbers.has(issued.number)
      :unreadable(_) => is_in_doubt
      else => false
    }
  }
}

// Whether a field is called verified or repaired, and isn't what was issued.
fn is_wrong<T: Equal>(reading: Reading<T>, issued: T) -> Bool {
  reading is :verified(value) | :repaired(value) and value != issued
}

// Misreads one character, and expects a blind spot there if any checked field then comes out wrong.
fn expect_no_silent_error(edit rng: Rng, issued: Issued, wrong_at: Int, guesses: Guesses) {
  var chars = copy issued.chars
  chars[wrong_at] = misread(edit rng, chars[wrong_at])
  document = read_document(issued.lines(chars), today, guesses)
  is_warned = has_blind_spot_at(document, issued, wrong_at)
  expect is_warned or not is_wrong(document.number, issued.number)
  expect is_warned or not is_wrong(document.optional_data, issued.optional_data)
  expect not is_wrong(document.birth_date, issued.born)
  expect not is_wrong(document.expiry_date, issued.expires)
}

type SomeGuesses = Guesses where it >= 1

test "one look-alike anywhere never gives a wrong value without warning" (
  seed: u64,
  guesses: SomeGuesses,
) {
  var rng = random.new(seed)
  issued = issuer.issue(edit rng)
  for at in issued.checked_at() { expect_no_silent_error(edit rng, issued, at, guesses) }
}

test "a K for a long number's end never gives a wrong value without warning" (
  seed: u64,
  guesses: SomeGuesses,
) {
  var rng = random.new(seed)
  for _ in 0..40 {
    issued = issuer.issue(edit rng)
    if issued.number.size <= 9 { continue }
    expect_no_silent_error(edit rng, issued, issued.optional_at[0], guesses)
  }
}

test "a number with no more look-alikes than guesses is never wrongly repaired" (
  seed: u64,
  guesses: Guesses,
) {
  var rng = random.new(seed)
  for _ in 0..100 {
    // Only a long number depends on the optional data, which starts with the filler that ends it.
    issued = issuer.issue(edit rng)
    if issued.number.size <= 9 and rng.below(20) > 0 { continue }
    var chars = copy issued.chars
    for _ in 0..guesses {
      at = issued.number_at[rng.below(issued.number_at.size)]
      chars[at] = misread(edit rng, issued.chars[at])
    }

    end = issued.optional_at[0]
    if rng.below(2) == 0 {
      chars[end] = misread(edit rng, chars[end])
    } else {
      for _ in 0..guesses {
        at = issued.optional_at[rng.below(issued.optional_at.size)]
        chars[at] = misread(edit rng, issued.chars[at])
      }
    }

    number = read_document(issued.lines(chars), today, guesses).number
    expect number is not :repaired(_) or number == :repaired(issued.number)
  }
}

test "a number or a date that only the composite digit shows to be wrong is unconfirmed" (
  seed: u64,
  guesses: Guesses,
) {
  var rng = random.new(seed)
  for _ in 0..20 {
    issued = issuer.issue(edit rng)
    other = issuer.issue(edit rng)
    (to, from) = match rng.below(3) {
      0 => (issued.number_at, other.number_at)
      1 => (issued.born_at, other.born_at)
      else => (issued.expires_at, other.expires_at)
    }

    // Another document's field passes its own digit, as a badly misread one may.
    if issued.composite_at.is_empty() or from.size != to.size { continue }
    var chars = copy issued.chars
    for index, at in to { chars[at] = other.chars[from[index]] }
    document = read_document(issued.lines(chars), today, guesses)
    digit = issuer.check_digit(issued.composite_text(chars))
    if issuer.text_at(chars, issued.composite_at) == digit {
      expect document.number is :verified(_)
      expect document.birth_date is :verified(_) and document.expiry_date is :verified(_)
    } else {
      expect document.number is :unconfirmed([_])
      expect document.birth_date is :unconfirmed([_]) and document.expiry_date is :unconfirmed([_])
    }
  }
}

test "misread fillers never lose the given names without a warning at each of the two" (
  seed: u64,
  guesses: Guesses,
) {
  var rng = random.new(seed)
  for _ in 0..20 {
    issued = issuer.issue(edit rng)
    between = issued.name_at[issued.surname.size..issued.surname.size + 2]
    var chars = copy issued.chars
    for at in issued.name_at {
      odds = if between.has(at) { 2 } else { 10 }
      if chars[at] == '<' and rng.below(odds) == 0 { chars[at] = 'K' }
    }

    document = read_document(issued.lines(chars), today, guesses)
    warned = document.blind_spots
      .filter(spot => spot.field == :name and spot.replacement == '<')
      .map(spot => issued.index_of(spot.line, spot.column))
    if document.name is :unchecked(name) and name.given_names == "" {
      expect between.all(at => chars[at] == '<' or warned.has(at))

      // The warning leaves every K where it was scanned.
      written = issuer.text_at(chars, issued.name_at)
      expect name.surname == written.cut_text("<<").0.replace("<", " ").trim()
    } else {
      expect warned == []
    }
  }
}

// Whether a field was unconfirmed, and some of the candidates that it listed now pass.
fn becomes_confirmed<T: Equal>(before: Reading<T>, after: Reading<T>) -> Bool {
  before is :unconfirmed(listed) and match after {
    :verified(value) | :repaired(value) => listed.has(value)
    :ambiguous(values) => values.all(value => listed.has(value))
    else => false
  }
}

test "making the listed repairs gives the same values, and leaves nothing to repair" (
  seed: u64,
  guesses: Guesses,
) {
  var rng = random.new(seed)
  for _ in 0..10 {
    issued = issuer.issue(edit rng)
    var chars = copy issued.chars
    for _ in 0..rng.below(12) {
      at = rng.below(chars.size)
      chars[at] = misread(edit rng, chars[at])
    }

    first = read_document(issued.lines(chars), today, guesses)
    for repair in first.repairs {
      at = issued.index_of(repair.line, repair.column)
      expect chars[at] == repair.scanned
      expect look_alike(chars[at], repair.replacement)
        or (chars[at], repair.replacement) == ('K', '<')
      chars[at] = repair.replacement
    }

    second = read_document(issued.lines(chars), today, guesses)
    expect second.name == first.name and second.sex == first.sex
    expect second.document_code == first.document_code
    expect second.issuing_state == first.issuing_state and second.nationality == first.nationality
    if issued.layout is :td1 | :td2 and first.optional_data is :repaired(_) {
      // The number and dates were left alone, until the guess became part of the scan.
      expect second.repairs.all(repair => repair.field is :number | :birth_date | :expiry_date)
      expect becomes_confirmed(first.number, second.number)
      expect becomes_confirmed(first.birth_date, second.birth_date)
      expect becomes_confirmed(first.expiry_date, second.expiry_date)
    } else {
      expect second.repairs == []
      expect second.number.settled() == first.number.settled()
      expect second.birth_date.settled() == first.birth_date.settled()
      expect second.expiry_date.settled() == first.expiry_date.settled()
    }

    // A long number's other candidates can put the optional data in doubt, in just one of the
    // scans.
    (before, after) = (first.optional_data, second.optional_data)
    expect after.settled() == before.settled()
      or issued.number.size > 9 and match first.number {
        :repaired(_) => before is :ambiguous(all) and after is :verified(value) and all.has(value)
        :unconfirmed([_, _, ..]) =>
          before is :repaired(value) and after is :ambiguous(all) and all.has(value)
        else => false
      }
  }
}

test "a scan with any characters in it is read" (seed: u64, noise: [(u8, Char)], guesses: Guesses) {
  var rng = random.new(seed)
  issued = issuer.issue(edit rng)
  var chars = copy issued.chars
  for (at, char) in noise {
    chars[at % chars.size] = if char.is_space() { '<' } else { char }
  }

  // A byte order mark is dropped, which leaves the first line short.
  if each(false, true) { chars[0] = '\u{feff}' }
  scan = issued.lines(chars)
  if chars[0] != '\u{feff}' {
    expect read_document(scan, today, guesses).name_line == :as_scanned
  } else if issued.layout == :td1 {
    expect read_document(scan, today, guesses) fails UnknownLayout { line_lengths: [29, 30, 30] }
  } else {
    expect read_document(scan, today, guesses).name_line == :lengthened(1)
  }
}

test "one look-alike never gives a wrong number without warning, if its form is listed" (
  seed: u64,
  guesses: SomeGuesses,
) {
  var rng = random.new(seed)
  for _ in 0..3 {
    issued = issuer.issue(edit rng)
    if issued.number.size > 9 { continue }
    forms = issued.nearby_forms(edit rng) + [issued.form_for(edit rng, issued.number)]
    clean = read_document_with_forms(issued.lines(issued.chars), today, guesses, forms)
    expect clean.number == :verified(issued.number) and clean.number_form == :in_form
    for wrong_at in issued.number_at[..9] {
      var chars = copy issued.chars
      chars[wrong_at] = misread(edit rng, chars[wrong_at])
      document = read_document_with_forms(issued.lines(chars), today, guesses, forms)
      expect document.birth_date == :verified(issued.born)
      expect match document.number {
        :verified(number) =>
          number == issued.number or has_blind_spot_at(document, issued, wrong_at)
        :repaired(number) => number == issued.number
        :ambiguous(numbers) => numbers.has(issued.number)
        else => false
      }
    }
  }
}

// Misreads up to three characters of the number, and perhaps another that has a check digit.
fn misread_number(edit rng: Rng, issued: Issued) -> Text {
  var chars = copy issued.chars
  for places in [issued.number_at, issued.number_at, issued.number_at, issued.checked_at()] {
    at = places[rng.below(places.size)]
    if rng.below(2) == 0 { chars[at] = misread(edit rng, chars[at]) }
  }

  issued.lines(chars)
}

test "the code's second character changes nothing about the number" (
  seed: u64,
  stray: Char,
  guesses: Guesses,
) {
  var rng = random.new(seed)
  issued = issuer.issue(edit rng)
  var scan = misread_number(edit rng, issued).char_list()
  if rng.below(2) == 0 { scan[0] = misread(edit rng, scan[0]) }
  forms = issued.nearby_forms(edit rng)
  expected = read_document_with_forms(Text.from_chars(scan), today, guesses, forms)

  // A space is dropped, so it's never the second character.
  for second in "{issuer.alphabet}<{stray}".char_list().filter(char => not char.is_space()) {
    scan[1] = second
    document = read_document_with_forms(Text.from_chars(scan), today, guesses, forms)
    expect document.number_form == expected.number_form and document.number == expected.number
  }
}

test "a list of forms that's out of date spoils nothing but the number" (
  seed: u64,
  guesses: Guesses,
) {
  var rng = random.new(seed)
  for _ in 0..20 {
    issued = issuer.issue(edit rng)
    scan = misread_number(edit rng, issued)
    plain = read_document(scan, today, guesses)
    document = read_document_with_forms(scan, today, guesses, issued.nearby_forms(edit rng))
    if document.number_form != :out_of_form { continue }
    expect document == Document {
      ..plain,
      number: match plain.number {
        :verified(only) | :repaired(only) | :unchecked(only) => :unconfirmed([only])
        :ambiguous(all) | :unconfirmed(all) => :unconfirmed(all)
        :unreadable(scanned) => :unreadable(scanned)
      },
      number_form: :out_of_form,
      repairs: plain.repairs.filter(repair => repair.field != :number),
      blind_spots: plain.blind_spots.filter(spot => spot.field != :number),
    }
  }
}

test "reordering or repeating forms changes nothing, not even the candidates' order" (
  seed: u64,
  guesses: Guesses,
) {
  var rng = random.new(seed)
  for _ in 0..10 {
    issued = issuer.issue(edit rng)
    scan = misread_number(edit rng, issued)
    forms = issued.nearby_forms(edit rng) + issued.nearby_forms(edit rng)
    var mixed = forms + forms.first_items(rng.below(4))
    rng.shuffle(edit mixed)
    expect read_document_with_forms(scan, today, guesses, mixed)
      == read_document_with_forms(scan, today, guesses, forms)
  }
}
