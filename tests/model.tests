// Compares the reader with a slow model, which tries every combination of candidates. All that it
// takes from the reader is the list of states.

import random { Rng }
import time { Date }
import ../passport_lines { Document, read_document, read_document_with_forms }
import ../reader/candidates { Guesses }
import ../reader/forms { Form, FormFit }
import ../reader/layout { NameLine, UnknownLayout }
import ../reader/readings { Reading }
import ../reader/slots { Field }
import ../reader/states
import ../reader/swaps { Swap }
import ./helpers { expect_refusal }
import ./issuer { Issued, alphabet, check_digit, letter_for, text_at, today, yymmdd }

const digits = "0123456789"
const letters = "ABCDEFGHIJKLMNOPQRSTUVWXYZ<"
const anything = digits + letters

// A field, its indexes in the zone's characters, and what was scanned there. A number may be read
// by one form's pattern.
data Part {
  field: Field,
  places: List<Int>,
  scanned: Text,
  is_personal_number: Bool,
  pattern: Text? = none,
}

// Where a card's number ends is taken from the scan, since a misread filler moves it.
fn parts_of(issued: Issued, chars: [Char]) -> List<Part> {
  number = issued.number_at[..10]
  optional = issued.number_at[10..] + issued.optional_at
  is_marked = issued.layout is :td1 | :td2 and chars[number[9]] is '<' | 'K'
  room = if issued.layout == :td1 { 15 } else { 7 }
  run_on = if is_marked { text_at(chars, optional[..room]).find_or_end('<') } else { 0 }
  places: List<(Field, List<Int>)> = [
    (:document_code, [0, 1]),
    (:issuing_state, [2, 3, 4]),
    (:name, issued.name_at),
    (:number, number + optional[..run_on]),
    (:nationality, issued.nationality_at),
    (:birth_date, issued.born_at),
    (:sex, issued.sex_at),
    (:expiry_date, issued.expires_at),
    (:optional_data, optional[run_on..]),
    (:composite_digit, issued.composite_at),
  ]

  places.map(((field, at)) => Part {
    field,
    places: at,
    scanned: text_at(chars, at),
    is_personal_number: field == :optional_data and issued.layout == :td3,
  })
}

// What an index can hold.
fn Part.alphabet_at(self, at: Int) -> Text {
  is_last = at == @scanned.size - 1
  if @pattern is some(pattern) and not is_last {
    return match pattern.pad_end(9, '<')[at..at + 1] {
      "#" => digits
      "@" => alphabet[10..]
      "?" => alphabet
      itself => itself
    }
  }

  match @field {
    :document_code | :issuing_state | :nationality | :sex => letters
    :name => if at < padding_start(@scanned) { letters } else { "<" }
    :number => if is_last { digits } else if at == 9 { "<" } else { anything }
    :birth_date => if is_last { digits } else { digits + "<" }
    :expiry_date | :composite_digit => digits
    :optional_data => if is_last and @is_personal_number { digits + "<" } else { anything }
  }
}

fn padding_start(name: Str) -> Int {
  doubles = List.filled_by(name.size, at => at).filter(at => name[at..].starts_with("<<"))
  doubles.get(1) else name.size
}

fn look_alikes(char: Str) -> Text {
  if char == "K" { return "<" }
  (issuer.confusions.first_where(group => group.contains(char)) else "").replace(char, "")
}

fn with_char(text: Str, at: Int, char: Char) -> Text { "{text[..at]}{char}{text[at + 1..]}" }

// The look-alikes of what was scanned at an index, if the index can hold them.
fn Part.swaps_at(self, at: Int) -> List<Char> {
  holds = @alphabet_at(at)
  look_alikes(@scanned[at..at + 1]).char_list().filter(char => holds.contains("{char}"))
}

// Every text that's within so many guesses of the scan. A name takes the likeliest swap instead.
fn Part.variants(self, guesses: Int) -> List<Text> {
  var forced = copy @scanned
  for at in 0..forced.size {
    swaps = @swaps_at(at)
    is_forced = swaps.size == 1 or (swaps.size > 1 and @field == :name)
    if is_forced and not @alphabet_at(at).contains(forced[at..at + 1]) {
      forced = with_char(forced, at, swaps[0])
    }
  }

  if @field == :name { return [forced] }
  var found = Set.of([forced])
  for _ in 0..guesses {
    texts = found.keys()
    for at in 0..forced.size {
      for char in @swaps_at(at) { found.extend(texts.map(text => with_char(text, at, char))) }
    }
  }

  found.keys()
}

fn Part.passes(self, text: Str) -> Bool {
  match @field {
    :document_code => "PVIAC".has(text[0]) and letters.has(text[1])
    :issuing_state | :nationality => states.parse(text.char_list()) is not none
    :name => text.bytes.all(byte => letters.has(byte))
      and not is_blank(text)
      and is_blank(text[padding_start(text)..])
    :number => is_number(text)
    :birth_date => is_date(text, true)
    :sex => "FMX<".contains(text)
    :expiry_date => is_date(text, false)
    :optional_data => not @is_personal_number or is_blank(text) or ends_in_its_digit(text)
    :composite_digit => digits.contains(text)
  }
}

fn Part.passing(self, guesses: Int) -> List<Text> {
  if @passes(@scanned) { return [@scanned] }
  if @could_end_early(guesses) { return [] }
  @variants(guesses).filter(text => @passes(text))
}

fn Part.fits(self, text: Str) -> Bool {
  List.filled_by(text.size, at => at).all(at => @alphabet_at(at).has(text[at]))
}

// The number once for each form that applies to it.
fn by_form(parts: [Part], forms: [Form], guesses: Int) -> List<Part> {
  letter = parts[Int(Field.document_code)].scanned[..1].replace("1", "I")
  [state] = parts[Int(Field.issuing_state)].passing(guesses) else return []
  number = parts[Int(Field.number)]
  if number.scanned.size > 10 { return [] }
  forms
    .filter(form => form.letter == letter and form.issuer == state.trim_chars("<"))
    .map(form => Part { ..number, pattern: form.pattern })
}

fn passing_in_form(formed: [Part], guesses: Int) -> List<Text> {
  if formed.any(part => part.fits(part.scanned) and is_number(part.scanned)) {
    return [formed[0].scanned]
  }

  Set.of(formed.flat_map(part => {
    part.variants(guesses).filter(text => part.fits(text) and is_number(text))
  })).keys()
}

fn Part.could_end_early(self, guesses: Int) -> Bool {
  @shortened().any(part => part.variants(guesses).any(is_number))
}

// Whether the number fails its checks, and a K leaves it unclear where it ends.
pub fn is_end_in_doubt(issued: Issued, chars: [Char], guesses: Int) -> Bool {
  number = parts_of(issued, chars)[Int(Field.number)]
  not number.passes(number.scanned) and number.could_end_early(guesses)
}

// Each long number that this one would be if a K in it were its end.
fn Part.shortened(self) -> List<Part> {
  ends = List.filled_by(@scanned.size, at => at).filter(at => at > 10 and @scanned[at] == 'K')
  if @field != :number { return [] }
  ends.map(end => Part { ..self, places: @places[..end], scanned: @scanned[..end] })
}

fn is_blank(text: Str) -> Bool { text.count("<") == text.size }

fn ends_in_its_digit(text: Str) -> Bool { text.ends_with(check_digit(text[..text.size - 1])) }

fn is_number(text: Str) -> Bool {
  if text.starts_with("<") { return false }
  if text.size == 10 { return ends_in_its_digit(text) }
  text[9] == '<' and not text[10..].contains("<") and ends_in_its_digit(text[..9] + text[10..])
}

fn is_date(text: Str, may_be_unknown: Bool) -> Bool {
  pairs = [0, 2, 4].map(at => text[at..at + 2])
  written = pairs.map(pair => if may_be_unknown and pair == "<<" { "00" } else { pair }).join("")
  number = Int(written.to_u64() else return false)
  least = if may_be_unknown { 1 } else { 0 }
  (year, month, day) = (number / 10_000, number / 100 % 100, number % 100)
  ends_in_its_digit(text) and Date.of(2000 + year, max(month, least), max(day, least)) is not none
}

fn is_covered(issued: Issued, part: Part) -> Bool {
  not issued.composite_at.is_empty()
    and part.field is :number | :birth_date | :expiry_date | :optional_data | :composite_digit
}

// The combinations of the fields' candidates that pass the composite digit. A field that it doesn't
// cover is left empty.
fn combinations(issued: Issued, parts: [Part], fields: [List<Text>]) -> List<List<Text>> {
  var all: List<List<Text>> = [[]]
  for field, own in fields {
    texts: List<Text> = if is_covered(issued, parts[field]) { own } else { [""] }
    all = all.flat_map(start => texts.map(text => start + [text]))
  }

  all.filter(combination => {
    var chars = copy issued.chars
    for field, text in combination {
      for index, byte in text.bytes { chars[parts[field].places[index]] = Char(byte) }
    }

    issued.composite_at.is_empty()
      or text_at(chars, issued.composite_at) == check_digit(issued.composite_text(chars))
  })
}

// What the reader should say of each field, given as its characters, and of the number's forms.
fn readings_by_form(
  issued: Issued,
  parts: [Part],
  formed: [Part],
  guesses: Int,
) -> (List<Reading<Text>>, FormFit) {
  number = Int(Field.number)
  var fields = parts.map(part => part.passing(guesses))
  if formed.is_empty() { return (readings(issued, parts, fields, guesses), :no_form) }
  in_form = passing_in_form(formed, guesses)
  if in_form.is_empty() {
    var all = readings(issued, parts, fields, guesses)
    all[number] = if fields[number].is_empty() {
      :unreadable(parts[number].scanned)
    } else {
      :unconfirmed(fields[number])
    }

    return (all, :out_of_form)
  }

  fields[number] = in_form
  (readings(issued, parts, fields, guesses), :in_form)
}

// The same, given the candidates that pass each field's own checks.
fn readings(
  issued: Issued,
  parts: [Part],
  fields: [List<Text>],
  guesses: Int,
) -> List<Reading<Text>> {
  var found = combinations(issued, parts, fields)
  numbers = Set.of(found.map(each => each[Int(Field.number)]))
  fails_as_scanned = found.is_empty()
  is_in_doubt = fails_as_scanned or numbers.size < fields[Int(Field.number)].size
  if is_in_doubt and issued.layout is :td1 | :td2 {
    var widened = copy fields
    widened[Int(Field.optional_data)] = parts[Int(Field.optional_data)].variants(guesses)
    found = combinations(issued, parts, widened)
  }

  parts.map(part => {
    own = fields[Int(part.field)]
    is_number_or_date = part.field is :number | :birth_date | :expiry_date
    is_checked = is_covered(issued, part) or is_number_or_date
    left: List<Text> = if not is_covered(issued, part) {
      own
    } else if is_number_or_date and fails_as_scanned {
      []
    } else {
      Set.of(found.map(each => each[Int(part.field)])).keys()
    }

    match left {
      [] => if own.is_empty() { :unreadable(part.scanned) } else { :unconfirmed(own) }
      [only] if not is_checked => :unchecked(only)
      [only] => if only == part.scanned { :verified(only) } else { :repaired(only) }
      else => :ambiguous(left)
    }
  })
}

// A field's value, written as `outcomes` writes the reader's.
fn Part.value(self, text: Str) -> Text {
  match @field {
    :number => (if text.size == 10 {
      text[..9]
    } else {
      text[..9] + text[10..text.size - 1]
    }).trim_chars("<")
    :birth_date => text[..2] + [2, 4].map(at => text[at..at + 2].replace("00", "<<")).join("")
    :expiry_date => text[..6]
    :sex => text.replace("X", "<")
    :name => {
      (surname, given_names) = text.cut_text("<<")
      words =
        [surname, given_names else ""].map(each => each.replace("<", " ").words().list().join(" "))
      "{words} {not text.ends_with("<")}"
    }
    :optional_data if @is_personal_number => text[..14].trim_chars("<")
    :optional_data if @places.last() == 58 =>
      [text[..text.size - 11], text[text.size - 11..]].map(each => each.trim_chars("<")).join("/")
    else => text.trim_chars("<")
  }
}

// The candidates of a field in doubt may come in any order.
fn outcome<T>(reading: Reading<T>, written: fn(T) -> Text) -> Text {
  match reading {
    :verified(value) => "verified {written(value)}"
    :repaired(value) => "repaired {written(value)}"
    :unchecked(value) => "unchecked {written(value)}"
    :ambiguous(values) => "ambiguous {values.map(written).sorted()}"
    :unconfirmed(values) => "unconfirmed {values.map(written).sorted()}"
    :unreadable(scanned) => "unreadable {scanned}"
  }
}

// Every field but the composite digit, in the order of Field's cases.
fn outcomes(document: Document) -> List<Text> {
  [
    outcome(document.document_code, text => text),
    outcome(document.issuing_state, text => text),
    match document.name {
      :unchecked(name) =>
        "unchecked {[name.surname, name.given_names].list()} {name.may_be_cut_short}"
      :unreadable(scanned) => "unreadable {scanned}"
    },
    outcome(document.number, text => text),
    outcome(document.nationality, text => text),
    outcome(document.birth_date, date => yymmdd(date.year, date.month, date.day)),
    outcome(document.sex, sex => letter_for(sex)),
    outcome(document.expiry_date, date => yymmdd(date.year, date.month, date.day)),
    outcome(document.optional_data, places => places.join("/")),
  ]
}

fn Part.swap(self, issued: Issued, index: Int, replacement: Char) -> Swap {
  (at, width) = (@places[index], issued.width())
  scanned = Char(@scanned[index])
  Swap { field: @field, line: at / width + 1, column: at % width + 1, scanned, replacement }
}

fn Part.repairs(self, issued: Issued, reading: Reading<Text>) -> List<Swap> {
  text = reading.settled() else return []
  changed = List.filled_by(text.size, at => at).filter(at => text[at] != @scanned[at])
  changed.map(at => @swap(issued, at, Char(text[at])))
}

const blind_swaps = [('6', 'G'), ('G', '6'), ('K', '<')]

// If the number is in form, in_form has it once for each form that applies. Otherwise that's empty.
fn Part.blind_spots(self, issued: Issued, reading: Reading<Text>, in_form: [Part]) -> List<Swap> {
  text = reading.settled() else return []
  if @field == :name { return doubtful_ks(text).map(at => @swap(issued, at, '<')) }
  if reading is :unchecked(_) { return [] }
  var spots = List<Swap>()
  for at, char in text.char_list() {
    (_, twin) = blind_swaps.first_where(pair => pair.0 == char) else continue
    ends_number = @field == :number and twin == '<' and at > 10
    other: Text = if ends_number { text[..at] } else { with_char(text, at, twin) }
    is_ruled_out =
      @field == :number and not in_form.is_empty() and not in_form.any(each => each.fits(other))
    if @passes(other) and not is_ruled_out {
      spots.push(Swap { ..@swap(issued, at, twin), scanned: char })
    }
  }

  spots
}

// Each K that has a filler or another K beside it, in a name with no given names.
fn doubtful_ks(name: Str) -> List<Int> {
  (surname, given_names) = name.cut_text("<<")
  if not is_blank(given_names else "") { return [] }
  List.filled_by(surname.size, at => at).filter(at => {
    ["<K", "KK"].any(pair => name[..at + 1].ends_with(pair))
      or ["K<", "KK"].any(pair => name[at..].starts_with(pair))
  })
}

// Tries each number of fillers that the name's line may have lost or gained. Returns the zone's
// characters, and how many fillers were added, which is negative if they were dropped.
fn recounted(lines: [Text]) -> (List<Char>, Int)? {
  name_at = if lines.size == 3 { 2 } else { 0 }
  for added in -5..=5 {
    var tried = copy lines
    fillers = "<".repeat(added.abs())
    tried[name_at] = if added >= 0 {
      lines[name_at] + fillers
    } else {
      lines[name_at].strip_suffix(fillers) else continue
    }

    if tried.map(line => line.size) is [30, 30, 30] | [36, 36] | [44, 44] {
      return (tried.join("").char_list(), added)
    }
  }

  none
}

table fillers_added(name_line: NameLine) -> Int {
  :as_scanned        => 0
  :lengthened(count) => count
  :shortened(count)  => -count
}

// Whether the issuer was settled on just as it was scanned, and the nationality as the same.
fn is_issuer_borne_out(parts: [Part], modeled: [Reading<Text>]) -> Bool {
  scanned = parts[Int(Field.issuing_state)].scanned
  [Field.issuing_state, Field.nationality].all(field => modeled[Int(field)].settled() == scanned)
}

// What the reader should say of a scan. The outcomes are written as `outcomes` writes the reader's.
data Answer {
  fillers_added: Int,
  may_be_shifted: Bool,
  outcomes: List<Text>,
  number_form: FormFit,
  repairs: List<Swap>,
  blind_spots: List<Swap>,
}

// Returns none if the scan should be refused.
fn answer_for(issued: Issued, lines: [Text], guesses: Int, forms: [Form]) -> Answer? {
  (chars, added) = try recounted(lines)
  parts = parts_of(issued, chars)
  formed = by_form(parts, forms, guesses)
  (modeled, fit) = readings_by_form(issued, parts, formed, guesses)
  in_form: List<Part> = if fit == :in_form { formed } else { [] }
  repairs = parts.flat_map(part => part.repairs(issued, modeled[Int(part.field)]))
  blind_spots = parts.flat_map(part => part.blind_spots(issued, modeled[Int(part.field)], in_form))
  Answer {
    fillers_added: added,
    may_be_shifted: lines.size == 2 and added != 0 and not is_issuer_borne_out(parts, modeled),
    outcomes: modeled_outcomes(parts, modeled, added),
    number_form: fit,
    repairs: repairs.sorted_by(each => (each.line, each.column)),
    blind_spots: blind_spots.sorted_by(each => (each.line, each.column)),
  }
}

fn modeled_outcomes(parts: [Part], modeled: [Reading<Text>], added: Int) -> List<Text> {
  parts.filter(part => part.field != :composite_digit).map(part => {
    // Added fillers don't show that a name has ended.
    unseen = if part.field == :name { max(added, 0) } else { 0 }
    outcome(modeled[Int(part.field)], text => part.value(text[..text.size - unseen]))
  })
}

fn expect_agreement(issued: Issued, chars: [Char], guesses: Guesses, forms: [Form] = []) {
  expect_agreement_on(issued, issued.lines(chars), guesses, forms)
}

fn expect_agreement_on(issued: Issued, scan: Str, guesses: Guesses, forms: [Form]) {
  lines = scan.lines().map(line => Text(line))
  expected = answer_for(issued, lines, guesses, forms) else {
    expect read_document_with_forms(scan, today, guesses, forms) fails UnknownLayout { .. }
    expect_refusal(scan, lines.map(line => line.size), guesses)
    return
  }

  document = read_document_with_forms(scan, today, guesses, forms)
  if expected.number_form == :no_form { expect document == read_document(scan, today, guesses) }

  expect document.layout == issued.layout
  expect fillers_added(document.name_line) == expected.fillers_added
  expect document.may_be_shifted == expected.may_be_shifted
  expect outcomes(document) == expected.outcomes and document.number_form == expected.number_form
  expect document.repairs == expected.repairs
  expect document.blind_spots == expected.blind_spots
}

// Misreads a few characters at these places, mostly as look-alikes.
fn damage(edit rng: Rng, edit chars: List<Char>, places: [Int], most: Int) {
  for _ in 0..rng.below(most + 1) {
    at = places[rng.below(places.size)]
    chars[at] = if rng.below(8) == 0 {
      Char(anything[rng.below(anything.size)])
    } else {
      issuer.misread(edit rng, chars[at])
    }
  }
}

test "the reader agrees with the model on the checked fields" (seed: u64, guesses: Guesses) {
  var rng = random.new(seed)
  for _ in 0..10 {
    issued = issuer.issue(edit rng)
    var chars = copy issued.chars
    damage(edit rng, edit chars, issued.checked_at().filter(at => chars[at] != '<'), 6)
    expect_agreement(issued, chars, guesses)
  }
}

test "the reader agrees with the model when fillers are misread too" (seed: u64, guesses: Guesses) {
  var rng = random.new(seed)
  for _ in 0..10 {
    issued = issuer.issue(edit rng)
    var chars = copy issued.chars
    damage(edit rng, edit chars, issued.checked_at(), 2)

    // These are the mark and the end of a long number, and a personal number's check digit.
    edges = [
      issued.number_at[9],
      issued.optional_at[0],
      issued.optional_at[issued.optional_at.size - 1],
    ]
    for at in edges {
      if chars[at] == '<' and rng.below(2) == 0 { chars[at] = 'K' }
    }

    expect_agreement(issued, chars, guesses)
  }
}

test "the reader agrees with the model on the unchecked fields" (seed: u64, guesses: Guesses) {
  var rng = random.new(seed)
  for _ in 0..10 {
    issued = issuer.issue(edit rng)
    var chars = copy issued.chars

    // The first character is only misread as a look-alike, since a V there would change the layout.
    if rng.below(4) == 0 { chars[0] = issuer.misread(edit rng, chars[0]) }
    damage(edit rng, edit chars, [1, 2, 3, 4].list() + issued.nationality_at + issued.sex_at, 5)
    damage(edit rng, edit chars, issued.name_at, 4)
    expect_agreement(issued, chars, guesses)
  }
}

test "the reader agrees with the model on names with many Ks" (seed: u64, guesses: Guesses) {
  var rng = random.new(seed)
  for _ in 0..20 {
    issued = issuer.issue(edit rng)
    var chars = copy issued.chars

    // Half fill their field, and the characters just outside it are drawn too.
    (first, room) = (issued.name_at[0], issued.name_at.size)
    size = if rng.below(2) == 0 { room + 1 } else { rng.below(room) }
    for at in issued.name_at { chars[at] = '<' }
    for at in first - 1..min(first + size, chars.size) {
      chars[at] = Char("AAAA0KKK<"[rng.below(9)])
    }

    expect_agreement(issued, chars, guesses)
  }
}

test "the reader agrees with the model when there are forms" (seed: u64, guesses: Guesses) {
  var rng = random.new(seed)
  for _ in 0..20 {
    issued = issuer.issue(edit rng)
    var chars = copy issued.chars
    damage(edit rng, edit chars, issued.number_at, 4)
    damage(edit rng, edit chars, issued.checked_at().filter(at => chars[at] != '<'), 1)
    damage(edit rng, edit chars, [1, 2, 3, 4], 1)
    if rng.below(4) == 0 { chars[0] = issuer.misread(edit rng, chars[0]) }
    expect_agreement(issued, chars, guesses, issued.nearby_forms(edit rng))
  }
}

// Loses or gains up to so many characters, mostly fillers at the end. The first character stays,
// since a V there would change the layout.
fn miscount(edit rng: Rng, line: Str, most: Int) -> Text {
  var chars = line.char_list()
  is_longer = rng.below(2) == 0
  for _ in 0..rng.below(most + 1) {
    at = if rng.below(8) == 0 { 1 + rng.below(chars.size - 1) } else { chars.size - 1 }
    if is_longer {
      chars.insert(at + 1, Char("<<<<<<<<KC"[rng.below(10)]))
    } else {
      _ = chars.remove(at)
    }
  }

  Text.from_chars(chars)
}

test "the reader agrees with the model when lines are miscounted" (seed: u64, guesses: Guesses) {
  var rng = random.new(seed)
  for _ in 0..20 {
    issued = issuer.issue(edit rng)
    var chars = copy issued.chars

    // Some names reach the end of their field, or nearly do.
    if rng.below(3) == 0 {
      given_at = issued.name_at[issued.surname.size + 2..issued.name_at.size - rng.below(7)]
      for at in given_at { chars[at] = 'A' }
    }

    // Most holders are nationals of the issuer.
    if rng.below(3) > 0 {
      for index, at in issued.nationality_at { chars[at] = chars[2 + index] }
    }

    damage(edit rng, edit chars, [2, 3, 4].list() + issued.nationality_at, 2)
    damage(edit rng, edit chars, issued.name_at, 2)
    damage(edit rng, edit chars, issued.number_at, 1)
    var lines = issued.lines(chars).lines().map(line => Text(line))
    for index, edit line in lines {
      is_names = index == issued.name_at[0] / issued.width()
      if is_names or rng.below(5) == 0 {
        line = miscount(edit rng, line, if is_names { 7 } else { 2 })
      }
    }

    expect_agreement_on(issued, lines.join("\n"), guesses, issued.nearby_forms(edit rng))
  }
}
