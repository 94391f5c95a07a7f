// Reads the machine-readable lines of a travel document, as ICAO Doc 9303 lays them out.

must only panic explicitly

part claims, proofs/document, proofs/forms

import time { Date }
import ./reader/candidates { Guesses }
import ./reader/check_digit
import ./reader/composite
import ./reader/dates { BirthDate, Today }
import ./reader/findings { Finding }
import ./reader/formats { Sex }
import ./reader/forms { Form, FormFit, RefusedForms }
import ./reader/layout { Layout, NameLine, UnknownLayout, Zone }
import ./reader/names { Name }
import ./reader/readings { Reading }
import ./reader/rules { Scan }
import ./reader/slots { Field, Slot }
import ./reader/states
import ./reader/swaps { Swap, are_repairs_of }

// A name has no check digit, so there's no way to report one as verified.
pub type NameReading =
  // It has the form of a name, perhaps after repairs.
  | unchecked(Name)
  // The field as it was scanned.
  | unreadable(Text)

pub data Document {
  layout: Layout,
  // Such as P for a passport, V for a visa, ID for a card or AC for a crew member's certificate.
  document_code: Reading<Text>,
  issuing_state: Reading<Text>,
  name: NameReading,
  // Whether fillers were added or dropped after the name, to give its line the right length. They
  // aren't repairs.
  name_line: NameLine = :as_scanned,
  // The miscount may have been before the name, so that a letter has moved between it and the
  // issuer. That's said of any first line that had fillers added or dropped, unless the issuer
  // needed no repair and is the holder's nationality.
  may_be_shifted: Bool = false,
  number: Reading<Text>,
  // Whether any forms applied to the number, and whether it fits them.
  number_form: FormFit = :no_form,
  nationality: Reading<Text>,
  birth_date: Reading<BirthDate>,
  sex: Reading<Sex>,
  expiry_date: Reading<Date>,
  // The issuer's own data, such as a personal number. TD1 has two places for it, and the other
  // layouts have one.
  optional_data: Reading<List<Text>>,
  // Every character that was changed to get these values, in reading order.
  repairs: List<Swap>,
  // Swaps that weren't made, but that no check digit can rule out, in reading order. Each is in a
  // verified or repaired field, such as G for a 6 in the number, or is a filler for a K in a name
  // that has no given names. One at a repaired character has the repair as its scanned character.
  blind_spots: List<Swap>,
}

// Reads a document's recognized lines, which are separated by line breaks. Today's date decides the
// century of each date. The name's line may have up to 5 fillers too few or too many at its end.
//
// A field that fails its checks is searched for look-alike characters. A swap that a position's
// type forces, such as O to 0 in a date, is always tried. max_guesses limits the other swaps in
// each field, and 1 suits most scans.
export fn read_document(scan: Str, today: Today, max_guesses: Guesses) -> Document
    fails UnknownLayout {
  // Any scan that has a layout is read. Zone.of claims which scans do, and rule 11.
  claim succeeds == (Zone.of(scan) succeeds)
  claim if succeeds { result == read_zone(Zone.of(scan), [], today, max_guesses) }
  claim never panics except ["deep recursion"]
  claim terminates

  read_zone(Zone.of(scan), [], today, max_guesses)
}

// Reads a document as read_document does, but its number by the forms of its issuer, if any are
// listed. A list that check_forms refuses fails the call, whatever the scan.
export fn read_document_with_forms(
  scan: Str,
  today: Today,
  max_guesses: Guesses,
  listed: [Form],
) -> Document fails RefusedForms | UnknownLayout {
  claim succeeds == (forms.are_accepted(listed) and Zone.of(scan) succeeds)
  claim if not forms.are_accepted(listed) { fails RefusedForms }

  // The document is read with the patterns of just the forms that apply to it, as it's returned.
  claim if succeeds {
    result == read_zone(
      Zone.of(scan),
      patterns_that_apply(result, Zone.of(scan), listed),
      today,
      max_guesses,
    )
  }

  claim if succeeds {
    (result.number_form != :no_form)
      == any form in listed { result.comes_under(form, Zone.of(scan)) }
  }

  // Rule 8.
  claim if succeeds and result.number_form != :no_form and result.is_checked(:number) {
    any form in listed {
      result.comes_under(form, Zone.of(scan)) and result.number_matches(form.pattern, Zone.of(scan))
    }
  }

  // Rule 10. The lemma order_of_forms_is_ignored has rule 9.
  claim if succeeds and result.number_form == :no_form {
    result == read_document(scan, today, max_guesses)
  }

  claim never panics except ["deep recursion"]
  claim terminates

  forms.check_forms(listed)
  zone = Zone.of(scan)

  // Which forms apply depends on the issuer as it's returned.
  plain = read_zone(zone, [], today, max_guesses)
  patterns = patterns_that_apply(plain, zone, listed)
  if patterns.is_empty() { return plain }
  document = read_zone(zone, patterns, today, max_guesses)
  spec without = Scan { zone, slots: slots.of(zone), patterns: [], today, guesses: max_guesses }
  proof forms_leave_the_issuer_alone(plain, document, without, Scan { ..without, patterns })
  prove any form in listed {
    document.comes_under(form, zone) and form.pattern == patterns[0]
  }

  document
}

// Lists the patterns of the forms for this document. None applies if the issuer is in doubt, or to
// a long number.
fn patterns_that_apply(document: Document, zone: Zone, listed: [Form]) -> List<Text> {
  claim result.strictly_sorted((a, b) => a < b)
  claim every pattern in result {
    any form in listed { document.comes_under(form, zone) and form.pattern == pattern }
  }

  claim every form in listed {
    if document.comes_under(form, zone) { result.has(form.pattern) }
  }

  claim result.is_empty() or slots.format_of(zone, :number) == :number

  issuer = document.issuing_state.settled() else return []
  if slots.has_long_number(zone) { return [] }
  forms.patterns_for(listed, form_letter(zone), issuer)
}

// Forms go by the code's first scanned character, with 1 counting as I. The code's reading isn't
// used, since it may be in doubt for its second character alone.
fn form_letter(zone: Zone) -> Text {
  if zone.chars[0] == '1' { "I" } else { Text.from_chars(zone.chars[..1]) }
}

// Rule 9. Two lists with the same forms give the same answer, so long as neither is too long.
pub proof fn order_of_forms_is_ignored(
  scan: Str,
  today: Today,
  guesses: Guesses,
  one: [Form],
  other: [Form],
) {
  require every form in one { other.has(form) }
  require every form in other { one.has(form) }
  require other.size <= 1_000
  claim if read_document_with_forms(scan, today, guesses, one) returns document {
    read_document_with_forms(scan, today, guesses, other) == document
  }

  if Zone.of(scan) returns zone {
    plain = read_zone(zone, [], today, guesses)
    same_forms_give_the_same_patterns(plain, zone, one, other)
    patterns_go_by_the_plain_reading(scan, today, guesses, one)
    patterns_go_by_the_plain_reading(scan, today, guesses, other)
  }
}

// Rule 12. Two zones that differ only in the code's second character come under the same forms,
// which are picked after a reading without any.
pub proof fn second_character_is_ignored(one: Zone, other: Zone, today: Today, guesses: Guesses) {
  spec first = read_zone(one, [], today, guesses)
  spec second = read_zone(other, [], today, guesses)

  require differ_only_in_second_character(one, other)

  claim every form: Form {
    first.comes_under(form, one) == second.comes_under(form, other)
  }

  code_leaves_the_forms_alone(
    first,
    second,
    Scan { zone: one, slots: slots.of(one), patterns: [], today, guesses },
    Scan { zone: other, slots: slots.of(other), patterns: [], today, guesses },
  )
}

// Both exports return what this does, so its claims are theirs. The patterns are those of the forms
// that apply to the number.
fn read_zone(zone: Zone, patterns: [Text], today: Today, guesses: Guesses) -> Document {
  spec given = Scan { zone, slots: slots.of(zone), patterns, today, guesses }

  proved require patterns.is_empty() or slots.format_of(zone, :number) == :number
  claim result.layout == zone.layout and result.name_line == zone.name_line
  claim given.has_fit(result.number_form)

  // Rule 3. Each repair swaps a scanned character for a look-alike, and each value is what its
  // field says once the listed repairs are made.
  claim result.only_swaps_look_alikes(zone)
  claim every slot in given.slots { result.has_value_in(slot, given) }

  // Rules 1 and 2. A field is settled if exactly one candidate passes its checks, and only then.
  claim every slot in given.slots { result.has_right_verdict(slot, given) }

  // A repair is never wrong if the real document is among the candidates, even where its optional
  // data was misread too.
  claim every slot in given.slots { result.has_unrivaled_repair(slot, given) }

  // However the search works, a value that's called verified or repaired adds up once the repairs
  // are made. If all four of those fields are, so does the composite digit.
  claim every slot in given.slots { result.passes_own_digit(slot, zone) }

  claim if result.has_all_checked() { composite.passes(zone.layout, result.corrected(zone)) }

  // Rule 7. A guess at the optional data never makes a card's number or dates look sound.
  claim if zone.layout is :td1 | :td2 and result.has_number_or_date_checked() {
    any whole: List<Char> { result.is_confirmed_by(whole, given) }
  }

  // Rule 8. A number that's out of form is never verified or repaired.
  claim if not patterns.is_empty() and result.is_checked(:number) {
    result.number_form == :in_form
      and any pattern in patterns { result.number_matches(pattern, zone) }
  }

  // Rules 4 and 5. NameReading has no case for verified, and neither mending nor an added filler
  // ever hides a full field.
  claim every slot in given.slots {
    if slot.field == :name { result.has_right_name(slot, zone) }
  }

  // Rule 13. None of the claims above depends on this warning.
  claim result.may_be_shifted
    == (zone.layout != :td1
      and zone.name_line != :as_scanned
      and not result.has_nationality_as_scanned_issuer(zone))

  // Rule 6. The one recursion goes a level deeper for each character of a field.
  claim never panics except ["deep recursion"]
  claim terminates

  (found, fit) = findings.of(zone, patterns, today, guesses)
  proof findings_can_be_shown(found, given)
  document = document_of(zone, found, patterns, fit, today)
  proof document_is_right(document, found, given)
  proof issuer_is_changed_by_its_repairs(document, zone)
  proof if not patterns.is_empty() and document.is_checked(:number) {
    checked_number_matches(document, given)
  }

  document
}

fn document_of(
  zone: Zone,
  found: [Finding],
  patterns: [Text],
  fit: FormFit,
  today: Today,
) -> Document {
  proved require found.all_distinct(finding => finding.slot.field)
  proved require can_be_shown(found, zone.layout, today)
  claim never panics
  claim result.layout == zone.layout and result.name_line == zone.name_line
  claim result.number_form == fit
  claim every finding in found { result.shows(finding, today) }
  claim are_repairs_of(result.repairs, found, zone.layout)
  claim result.may_be_shifted
    == could_be_shifted(zone, result.issuing_state, result.nationality, result.repairs)

  document_code = reading_of(found, :document_code, formats.document_code)
  issuing_state = reading_of(found, :issuing_state, states.parse)
  name = name_of(found, zone.name_line)
  number = reading_of(found, :number, formats.number)
  nationality = reading_of(found, :nationality, states.parse)
  birth_date = reading_of(found, :birth_date, chars => formats.birth_date(chars, today))
  sex = reading_of(found, :sex, formats.sex)
  expiry_date = reading_of(found, :expiry_date, chars => formats.expiry_date(chars, today))
  optional_data =
    reading_of(found, :optional_data, chars => formats.optional_data(zone.layout, chars))
  repairs = swaps.repairs_of(found, zone.layout)
  may_be_shifted = could_be_shifted(zone, issuing_state, nationality, repairs)
  Document {
    layout: zone.layout,
    document_code,
    issuing_state,
    name,
    name_line: zone.name_line,
    may_be_shifted,
    number,
    number_form: fit,
    nationality,
    birth_date,
    sex,
    expiry_date,
    optional_data,
    repairs,
    blind_spots: swaps.blind_spots_of(found, zone.layout, patterns, today),
  }
}

// A miscount before the name moves the issuer too, and seldom leaves it the same as the
// nationality, which is on the other line. On a card of three lines, the name has a line to itself.
fn could_be_shifted(
  zone: Zone,
  issuing_state: Reading<Text>,
  nationality: Reading<Text>,
  repairs: [Swap],
) -> Bool {
  if zone.layout.line_count != 2 or zone.name_line == :as_scanned { return false }
  issuer = issuing_state.settled() else return true
  repairs.any(repair => repair.field == :issuing_state) or nationality.settled() != issuer
}

fn name_of(found: [Finding], name_line: NameLine) -> NameReading {
  proved require can_parse(found, :name, chars => names.parse(chars))

  reading = reading_of(found, :name, chars => names.parse(chars, name_line.added()))
  if reading.settled() is some(name) { return :unchecked(name) }
  :unreadable(Text.from_chars(finding_of(found, :name).slot.scanned))
}

fn reading_of<T>(found: [Finding], field: Field, parse: fn([Char]) -> T?) -> Reading<T> {
  proved require can_parse(found, field, parse)
  claim never panics

  reading = finding_of(found, field).reading
  prove if reading.settled() is some(chars) { reading.mentions(chars) and parse(chars) is not none }
  prove if reading is :ambiguous(all) | :unconfirmed(all) {
    every chars in all { reading.mentions(chars) and parse(chars) is not none }
  }

  reading.map(chars => parse(chars) else panic("a reading has passed its field's checks"))
}

fn finding_of(found: [Finding], field: Field) -> read Finding {
  found.first_where(each => each.slot.field == field) else panic("every layout has this field")
}
