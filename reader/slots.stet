// Says where each field is in a zone, and which format it has there.

import ./candidates
import ./layout { Zone }

pub type Field =
  | document_code
  | issuing_state
  | name
  | number
  | nationality
  | birth_date
  | sex
  | expiry_date
  | optional_data
  | composite_digit

pub table Format  | has_check_digit: Bool {
  document_code   | false
  state           | false
  name            | false
  number          | true
  long_number     | true
  birth_date      | true
  sex             | false
  expiry_date     | true
  personal_number | true
  free_text       | false
  digit           | false
}

// A field's positions include its own check digit, which comes last.
pub data Slot { field: Field, format: Format, positions: List<Size> }

// The length of the number's field, without its check digit.
pub const number_width = 9

// Every position in the zone belongs to exactly one of these.
pub fn of(zone: Zone) -> List<Slot> {
  width = zone.layout.width
  end = zone.chars.size
  optional = width + 28
  rest = match zone.layout {
    :td1 => card_slots() + number_and_optional_data(zone, 5, span(15, 30), span(48, 59))
    :td2 => two_line_slots(width)
      + number_and_optional_data(zone, width, span(optional, end - 1), [])
      + [slot(:composite_digit, :digit, end - 1, end)]
    :td3 => two_line_slots(width) + [
      number_slot(width),
      slot(:optional_data, :personal_number, optional, end - 1),
      slot(:composite_digit, :digit, end - 1, end),
    ]
    :mrv_a | :mrv_b =>
      two_line_slots(width) + [number_slot(width), slot(:optional_data, :free_text, optional, end)]
  }

  [slot(:document_code, :document_code, 0, 2), slot(:issuing_state, :state, 2, 5)].list() + rest
}

// What the slot holds in the scan.
pub fn Slot.scanned(self, zone: Zone) -> List<Char> { @positions.map(at => zone.chars[at]) }

fn card_slots() -> List<Slot> {
  [
    slot(:birth_date, :birth_date, 30, 37),
    slot(:sex, :sex, 37, 38),
    slot(:expiry_date, :expiry_date, 38, 45),
    slot(:nationality, :state, 45, 48),
    slot(:composite_digit, :digit, 59, 60),
    slot(:name, :name, 60, 90),
  ]
}

// The fields that all the layouts of two lines have in the same form.
fn two_line_slots(width: Size) -> List<Slot> {
  [
    slot(:name, :name, 5, width),
    slot(:nationality, :state, width + 10, width + 13),
    slot(:birth_date, :birth_date, width + 13, width + 20),
    slot(:sex, :sex, width + 20, width + 21),
    slot(:expiry_date, :expiry_date, width + 21, width + 28),
  ]
}

// A card's number may be too long for its field. It then has a filler in place of its check digit,
// and runs on at the start of the optional data, up to the next filler.
fn number_and_optional_data(
  zone: Zone,
  start: Size,
  optional: [Size],
  more_optional: [Size],
) -> List<Slot> {
  var number = number_slot(start), borrowed = 0
  if candidates.choices_for(zone.chars[start + number_width], :filler).has('<') {
    borrowed = optional.find_where(at => zone.chars[at] == '<') else optional.size
  }

  if borrowed > 0 {
    number.format = :long_number
    number.positions.extend(optional[..borrowed])
  }

  positions = optional[borrowed..] + more_optional
  [number, Slot { field: :optional_data, format: :free_text, positions }]
}

fn number_slot(start: Size) -> Slot { slot(:number, :number, start, start + number_width + 1) }

fn slot(field: Field, format: Format, from: Size, to: Size) -> Slot {
  Slot { field, format, positions: span(from, to) }
}

fn span(from: Size, to: Size) -> List<Size> { List.filled_by(to - from, index => from + index) }
