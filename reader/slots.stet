// Says where each field is in a zone, and which format it has there.

import ./candidates
import ./layout { Zone }

pub type Field =
  | document_code
  | issuing_state
  | name
  | number
  | nationality
  | birth_date
  | sex
  | expiry_date
  | optional_data
  | composite_digit

pub table Format  | has_check_digit: Bool {
  document_code   | false
  state           | false
  name            | false
  number          | true
  long_number     | true
  birth_date      | true
  sex             | false
  expiry_date     | true
  personal_number | true
  free_text       | false
  digit           | false
}

// A field's positions include its own check digit, which comes last.
pub data Slot { field: Field, format: Format, positions: List<Size>, scanned: List<Char> }
  where scanned.size == positions.size

// The length of the number's field, without its check digit.
pub const number_width = 9

// Every position in the zone belongs to exactly one of these.
pub fn of(zone: Zone) -> List<Slot> {
  width = zone.layout.width
  end = zone.chars.size
  optional = width + 28
  rest = match zone.layout {
    :td1 => card_slots(zone) + number_and_optional_data(zone, 5, span(15, 30), span(48, 59))
    :td2 => two_line_slots(zone)
      + number_and_optional_data(zone, width, span(optional, end - 1), [])
      + [slot(zone, :composite_digit, :digit, [end - 1])]
    :td3 => two_line_slots(zone) + [
      slot(zone, :number, :number, span(width, width + 10)),
      slot(zone, :optional_data, :personal_number, span(optional, end - 1)),
      slot(zone, :composite_digit, :digit, [end - 1]),
    ]
    :mrv_a | :mrv_b => two_line_slots(zone) + [
      slot(zone, :number, :number, span(width, width + 10)),
      slot(zone, :optional_data, :free_text, span(optional, end)),
    ]
  }

  rest + [
    slot(zone, :document_code, :document_code, span(0, 2)),
    slot(zone, :issuing_state, :state, span(2, 5)),
  ]
}

fn card_slots(zone: Zone) -> List<Slot> {
  require zone.layout == :td1

  [
    slot(zone, :birth_date, :birth_date, span(30, 37)),
    slot(zone, :sex, :sex, span(37, 38)),
    slot(zone, :expiry_date, :expiry_date, span(38, 45)),
    slot(zone, :nationality, :state, span(45, 48)),
    slot(zone, :composite_digit, :digit, span(59, 60)),
    slot(zone, :name, :name, span(60, 90)),
  ]
}

// The fields that all the layouts of two lines have in the same form.
fn two_line_slots(zone: Zone) -> List<Slot> {
  width = zone.layout.width
  [
    slot(zone, :name, :name, span(5, width)),
    slot(zone, :nationality, :state, span(width + 10, width + 13)),
    slot(zone, :birth_date, :birth_date, span(width + 13, width + 20)),
    slot(zone, :sex, :sex, span(width + 20, width + 21)),
    slot(zone, :expiry_date, :expiry_date, span(width + 21, width + 28)),
  ]
}

// A card's number may be too long for its field. It then has a filler in place of its check digit,
// and runs on at the start of the optional data, up to the next filler.
fn number_and_optional_data(
  zone: Zone,
  start: Size,
  optional: [Size],
  more_optional: [Size],
) -> List<Slot> {
  require start + number_width < zone.chars.size
  require is_inside(zone, optional) and is_inside(zone, more_optional)

  is_marked = candidates.choices_for(zone.chars[start + number_width], :filler).has('<')
  run_on = if is_marked {
    optional.find_where(at => zone.chars[at] == '<') else optional.size
  } else {
    0
  }

  format: Format = if run_on > 0 { :long_number } else { :number }
  [
    slot(zone, :number, format, span(start, start + 10) + optional[..run_on]),
    slot(zone, :optional_data, :free_text, optional[run_on..] + more_optional),
  ]
}

fn slot(zone: Zone, field: Field, format: Format, positions: [Size]) -> Slot {
  require is_inside(zone, positions)

  Slot { field, format, positions, scanned: positions.map(at => zone.chars[at]) }
}

fn is_inside(zone: Zone, positions: [Size]) -> Bool { positions.all(at => at < zone.chars.size) }

fn span(from: Size, to: Size) -> List<Size> {
  require from <= to

  List.filled_by(to - from, index => from + index)
}
