// Says where each field is in a zone, and which format it has there.

import ./layout { Zone }

pub type Field =
  | document_code
  | issuing_state
  | name
  | number
  | nationality
  | birth_date
  | sex
  | expiry_date
  | optional_data
  | composite_digit

pub table Format  | has_check_digit: Bool {
  document_code   | false
  state           | false
  name            | false
  number          | true
  birth_date      | true
  sex             | false
  expiry_date     | true
  personal_number | true
  free_text       | false
  digit           | false
}

// A field's positions include its own check digit, which comes last.
pub data Slot { field: Field, format: Format, positions: List<Size> }

// Every position in the zone belongs to exactly one of these.
pub fn of(zone: Zone) -> List<Slot> {
  width = zone.layout.width
  end = zone.chars.size
  optional = width + 28
  heading = [slot(:document_code, :document_code, 0, 2), slot(:issuing_state, :state, 2, 5)].list()
  heading + match zone.layout {
    :td1 => card_slots()
    :td2 => two_line_slots(width) + [
      slot(:optional_data, :free_text, optional, end - 1),
      slot(:composite_digit, :digit, end - 1, end),
    ]
    :td3 => two_line_slots(width) + [
      slot(:optional_data, :personal_number, optional, end - 1),
      slot(:composite_digit, :digit, end - 1, end),
    ]
    :mrv_a | :mrv_b => two_line_slots(width) + [slot(:optional_data, :free_text, optional, end)]
  }
}

// What the slot holds in the scan.
pub fn Slot.scanned(self, zone: Zone) -> List<Char> { @positions.map(at => zone.chars[at]) }

fn card_slots() -> List<Slot> {
  [
    slot(:number, :number, 5, 15),
    Slot { field: :optional_data, format: :free_text, positions: span(15, 30) + span(48, 59) },
    slot(:birth_date, :birth_date, 30, 37),
    slot(:sex, :sex, 37, 38),
    slot(:expiry_date, :expiry_date, 38, 45),
    slot(:nationality, :state, 45, 48),
    slot(:composite_digit, :digit, 59, 60),
    slot(:name, :name, 60, 90),
  ]
}

// The layouts of two lines are alike up to their optional data.
fn two_line_slots(width: Size) -> List<Slot> {
  [
    slot(:name, :name, 5, width),
    slot(:number, :number, width, width + 10),
    slot(:nationality, :state, width + 10, width + 13),
    slot(:birth_date, :birth_date, width + 13, width + 20),
    slot(:sex, :sex, width + 20, width + 21),
    slot(:expiry_date, :expiry_date, width + 21, width + 28),
  ]
}

fn slot(field: Field, format: Format, from: Size, to: Size) -> Slot {
  Slot { field, format, positions: span(from, to) }
}

fn span(from: Size, to: Size) -> List<Size> { List.filled_by(to - from, index => from + index) }
