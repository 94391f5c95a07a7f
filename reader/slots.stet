// Says where each field is in a zone, and which format it has there.

import ./candidates
import ./layout { Layout, Zone }

pub type Field =
  | document_code
  | issuing_state
  | name
  | number
  | nationality
  | birth_date
  | sex
  | expiry_date
  | optional_data
  | composite_digit

pub table Format  | has_check_digit: Bool {
  document_code   | false
  state           | false
  name            | false
  number          | true
  long_number     | true
  birth_date      | true
  sex             | false
  expiry_date     | true
  personal_number | true
  free_text       | false
  digit           | false
}

// A field's positions include its own check digit, which comes last.
pub data Slot { field: Field, format: Format, positions: List<Size>, scanned: List<Char> }
  where scanned.size == positions.size
    and (format == :name or scanned.size <= candidates.max_size)
    and (format != :number or scanned.size == number_width + 1)

// The length of the number's field, without its check digit.
pub const number_width = 9

// Every position in the zone belongs to exactly one of these.
pub fn of(zone: Zone) -> List<Slot> {
  claim every slot in result { slot.is_in(zone) }
  claim result.all_distinct(slot => slot.field)
  claim every field: Field {
    result.any(slot => slot.field == field) == has_field(zone.layout, field)
  }

  width = zone.layout.width
  end = zone.chars.size
  optional = width + 28
  rest = match zone.layout {
    :td1 => card_slots(zone) + number_and_optional_data(zone, 5, span(15, 30), span(48, 59))
    :td2 => two_line_slots(zone)
      + number_and_optional_data(zone, width, span(optional, end - 1), [])
      + [slot(zone, :composite_digit, :digit, [end - 1])]
    :td3 => two_line_slots(zone) + [
      slot(zone, :number, :number, span(width, width + 10)),
      slot(zone, :optional_data, :personal_number, span(optional, end - 1)),
      slot(zone, :composite_digit, :digit, [end - 1]),
    ]
    :mrv_a | :mrv_b => two_line_slots(zone) + [
      slot(zone, :number, :number, span(width, width + 10)),
      slot(zone, :optional_data, :free_text, span(optional, end)),
    ]
  }

  rest + [
    slot(zone, :document_code, :document_code, span(0, 2)),
    slot(zone, :issuing_state, :state, span(2, 5)),
  ]
}

// Whether a card's number runs on into its optional data.
pub fn has_long_number(zone: Zone) -> Bool {
  claim result == (format_of(zone, :number) == :long_number)

  of(zone).any(slot => slot.format == :long_number)
}

fn card_slots(zone: Zone) -> List<Slot> {
  require zone.layout == :td1
  claim every slot in result { slot.is_in(zone) }
  claim result.map(slot => slot.field)
    == [:birth_date, :sex, :expiry_date, :nationality, :composite_digit, :name]

  [
    slot(zone, :birth_date, :birth_date, span(30, 37)),
    slot(zone, :sex, :sex, span(37, 38)),
    slot(zone, :expiry_date, :expiry_date, span(38, 45)),
    slot(zone, :nationality, :state, span(45, 48)),
    slot(zone, :composite_digit, :digit, span(59, 60)),
    slot(zone, :name, :name, span(60, 90)),
  ]
}

// The fields that all the layouts of two lines have in the same form.
fn two_line_slots(zone: Zone) -> List<Slot> {
  require zone.layout != :td1
  claim every slot in result { slot.is_in(zone) }
  claim result.map(slot => slot.field) == [:name, :nationality, :birth_date, :sex, :expiry_date]

  width = zone.layout.width
  [
    slot(zone, :name, :name, span(5, width)),
    slot(zone, :nationality, :state, span(width + 10, width + 13)),
    slot(zone, :birth_date, :birth_date, span(width + 13, width + 20)),
    slot(zone, :sex, :sex, span(width + 20, width + 21)),
    slot(zone, :expiry_date, :expiry_date, span(width + 21, width + 28)),
  ]
}

// A card's number may be too long for its field. It then has a filler in place of its check digit,
// and runs on at the start of the optional data, up to the next filler.
fn number_and_optional_data(
  zone: Zone,
  start: Size,
  optional: [Size],
  more_optional: [Size],
) -> List<Slot> {
  require start + number_width < zone.chars.size
    and optional.size <= 15
    and more_optional.size <= 11
  require is_inside(zone, optional) and is_inside(zone, more_optional)
  proved require match zone.layout {
    :td1 => start == 5 and is_span(optional, 15, 30) and is_span(more_optional, 48, 59)
    :td2 => start == 36 and is_span(optional, 64, 71) and more_optional.is_empty()
    else => false
  }

  claim every slot in result { slot.is_in(zone) }
  claim result.map(slot => slot.field) == [:number, :optional_data]

  is_marked = candidates.choices_for(zone.chars[start + number_width], :filler).has('<')
  run_on = if is_marked {
    optional.find_where(at => zone.chars[at] == '<') else optional.size
  } else {
    0
  }

  spec first = if zone.layout == :td1 { 15 } else { 64 }
  prove every at in first..first + run_on { zone.chars[at] != '<' } by {
    prove optional[at - first] == at
  }

  prove every at in 0..zone.chars.size { is_run_on(zone, at) == (first <= at < first + run_on) }
  proof span_has(optional[..run_on], first, first + run_on)
  proof span_has(optional[run_on..], first + run_on, first + optional.size)
  proof if zone.layout == :td1 { span_has(more_optional, 48, 59) }
  format: Format = if run_on > 0 { :long_number } else { :number }
  [
    slot(zone, :number, format, span(start, start + 10) + optional[..run_on]),
    slot(zone, :optional_data, :free_text, optional[run_on..] + more_optional),
  ]
}

fn slot(zone: Zone, field: Field, format: Format, positions: [Size]) -> Slot {
  require is_inside(zone, positions)
  require format == :name or positions.size <= candidates.max_size
  require format != :number or positions.size == number_width + 1
  proved require is_placed(zone, field, positions) and format == format_of(zone, field)
  claim result.is_in(zone) and result.field == field

  Slot { field, format, positions, scanned: positions.map(at => zone.chars[at]) }
}

fn is_inside(zone: Zone, positions: [Size]) -> Bool { positions.all(at => at < zone.chars.size) }

fn span(from: Size, to: Size) -> List<Size> {
  require from <= to
  claim is_span(result, from, to)
  claim every at in from..to { result.has(at) }

  List.filled_by(to - from, index => from + index)
}

spec fn is_span(positions: [Size], from: Int, to: Int) -> Bool {
  positions.size == to - from and every index, at in positions { at == from + index }
}

proof fn span_has(positions: [Size], from: Int, to: Int) {
  require is_span(positions, from, to)
  claim every at in from..to { positions.has(at) } by { prove positions[at - from] == at }
}

pub proof fn issuer_is_at_the_start(zone: Zone, slot: Slot) {
  require slot.is_in(zone), slot.field == :issuing_state
  claim slot.positions == [2, 3, 4] and slot.scanned == zone.chars[2..5] and slot.format == :state

  prove slot.positions.has(2) and slot.positions.has(3) and slot.positions.has(4)
}

// The characters that are at the slot's positions in a whole zone.
pub spec fn Slot.chars_in(self, whole: [Char]) -> [Char] {
  @positions.map(at => whole.get(at) else '<')
}

// Whether the slot is its field of this zone, as Doc 9303 lays it out.
pub spec fn Slot.is_in(self, zone: Zone) -> Bool {
  opaque

  is_placed(zone, @field, @positions)
    and @format == format_of(zone, @field)
    and @scanned == @chars_in(zone.chars)
}

// Whether these are all of the field's positions, in order. A long number never takes a card's
// second place for optional data.
pub spec fn is_placed(zone: Zone, field: Field, positions: [Size]) -> Bool {
  (every at in positions { at < zone.chars.size and field_at(zone, at) == field })
    and (every at in 0..zone.chars.size {
      if field_at(zone, at) == field { positions.has(at) }
    })
    and (zone.layout != :td1 or field != :optional_data or positions.size >= 11)
    and every later in 0..positions.size {
      every earlier in 0..later { positions[earlier] < positions[later] }
    }
}

pub spec fn has_field(layout: Layout, field: Field) -> Bool {
  field != :composite_digit or layout is :td1 | :td2 | :td3
}

pub spec fn field_at(zone: Zone, at: Int) -> Field {
  if at < 2 { return :document_code }
  if at < 5 { return :issuing_state }
  if is_run_on(zone, at) { return :number }
  if zone.layout == :td1 {
    return match at {
      5..=14 => :number
      30..=36 => :birth_date
      37 => :sex
      38..=44 => :expiry_date
      45..=47 => :nationality
      59 => :composite_digit
      60..=89 => :name
      else => :optional_data
    }
  }

  column = at - (if zone.layout is :td2 | :mrv_b { 36 } else { 44 }) + 1
  if column < 1 { return :name }
  match column {
    1..=10 => :number
    11..=13 => :nationality
    14..=20 => :birth_date
    21 => :sex
    22..=28 => :expiry_date
    36 if zone.layout == :td2 => :composite_digit
    44 if zone.layout == :td3 => :composite_digit
    else => :optional_data
  }
}

// Whether a long number has run on as far as this position of a card's optional data.
spec fn is_run_on(zone: Zone, at: Int) -> Bool {
  if zone.layout is not :td1 | :td2 { return false }
  (mark, from, to) = if zone.layout == :td1 { (14, 15, 30) } else { (45, 64, 71) }
  zone.chars[mark] is '<' | 'K'
    and from <= at < to
    and every earlier in from..at + 1 { zone.chars[earlier] != '<' }
}

pub spec fn format_of(zone: Zone, field: Field) -> Format {
  match field {
    :document_code => :document_code
    :issuing_state | :nationality => :state
    :name => :name
    :number => if is_run_on(zone, if zone.layout == :td1 { 15 } else { 64 }) {
      :long_number
    } else {
      :number
    }
    :birth_date => :birth_date
    :sex => :sex
    :expiry_date => :expiry_date
    :optional_data => if zone.layout == :td3 { :personal_number } else { :free_text }
    :composite_digit => :digit
  }
}
