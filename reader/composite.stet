// The composite check digit, which covers the number, both dates and the optional data at once.
//
// Trying every combination of their candidates would multiply the work. But each candidate adds its
// own share to the sum, so it's enough to know which of the ten digits the other fields can add.

import ./check_digit { Digit }
import ./layout { Layout }
import ./slots { Field, Slot }

// A field, and the candidates that have passed its checks so far.
pub data Search { slot: Slot, passing: List<List<Char>> }
  where passing.all(chars => chars.size == slot.scanned.size)

pub fn covers(layout: Layout, field: Field) -> Bool {
  layout.has_composite_digit
    and field is :number | :birth_date | :expiry_date | :optional_data | :composite_digit
}

// Keeps each candidate that passes the composite check together with some candidate of every other
// field. Returns none if no combination passes. Fields that aren't covered are left alone.
pub fn narrow(layout: Layout, searches: [Search]) -> List<Search>? {
  claim if result is some(kept) {
    kept.size == searches.size and every index, search in kept {
      search.slot == searches[index].slot
        and every chars in search.passing { searches[index].passing.has(chars) }
    }
  }

  covered = searches.filter(search => covers(layout, search.slot.field))
  positions = covered.flat_map(search => search.slot.positions).sorted()
  if not totals(covered, positions).has(0) { return none }

  searches.map(search => {
    if not covers(layout, search.slot.field) { return search }
    others = totals(covered.filter(other => other.slot.field != search.slot.field), positions)
    passing =
      search.passing.filter(chars => others.has((10 - share(search.slot, chars, positions)) % 10))
    Search { ..search, passing }
  })
}

// Every sum, modulo 10, that can be made from one candidate of each field.
fn totals(searches: [Search], positions: [Size]) -> Set<Digit> {
  var sums = Set<Digit>.of([0])
  for search in searches {
    shares = Set.of(search.passing.map(chars => share(search.slot, chars, positions)))
    sums = Set.of(shares.keys().flat_map(added => sums.map(sum => (sum + added) % 10)))
  }

  sums
}

// What a candidate adds to the sum, given all the covered positions in order. The composite digit
// itself is subtracted, so the check passes when the shares add up to 0.
fn share(slot: Slot, chars: [Char], positions: [Size]) -> Digit {
  require chars.size == slot.positions.size

  var sum = 0
  for index, at in slot.positions {
    rank = positions.partition_point(other => other < at)
    weight = if slot.field == :composite_digit { -1 } else { check_digit.weight_at(rank) }
    sum = (sum + check_digit.value_of(chars[index]) * weight).floor_mod(10)
  }

  sum
}
