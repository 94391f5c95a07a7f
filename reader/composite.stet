// The composite check digit, which covers the number, both dates and the optional data at once.
//
// Trying every combination of their candidates would multiply the work. But each candidate adds its
// own share to the sum, so it's enough to know which of the ten digits the other fields can add.

part proofs/composite

import ./check_digit { Digit }
import ./layout { Layout, Zone }
import ./slots { Field, Slot }

// A field, and the candidates that have passed its checks so far.
pub data Search { slot: Slot, passing: List<List<Char>> }
  where passing.all(chars => chars.size == slot.scanned.size)

pub spec fn Search.has_no_repeats(self) -> Bool { @passing.all_distinct(chars => chars) }

pub fn covers(layout: Layout, field: Field) -> Bool {
  layout.has_composite_digit
    and field is :number | :birth_date | :expiry_date | :optional_data | :composite_digit
}

// Keeps each candidate that passes the composite check together with some candidate of every other
// field. Returns none if no combination passes. Fields that aren't covered are left alone.
pub fn narrow(zone: Zone, searches: [Search]) -> List<Search>? {
  proved require is_complete(zone, searches)
  claim (result is not none) == any whole: List<Char> { is_combination(zone, searches, whole) }
  claim if result is some(kept) {
    kept.size == searches.size
      and every index, search in searches { is_narrowed(kept[index], search, zone, searches) }
  }

  covered = searches.filter(search => covers(zone.layout, search.slot.field))
  positions = covered.flat_map(search => search.slot.positions).sorted()
  proof covered_fields_are_complete(zone, searches, covered)
  proof positions_are_covered(zone, covered, positions)
  proof some_combination_passes(zone, searches, covered, positions)
  if not totals(covered, positions).has(0) { return none }

  searches.map(search => {
    if not covers(zone.layout, search.slot.field) { return search }
    kept = narrow_one(search, covered, positions)
    proof the_right_ones_are_kept(zone, searches, covered, positions, search, kept)
    kept
  })
}

// Keeps each candidate whose share the other fields can bring to 0.
fn narrow_one(search: Search, covered: [Search], positions: [Size]) -> Search {
  claim keeps_what_can_add_up(result, search, covered, positions)
  claim if search.has_no_repeats() { result.has_no_repeats() }

  others = totals(covered.filter(other => other.slot.field != search.slot.field), positions)
  passing =
    search.passing.filter(chars => others.has((10 - share(search.slot, chars, positions)) % 10))
  Search { ..search, passing }
}

// Every sum, modulo 10, that can be made from one candidate of each field.
fn totals(searches: [Search], positions: [Size]) -> Set<Digit> {
  claim every sum: Digit { result.has(sum) == can_add(searches, positions, sum) }

  var sums = Set<Digit>.of([0])
  for index, search in searches {
    invariant every sum: Digit { sums.has(sum) == can_add(searches[..index], positions, sum) }

    sums = with_share_of(search, sums, positions)
  }

  sums
}

fn with_share_of(search: Search, sums: Set<Digit>, positions: [Size]) -> Set<Digit> {
  claim every sum: Digit {
    result.has(sum) == any chars in search.passing {
      sums.has((sum - share_of(search.slot, chars, positions)).floor_mod(10))
    }
  }

  shares = search.passing.map(chars => share(search.slot, chars, positions))
  next = each_plus_each(Set.of(shares).keys(), sums.keys())
  prove every sum: Digit {
    next.has(sum) == any added in shares { sums.has((sum - added).floor_mod(10)) }
  }

  next
}

fn each_plus_each(shares: [Digit], sums: [Digit]) -> Set<Digit> {
  claim every sum: Digit {
    result.has(sum) == any added in shares { sums.has((sum - added).floor_mod(10)) }
  }

  var next = Set<Digit>()
  for index, added in shares {
    for at, before in sums {
      invariant every sum: Digit {
        next.has(sum)
          == (sums[..at].has((sum - added).floor_mod(10))
            or any done in shares[..index] { sums.has((sum - done).floor_mod(10)) })
      }

      next.add((before + added) % 10)
    }
  }

  next
}

// What a candidate adds to the sum, given all the covered positions in order. The composite digit
// itself is subtracted, so the check passes when the shares add up to 0.
fn share(slot: Slot, chars: [Char], positions: [Size]) -> Digit {
  require chars.size == slot.positions.size
  claim result == share_of(slot, chars, positions).floor_mod(10)

  var sum = 0
  for index, at in slot.positions {
    invariant sum
      == range_list(0, index)
        .sum(done => term(slot.field, slot.positions[done], chars[done], positions))
        .floor_mod(10)

    rank = positions.partition_point(other => other < at)
    weight = if slot.field == :composite_digit { -1 } else { check_digit.weight_at(rank) }
    sum = (sum + check_digit.value_of(chars[index]) * weight).floor_mod(10)
  }

  sum
}

// Whether a whole zone passes its composite digit, as Doc 9303 defines it. A visa has none.
pub spec fn passes(layout: Layout, whole: [Char]) -> Bool {
  opaque

  whole.size == layout.line_count * layout.width and match layout {
    :td1 => check_digit.ends_in_its_digit(whole[5..37] + whole[38..45] + whole[48..60])
    :td2 => check_digit.ends_in_its_digit(whole[36..46] + whole[49..56] + whole[57..72])
    :td3 => check_digit.ends_in_its_digit(whole[44..54] + whole[57..64] + whole[65..88])
    :mrv_a | :mrv_b => true
  }
}

// Whether a whole zone has a candidate in each covered field, and passes the composite digit.
pub spec fn is_combination(zone: Zone, searches: [Search], whole: [Char]) -> Bool {
  opaque

  passes(zone.layout, whole) and every search in searches {
    if covers(zone.layout, search.slot.field) { search.passing.has(search.slot.chars_in(whole)) }
  }
}

// Whether just those of a field's candidates were kept that are part of some combination.
pub spec fn is_narrowed(kept: Search, search: Search, zone: Zone, searches: [Search]) -> Bool {
  opaque

  if not covers(zone.layout, search.slot.field) { return kept == search }
  kept.slot == search.slot and kept.has_no_repeats() and every chars: List<Char> {
    kept.passing.has(chars) == any whole: List<Char> {
      is_combination(zone, searches, whole) and search.slot.chars_in(whole) == chars
    }
  }
}

// Whether there's one search for each field of the zone, and the composite digit's has only digits.
pub spec fn is_complete(zone: Zone, searches: [Search]) -> Bool {
  opaque

  are_in(zone, searches)
    and (every field: Field {
      if slots.has_field(zone.layout, field) {
        any search in searches { search.slot.field == field }
      }
    })
    and has_only_digits(searches)
    and every search in searches { search.has_no_repeats() }
}

pub spec fn are_in(zone: Zone, searches: [Search]) -> Bool {
  (every search in searches { search.slot.is_in(zone) })
    and searches.all_distinct(search => search.slot.field)
}

pub spec fn has_only_digits(searches: [Search]) -> Bool {
  every search in searches {
    if search.slot.field == :composite_digit {
      every chars in search.passing { chars is ['0'..='9'] }
    }
  }
}
