// Why adding up the fields' shares gives the same answer as trying every combination.

part of composite

// What a character at this position adds to the sum.
spec fn term(field: Field, at: Size, char: Char, positions: [Size]) -> Int {
  opaque

  rank = positions.partition_point(other => other < at)
  check_digit.value_of(char)
    * if field == :composite_digit { -1 } else { check_digit.weight_at(rank) }
}

spec fn share_of(slot: Slot, chars: [Char], positions: [Size]) -> Int {
  opaque

  if chars.size != slot.positions.size { return 0 }
  range_list(0, chars.size)
    .sum(index => term(slot.field, slot.positions[index], chars[index], positions))
}

// Whether the shares of one candidate from each field can add up to this digit.
spec fn can_add(searches: [Search], positions: [Size], sum: Int) -> Bool {
  decreases searches.size

  last = searches.last() else return sum == 0
  any chars in last.passing {
    can_add(
      searches[..searches.size - 1],
      positions,
      (sum - share_of(last.slot, chars, positions)).floor_mod(10),
    )
  }
}

spec fn others_than(search: Search, covered: [Search]) -> [Search] {
  covered.filter(other => other.slot.field != search.slot.field)
}

spec fn keeps_what_can_add_up(
  kept: Search,
  search: Search,
  covered: [Search],
  positions: [Size],
) -> Bool {
  kept.slot == search.slot and every chars: List<Char> {
    kept.passing.has(chars)
      == (search.passing.has(chars)
        and can_add(
          others_than(search, covered),
          positions,
          (-share_of(search.slot, chars, positions)).floor_mod(10),
        ))
  }
}

// Whether a whole zone has a candidate of each of these fields.
spec fn fills(searches: [Search], whole: [Char]) -> Bool {
  every search in searches { search.passing.has(search.slot.chars_in(whole)) }
}

spec fn total(searches: [Search], positions: [Size], whole: [Char]) -> Int {
  searches.sum(search => share_of(search.slot, search.slot.chars_in(whole), positions))
}

proof fn every_total_is_found(searches: [Search], positions: [Size], whole: [Char]) {
  require fills(searches, whole)
  decreases searches.size
  claim can_add(searches, positions, total(searches, positions, whole).floor_mod(10))

  if searches.last() is some(last) {
    rest = searches[..searches.size - 1]
    every_total_is_found(rest, positions, whole)
  }
}

spec fn written(whole: [Char], slot: Slot, chars: [Char]) -> [Char] {
  opaque

  claim result.size == whole.size

  range_list(0, whole.size).map(at => {
    if slot.positions.find_where(each => each == at) is some(index) {
      chars.get(index) else '<'
    } else {
      whole[at]
    }
  })
}

proof fn written_reads_back(zone: Zone, whole: [Char], slot: Slot, chars: [Char]) {
  require slot.is_in(zone), whole.size == zone.chars.size, chars.size == slot.positions.size
  claim slot.chars_in(written(whole, slot, chars)) == chars
}

proof fn written_leaves_others(
  zone: Zone,
  whole: [Char],
  slot: Slot,
  chars: [Char],
  others: [Search],
  positions: [Size],
) {
  require slot.is_in(zone), whole.size == zone.chars.size, fills(others, whole)
  require every other in others { other.slot.is_in(zone) and other.slot.field != slot.field }
  claim fills(others, written(whole, slot, chars))
  claim total(others, positions, written(whole, slot, chars)) == total(others, positions, whole)

  after = written(whole, slot, chars)
  prove every other in others { other.slot.chars_in(after) == other.slot.chars_in(whole) }
}

// A whole zone whose candidates add up to this digit, if any do.
spec fn example(zone: Zone, searches: [Search], positions: [Size], sum: Int) -> [Char] {
  decreases searches.size
  claim result.size == zone.chars.size

  last = searches.last() else return zone.chars
  chars = last_choice(searches, positions, sum) else return zone.chars
  left = (sum - share_of(last.slot, chars, positions)).floor_mod(10)
  written(example(zone, searches[..searches.size - 1], positions, left), last.slot, chars)
}

spec fn last_choice(searches: [Search], positions: [Size], sum: Int) -> List<Char>? {
  last = searches.last() else return none
  last.passing.first_where(
    chars => can_add(
      searches[..searches.size - 1],
      positions,
      (sum - share_of(last.slot, chars, positions)).floor_mod(10),
    )
  )
}

proof fn example_adds_up(zone: Zone, searches: [Search], positions: [Size], sum: Int) {
  require are_in(zone, searches), 0 <= sum <= 9, can_add(searches, positions, sum)
  decreases searches.size
  claim fills(searches, example(zone, searches, positions, sum))
  claim total(searches, positions, example(zone, searches, positions, sum)).floor_mod(10) == sum

  if searches.last() is some(last) {
    if last_choice(searches, positions, sum) is some(chars) {
      rest = searches[..searches.size - 1]
      share = share_of(last.slot, chars, positions)
      left = (sum - share).floor_mod(10)
      before = example(zone, rest, positions, left)
      example_adds_up(zone, rest, positions, left)
      written_reads_back(zone, before, last.slot, chars)
      written_leaves_others(zone, before, last.slot, chars, rest, positions)
    }
  }
}

// The covered positions in order, with the composite digit's own last.
spec fn covered_positions(layout: Layout) -> [Int] {
  match layout {
    :td1 => range_list(5, 37) + range_list(38, 45) + range_list(48, 60)
    :td2 => range_list(36, 46) + range_list(49, 56) + range_list(57, 72)
    :td3 => range_list(44, 54) + range_list(57, 64) + range_list(65, 88)
    :mrv_a | :mrv_b => []
  }
}

// Whether there's one search for each covered field, and no others.
spec fn are_covered(zone: Zone, covered: [Search]) -> Bool {
  are_in(zone, covered) and has_only_digits(covered) and every field: Field {
    covers(zone.layout, field) == any search in covered { search.slot.field == field }
  }
}

spec fn is_ready(zone: Zone, covered: [Search], positions: [Size]) -> Bool {
  are_covered(zone, covered)
    and positions == covered_positions(zone.layout)
    and is_permutation(positions, positions_of(covered))
}

proof fn covered_fields_are_complete(zone: Zone, searches: [Search], covered: [Search]) {
  require is_complete(zone, searches)
  require covered == searches.filter(search => covers(zone.layout, search.slot.field))
  claim are_covered(zone, covered)
  claim every whole: List<Char> {
    is_combination(zone, searches, whole) == (passes(zone.layout, whole) and fills(covered, whole))
  } by {
    unfold is_combination(zone, searches, whole)
  }

  unfold is_complete(zone, searches)
}

spec fn positions_of(searches: [Search]) -> [Size] {
  searches.flat_map(search => search.slot.positions)
}

proof fn positions_follow_fields(zone: Zone, searches: [Search]) {
  require are_in(zone, searches)
  decreases searches.size
  claim positions_of(searches).all_distinct(at => at)
  claim every at in positions_of(searches) {
    at < zone.chars.size
      and any search in searches { search.slot.field == slots.field_at(zone, at) }
  }

  claim every search in searches {
    every at in 0..zone.chars.size {
      if slots.field_at(zone, at) == search.slot.field { positions_of(searches).has(at) }
    }
  }

  if searches.last() is some(last) {
    rest = searches[..searches.size - 1]
    positions_follow_fields(zone, rest)
  }
}

proof fn covered_positions_follow_fields(zone: Zone, at: Int) {
  claim covered_positions(zone.layout).has(at)
    == (0 <= at < zone.chars.size and covers(zone.layout, slots.field_at(zone, at)))

  all = covered_positions(zone.layout)
  prove all.has(at) == is_covered_position(zone.layout, at) by {
    if is_covered_position(zone.layout, at) { prove all.get(rank_of(zone.layout, at)) == at }
  }
}

spec fn is_covered_position(layout: Layout, at: Int) -> Bool {
  match layout {
    :td1 => at is 5..=36 | 38..=44 | 48..=59
    :td2 => at is 36..=45 | 49..=55 | 57..=71
    :td3 => at is 44..=53 | 57..=63 | 65..=87
    :mrv_a | :mrv_b => false
  }
}

spec fn rank_of(layout: Layout, at: Int) -> Int {
  if layout == :td1 {
    return at - if at < 37 { 5 } else if at < 45 { 6 } else { 9 }
  }

  column = at - layout.width
  column - if column < 10 { 0 } else if column < 20 { 3 } else { 4 }
}

proof fn positions_are_covered(zone: Zone, covered: [Search], positions: [Size]) {
  require are_covered(zone, covered), positions.is_sorted()
  require is_permutation(positions, positions_of(covered))
  claim is_ready(zone, covered, positions)

  all = covered_positions(zone.layout)
  positions_follow_fields(zone, covered)
  prove every at in positions { all.has(at) }
  prove every at in all { positions.has(at) } by { covered_positions_follow_fields(zone, at) }

  same_members_sorted(positions, all, (a, b) => a < b)
}

// What the character at a position of a whole zone adds to the sum.
spec fn term_at(zone: Zone, positions: [Size], whole: [Char], at: Size) -> Int {
  opaque

  term(slots.field_at(zone, at), at, whole.get(at) else '<', positions)
}

proof fn share_by_position(zone: Zone, slot: Slot, positions: [Size], whole: [Char]) {
  require slot.is_in(zone)
  claim share_of(slot, slot.chars_in(whole), positions)
    == slot.positions.sum(at => term_at(zone, positions, whole, at))
}

proof fn total_by_position(zone: Zone, searches: [Search], positions: [Size], whole: [Char]) {
  require every search in searches { search.slot.is_in(zone) }
  decreases searches.size
  claim total(searches, positions, whole)
    == positions_of(searches).sum(at => term_at(zone, positions, whole, at))

  if searches.last() is some(last) {
    rest = searches[..searches.size - 1]
    total_by_position(zone, rest, positions, whole)
    share_by_position(zone, last.slot, positions, whole)
  }
}

spec fn chars_at(whole: [Char], positions: [Size]) -> [Char] {
  positions.map(at => whole.get(at) else '<')
}

proof fn term_by_rank(zone: Zone, positions: [Size], whole: [Char], rank: Int) {
  require positions == covered_positions(zone.layout), 0 <= rank < positions.size
  claim term_at(zone, positions, whole, positions[rank])
    == check_digit.value_of(chars_at(whole, positions)[rank])
      * if rank == positions.size - 1 { -1 } else { check_digit.weight_at(rank) }

  at = positions[rank]
  prove every index, other in positions { (other < at) == (index < rank) }
  prove positions.partition_point(other => other < at) == rank
}

proof fn terms_are_weighted(zone: Zone, positions: [Size], whole: [Char], count: Int) {
  require positions == covered_positions(zone.layout), 0 <= count < positions.size
  decreases count
  claim positions[..count].sum(at => term_at(zone, positions, whole, at))
    == check_digit.weighted_sum(chars_at(whole, positions)[..count])

  if count > 0 {
    terms_are_weighted(zone, positions, whole, count - 1)
    term_by_rank(zone, positions, whole, count - 1)
  }
}

proof fn passes_by_position(layout: Layout, positions: [Size], whole: [Char]) {
  require layout.has_composite_digit, whole.size == layout.line_count * layout.width
  require positions == covered_positions(layout)
  claim passes(layout, whole) == check_digit.ends_in_its_digit(chars_at(whole, positions))

  // In each layout, the covered positions spell out the slices that Doc 9303 names.
  chars = chars_at(whole, positions)
  if layout == :td1 { prove chars == whole[5..37] + whole[38..45] + whole[48..60] }
  if layout == :td2 { prove chars == whole[36..46] + whole[49..56] + whole[57..72] }

  // The prover finds this one by itself, but it shows what a passport's digit covers.
  if layout == :td3 { prove chars == whole[44..54] + whole[57..64] + whole[65..88] }
}

proof fn last_is_a_digit(zone: Zone, covered: [Search], positions: [Size], whole: [Char]) {
  require are_covered(zone, covered), fills(covered, whole), zone.layout.has_composite_digit
  require positions == covered_positions(zone.layout)
  claim chars_at(whole, positions).last() is some('0'..='9')

  if covered.first_where(each => each.slot.field == :composite_digit) is some(search) {
    unfold search.slot.is_in(zone)
  }
}

proof fn shares_add_up(zone: Zone, covered: [Search], positions: [Size], whole: [Char]) {
  require is_ready(zone, covered, positions), fills(covered, whole), whole.size == zone.chars.size
  claim passes(zone.layout, whole) == (total(covered, positions, whole).floor_mod(10) == 0)

  total_by_position(zone, covered, positions, whole)

  // Adding up field by field gives the same sum as going along the lines.
  permutation_sum(positions, positions_of(covered), at => term_at(zone, positions, whole, at))
  if zone.layout.has_composite_digit {
    (chars, last) = (chars_at(whole, positions), positions.size - 1)
    terms_are_weighted(zone, positions, whole, last)
    term_by_rank(zone, positions, whole, last)
    last_is_a_digit(zone, covered, positions, whole)
    passes_by_position(zone.layout, positions, whole)
  }
}

spec fn stand_for(zone: Zone, searches: [Search], covered: [Search]) -> Bool {
  every whole: List<Char> {
    is_combination(zone, searches, whole) == (passes(zone.layout, whole) and fills(covered, whole))
  }
}

proof fn some_combination_passes(
  zone: Zone,
  searches: [Search],
  covered: [Search],
  positions: [Size],
) {
  require is_ready(zone, covered, positions), stand_for(zone, searches, covered)
  claim can_add(covered, positions, 0)
    == any whole: List<Char> { is_combination(zone, searches, whole) }

  if can_add(covered, positions, 0) {
    found = example(zone, covered, positions, 0)
    example_adds_up(zone, covered, positions, 0)
    shares_add_up(zone, covered, positions, found)
  }

  prove every whole: List<Char> {
    if is_combination(zone, searches, whole) { can_add(covered, positions, 0) }
  } by {
    every_total_is_found(covered, positions, whole)
  }
}

proof fn one_and_others(covered: [Search], search: Search, positions: [Size], whole: [Char]) {
  require covered.all_distinct(each => each.slot.field), covered.has(search)
  claim total(covered, positions, whole)
    == total(others_than(search, covered), positions, whole)
      + share_of(search.slot, search.slot.chars_in(whole), positions)
  claim fills(covered, whole)
    == (fills(others_than(search, covered), whole)
      and search.passing.has(search.slot.chars_in(whole)))
}

proof fn kept_is_in_a_combination(
  zone: Zone,
  covered: [Search],
  positions: [Size],
  search: Search,
  chars: List<Char>,
) {
  require is_ready(zone, covered, positions), covered.has(search), search.passing.has(chars)
  require can_add(
    others_than(search, covered),
    positions,
    (-share_of(search.slot, chars, positions)).floor_mod(10),
  )
  claim any whole: List<Char> {
    passes(zone.layout, whole) and fills(covered, whole) and search.slot.chars_in(whole) == chars
  }

  others = others_than(search, covered)
  left = (-share_of(search.slot, chars, positions)).floor_mod(10)
  before = example(zone, others, positions, left)
  found = written(before, search.slot, chars)
  example_adds_up(zone, others, positions, left)
  written_reads_back(zone, before, search.slot, chars)
  written_leaves_others(zone, before, search.slot, chars, others, positions)
  one_and_others(covered, search, positions, found)
  shares_add_up(zone, covered, positions, found)
}

proof fn combination_is_kept(
  zone: Zone,
  covered: [Search],
  positions: [Size],
  search: Search,
  whole: List<Char>,
) {
  require is_ready(zone, covered, positions), covered.has(search)
  require passes(zone.layout, whole), fills(covered, whole)
  claim search.passing.has(search.slot.chars_in(whole))
  claim can_add(
    others_than(search, covered),
    positions,
    (-share_of(search.slot, search.slot.chars_in(whole), positions)).floor_mod(10),
  )

  one_and_others(covered, search, positions, whole)
  shares_add_up(zone, covered, positions, whole)
  every_total_is_found(others_than(search, covered), positions, whole)
}

proof fn the_right_ones_are_kept(
  zone: Zone,
  searches: [Search],
  covered: [Search],
  positions: [Size],
  search: Search,
  kept: Search,
) {
  require is_ready(zone, covered, positions), stand_for(zone, searches, covered)
  require covered.has(search), keeps_what_can_add_up(kept, search, covered, positions)
  require kept.has_no_repeats()
  claim is_narrowed(kept, search, zone, searches)

  prove every chars in kept.passing {
    any whole: List<Char> {
      is_combination(zone, searches, whole) and search.slot.chars_in(whole) == chars
    }
  } by {
    kept_is_in_a_combination(zone, covered, positions, search, chars)
  }

  prove every whole: List<Char> {
    if is_combination(zone, searches, whole) { kept.passing.has(search.slot.chars_in(whole)) }
  } by {
    combination_is_kept(zone, covered, positions, search, whole)
  }
}

pub proof fn only_covered_fields_count(zone: Zone, whole: [Char], other: [Char]) {
  require whole.size == zone.chars.size, other.size == whole.size
  require every at in 0..whole.size {
    if covers(zone.layout, slots.field_at(zone, at)) { other[at] == whole[at] }
  }

  claim passes(zone.layout, other) == passes(zone.layout, whole)

  positions = covered_positions(zone.layout)
  if zone.layout.has_composite_digit {
    prove every at in positions { other.get(at) == whole.get(at) }

    passes_by_position(zone.layout, positions, whole)
    passes_by_position(zone.layout, positions, other)
  }
}
