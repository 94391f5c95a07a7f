// Decides what each field of a zone says, and how sure that is.

import ./candidates { Guesses }
import ./check_digit
import ./composite { Search }
import ./dates { Today }
import ./formats
import ./layout { Layout, Zone }
import ./names
import ./readings { Reading }
import ./slots { Field, Slot }

pub data Finding { slot: Slot, reading: Reading<List<Char>> }
  where if reading.settled() is some(chars) { chars.size == slot.scanned.size } else { true }

// One character, and what it's read as instead. Lines and columns count from 1, and leave out
// spaces and blank lines.
pub data Swap { field: Field, line: Size, column: Size, scanned: Char, replacement: Char }

// Whether a field's candidates have passed check digits.
type Check = no_digit | passed | composite_failed

pub fn of(zone: Zone, today: Today, guesses: Guesses) -> List<Finding> {
  claim every finding in result {
    if finding.reading.settled() is some(chars) {
      is_candidate(chars, finding.slot, today, guesses)
    }
  }

  claim every finding in result {
    if finding.reading is :verified(chars) { chars == finding.slot.scanned }
  }

  // A name, a code or a sex is never verified.
  claim every finding in result {
    if finding.reading is :verified(_) | :repaired(_) {
      finding.slot.format.has_check_digit or composite.covers(zone.layout, finding.slot.field)
    }
  }

  searches = slots.of(zone).map(slot => search_alone(slot, today, guesses))
  confirmed = confirm(zone, searches, today, guesses)
  (confirmed else searches).map(search => {
    slot = search.slot
    check: Check = if composite.covers(zone.layout, slot.field) {
      if confirmed is none { :composite_failed } else { :passed }
    } else {
      if slot.format.has_check_digit { :passed } else { :no_digit }
    }

    Finding { slot, reading: judge(slot.scanned, search.passing, check) }
  })
}

// Lists the characters in which the reading differs from the scan.
pub fn Finding.repairs(self, layout: Layout) -> List<Swap> {
  claim if @reading.settled() is some(chars) {
    result.size == range_list(0, chars.size).count(index => chars[index] != @slot.scanned[index])
      and every index in 0..chars.size {
        if chars[index] != @slot.scanned[index] {
          result.has(swap_at(layout, @slot, index, chars[index]))
        }
      }
  } else {
    result.is_empty()
  }

  chars = @reading.settled() else return []
  var repairs = List<Swap>()
  for index, char in chars {
    if char != @slot.scanned[index] { repairs.push(swap_at(layout, @slot, index, char)) }
  }

  repairs
}

// Lists the swaps that a checked field would pass just as well with. G and 6 count the same in
// every check digit, and so do K and the filler.
pub fn Finding.blind_spots(self, layout: Layout, today: Today) -> List<Swap> {
  :verified(chars) | :repaired(chars) = @reading else return []
  var spots = List<Swap>()
  for index, char in chars {
    for other in candidates.look_alikes(char) {
      if check_digit.value_of(other) % 10 != check_digit.value_of(char) % 10 { continue }
      var twin = copy chars
      twin[index] = other
      if formats.could_end_at(@slot.format, chars, index) { twin.truncate(index) }
      if formats.passes(@slot.format, twin, today) {
        spots.push(swap_at(layout, @slot, index, other))
      }
    }
  }

  spots
}

fn swap_at(layout: Layout, slot: Slot, index: Size, replacement: Char) -> Swap {
  require index < slot.positions.size

  at = slot.positions[index]
  Swap {
    field: slot.field,
    line: at / layout.width + 1,
    column: at % layout.width + 1,
    scanned: slot.scanned[index],
    replacement,
  }
}

// Searches by a field's own checks. A scan that passes them isn't second-guessed.
fn search_alone(slot: Slot, today: Today, guesses: Guesses) -> Search {
  claim is_sound(result, today, guesses)

  scanned = slot.scanned
  if formats.passes(slot.format, scanned, today) { return Search { slot, passing: [scanned] } }
  if is_end_in_doubt(slot, today, guesses) { return Search { slot, passing: [] } }
  search_look_alikes(slot, today, guesses)
}

// Whether a long number would pass if a guess made one of its Ks the filler that ends it. The slot
// may then have optional data in it, and a repair would only make that look like a number.
fn is_end_in_doubt(slot: Slot, today: Today, guesses: Guesses) -> Bool {
  if guesses == 0 { return false }
  for end in 0..slot.scanned.size {
    if not formats.could_end_at(slot.format, slot.scanned, end) { continue }
    shorter = candidates.allowed(slot.scanned[..end], formats.kinds(slot.format, end), guesses - 1)
    if shorter.any(chars => formats.passes(slot.format, chars, today)) { return true }
  }

  false
}

fn search_look_alikes(slot: Slot, today: Today, guesses: Guesses) -> Search {
  claim result.slot == slot and is_sound(result, today, guesses)

  // No candidate is missed, so one that seems to be alone really is.
  claim every chars: List<Char> {
    if slot.format != :name
        and is_allowed(chars, slot, guesses)
        and formats.passes(slot.format, chars, today) {
      result.passing.has(chars)
    }
  }

  scanned = slot.scanned
  allowed: List<List<Char>> = if slot.format == :name {
    [names.mended(scanned)]
  } else {
    candidates.allowed(scanned, formats.kinds(slot.format, scanned.size), guesses)
  }

  Search { slot, passing: allowed.filter(chars => formats.passes(slot.format, chars, today)) }
}

// Applies the composite check. It's the only check on a card's optional data, so that's guessed at
// only if the check can't pass otherwise.
fn confirm(zone: Zone, searches: [Search], today: Today, guesses: Guesses) -> List<Search>? {
  proved require every search in searches { is_sound(search, today, guesses) }
  claim if result is some(kept) {
    every search in kept { is_sound(search, today, guesses) }
  }

  if composite.narrow(zone, searches) is some(confirmed) { return confirmed }
  widened = searches.map(search => {
    if search.slot.format != :free_text { return search }
    search_look_alikes(search.slot, today, guesses)
  })

  composite.narrow(zone, widened)
}

fn judge(scanned: [Char], passing: [List<Char>], check: Check) -> Reading<List<Char>> {
  claim (result is :repaired(_))
    == (check == :passed and passing.size == 1 and passing[0] != scanned)
  claim (result is :verified(_))
    == (check == :passed and passing.size == 1 and passing[0] == scanned)
  claim if result.settled() is some(chars) { passing == [chars] }

  match passing {
    [] => :unreadable(Text.from_chars(scanned))
    _ if check == :composite_failed => :unconfirmed(passing)
    [only] if check == :no_digit => :unchecked(only)
    [only] => if only == scanned { :verified(only) } else { :repaired(only) }
    else => :ambiguous(passing)
  }
}

spec fn is_sound(search: Search, today: Today, guesses: Guesses) -> Bool {
  every chars in search.passing { is_candidate(chars, search.slot, today, guesses) }
}

// The characters pass the field's own checks, and are either the scan or allowed in its place.
spec fn is_candidate(chars: [Char], slot: Slot, today: Today, guesses: Guesses) -> Bool {
  opaque

  formats.passes(slot.format, chars, today)
    and (chars == slot.scanned or is_allowed(chars, slot, guesses))
}

spec fn is_allowed(chars: [Char], slot: Slot, guesses: Guesses) -> Bool {
  if slot.format == :name { return names.is_mended(chars, slot.scanned) }
  candidates.is_allowed(chars, slot.scanned, formats.kinds(slot.format, slot.scanned.size), guesses)
}
