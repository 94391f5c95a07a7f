// Decides what each field of a zone says, and how sure that is.

import ./candidates { Guesses }
import ./dates { Today }
import ./formats
import ./layout { Zone }
import ./names
import ./readings { Reading }
import ./slots { Field, Slot }

pub data Finding { slot: Slot, reading: Reading<List<Char>> }

// One character, and what it's read as instead. Lines and columns count from 1, and leave out
// spaces and blank lines.
pub data Swap { field: Field, line: Size, column: Size, scanned: Char, replacement: Char }

pub fn of(zone: Zone, today: Today, guesses: Guesses) -> List<Finding> {
  slots.of(zone).map(slot => {
    scanned = slot.scanned(zone)
    passing = search(slot, scanned, today, guesses)
    Finding { slot, reading: judge(scanned, passing, slot.format.has_check_digit) }
  })
}

// Lists the characters in which the reading differs from the scan.
pub fn Finding.repairs(self, zone: Zone) -> List<Swap> {
  chars = @reading.settled() else return []
  var repairs = List<Swap>()
  for index, at in @slot.positions {
    if chars[index] != zone.chars[at] { repairs.push(swap_at(zone, @slot.field, at, chars[index])) }
  }

  repairs
}

fn swap_at(zone: Zone, field: Field, at: Size, replacement: Char) -> Swap {
  width = zone.layout.width
  Swap { field, line: at / width + 1, column: at % width + 1, scanned: zone.chars[at], replacement }
}

// Returns the candidates that pass a field's own checks. A scan that passes isn't second-guessed.
fn search(slot: Slot, scanned: [Char], today: Today, guesses: Guesses) -> List<List<Char>> {
  if formats.passes(slot.format, scanned, today) { return [scanned] }
  allowed: List<List<Char>> = if slot.format == :name {
    [names.mended(scanned)]
  } else {
    candidates.allowed(scanned, formats.kinds(slot.format, scanned.size), guesses)
  }

  allowed.filter(chars => formats.passes(slot.format, chars, today))
}

fn judge(scanned: [Char], passing: [List<Char>], is_checked: Bool) -> Reading<List<Char>> {
  match passing {
    [] => :unreadable(Text.from_chars(scanned))
    [only] if not is_checked => :unchecked(only)
    [only] => if only == scanned { :verified(only) } else { :repaired(only) }
    else => :ambiguous(passing)
  }
}
