// Lists a document's repairs and blind spots, by where they are in its lines.

import ./candidates
import ./check_digit
import ./dates { Today }
import ./findings { Finding }
import ./formats
import ./forms
import ./layout { Layout }
import ./names
import ./slots { Field, Slot }

// One character, and what it's read as instead. Lines and columns count from 1, and leave out
// spaces and blank lines.
pub data Swap { field: Field, line: Size, column: Size, scanned: Char, replacement: Char }

// Lists the characters in which the readings differ from the scan.
pub fn repairs_of(found: [Finding], layout: Layout) -> List<Swap> {
  claim are_repairs_of(result, found, layout)

  in_reading_order(found.flat_map(finding => repairs_in(finding, layout)))
}

fn repairs_in(finding: Finding, layout: Layout) -> List<Swap> {
  spec slot = finding.slot

  claim if finding.reading.settled() is some(chars) {
    result.size == range_list(0, chars.size).count(index => chars[index] != slot.scanned[index])
      and every index in 0..chars.size {
        if chars[index] != slot.scanned[index] {
          result.has(swap_at(layout, slot, index, chars[index]))
        }
      }
  } else {
    result.is_empty()
  }

  claim every repair in result { repair.is_repair_of(finding, layout) }
  claim lists_changes(result, finding, layout)

  chars = finding.reading.settled() else return []
  var repairs = List<Swap>()
  for index, char in chars {
    if char != finding.slot.scanned[index] {
      repairs.push(swap_at(layout, finding.slot, index, char))
    }
  }

  repairs
}

// Lists the swaps that weren't made, but that no check can rule out. The patterns are those of the
// forms that apply to the number.
pub fn blind_spots_of(
  found: [Finding],
  layout: Layout,
  patterns: [Text],
  today: Today,
) -> List<Swap> {
  in_reading_order(found.flat_map(finding => {
    if finding.slot.field == :name {
      name_blind_spots(finding, layout)
    } else {
      check_digit_blind_spots(finding, layout, patterns, today)
    }
  }))
}

// Lists the Ks that could hide a name's given names.
fn name_blind_spots(finding: Finding, layout: Layout) -> List<Swap> {
  name = finding.reading.settled() else return []
  names.doubtful_ks(name).map(index => swap_at(layout, finding.slot, index, '<'))
}

// Lists the swaps that a checked field would pass just as well with. G and 6 count the same in
// every check digit, and so do K and the filler.
fn check_digit_blind_spots(
  finding: Finding,
  layout: Layout,
  patterns: [Text],
  today: Today,
) -> List<Swap> {
  :verified(chars) | :repaired(chars) = finding.reading else return []
  slot = finding.slot
  has_forms = slot.field == :number and not patterns.is_empty()
  var spots = List<Swap>()
  for index, char in chars {
    for other in candidates.look_alikes(char) {
      if check_digit.value_of(other) % 10 != check_digit.value_of(char) % 10 { continue }
      var twin = copy chars
      twin[index] = other
      if formats.could_end_at(slot.format, chars, index) { twin.truncate(index) }
      if has_forms and not forms.fits_any(patterns, twin) { continue }
      if formats.passes(slot.format, twin, today) {
        // A form may have repaired this character, and the swap is then from its repair.
        spots.push(Swap { ..swap_at(layout, slot, index, other), scanned: char })
      }
    }
  }

  spots
}

fn swap_at(layout: Layout, slot: Slot, index: Size, replacement: Char) -> Swap {
  require index < slot.positions.size
  claim result.position(layout) == slot.positions[index] and 1 <= result.column <= layout.width
  claim result.field == slot.field and result.scanned == slot.scanned[index]
  claim result.replacement == replacement

  at = slot.positions[index]
  Swap {
    field: slot.field,
    line: at / layout.width + 1,
    column: at % layout.width + 1,
    scanned: slot.scanned[index],
    replacement,
  }
}

fn in_reading_order(swaps: [Swap]) -> List<Swap> {
  claim every each: Swap { result.has(each) == swaps.has(each) }

  swaps.sorted_by(each => (each.line, each.column))
}

pub spec fn Swap.position(self, layout: Layout) -> Int { (@line - 1) * layout.width + @column - 1 }

// Whether the swap describes one of the characters in which the reading differs from the scan.
pub spec fn Swap.is_repair_of(self, finding: Finding, layout: Layout) -> Bool {
  @field == finding.slot.field
    and 1 <= @column <= layout.width
    and @replacement != @scanned
    and any index, at in finding.slot.positions {
      at == @position(layout)
        and @scanned == finding.slot.scanned[index]
        and @replacement == finding.chars()[index]
    }
}

pub spec fn are_repairs_of(repairs: [Swap], found: [Finding], layout: Layout) -> Bool {
  (every repair in repairs {
    any finding in found { repair.is_repair_of(finding, layout) }
  }) and every finding in found { lists_changes(repairs, finding, layout) }
}

spec fn lists_changes(repairs: [Swap], finding: Finding, layout: Layout) -> Bool {
  every index, at in finding.slot.positions {
    if finding.chars()[index] != finding.slot.scanned[index] {
      any repair in repairs { repair.position(layout) == at }
    }
  }
}
