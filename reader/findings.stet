// Decides what each field of a zone says, and how sure that is.

import ./dates { Today }
import ./formats
import ./layout { Zone }
import ./readings { Reading }
import ./slots { Slot }

pub data Finding { slot: Slot, reading: Reading<List<Char>> }

pub fn of(zone: Zone, today: Today) -> List<Finding> {
  slots.of(zone).map(slot => Finding { slot, reading: judge(slot, slot.scanned(zone), today) })
}

fn judge(slot: Slot, scanned: [Char], today: Today) -> Reading<List<Char>> {
  if not formats.passes(slot.format, scanned, today) {
    return :unreadable(Text.from_chars(scanned))
  }

  if slot.format.has_check_digit { :verified(scanned) } else { :unchecked(scanned) }
}
