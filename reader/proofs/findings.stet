// Why searching each field, and then narrowing them all, finds just what the rules accept.

part of findings

// Whether the search has each of its field's candidates once, and nothing else.
spec fn is_searched(search: Search, today: Today, guesses: Guesses, is_wide: Bool) -> Bool {
  search.has_no_repeats() and every chars: List<Char> {
    search.passing.has(chars) == rules.is_candidate(chars, search.slot, today, guesses, is_wide)
  }
}

spec fn are_searched(scan: Scan, searches: [Search], is_wide: Bool) -> Bool {
  searches.size == scan.slots.size and every index, search in searches {
    search.slot == scan.slots[index] and is_searched(search, scan.today, scan.guesses, is_wide)
  }
}

// Whether the search has each candidate that passes all its checks once, and nothing else.
spec fn is_confirmed(scan: Scan, search: Search) -> Bool {
  search.has_no_repeats()
    and (every chars: List<Char> {
      search.passing.has(chars) == scan.accepts(search.slot, chars)
    })
    and (if search.passing.is_empty() {
      every chars: List<Char> { not scan.is_own_candidate(search.slot, chars) }
    } else {
      true
    })
}

proof fn searches_are_complete(scan: Scan, searches: [Search], is_wide: Bool) {
  require scan.has_all_fields(), are_searched(scan, searches, is_wide)
  claim composite.is_complete(scan.zone, searches)

  prove every search in searches {
    if search.slot.field == :composite_digit {
      every chars in search.passing { chars is ['0'..='9'] }
    }
  } by {
    unfold search.slot.is_in(scan.zone)
    prove every chars in search.passing { formats.passes(:digit, chars, scan.today) } by {
      unfold rules.is_candidate(chars, search.slot, scan.today, scan.guesses, is_wide)
    }
  }

  prove every index, slot in scan.slots { searches[index].slot.field == slot.field }

  unfold composite.is_complete(scan.zone, searches)
}

spec fn agree(scan: Scan, searches: [Search], is_wide: Bool) -> Bool {
  every whole: List<Char> {
    composite.is_combination(scan.zone, searches, whole) == scan.is_combination(whole, is_wide)
  }
}

proof fn combinations_agree(scan: Scan, searches: [Search], is_wide: Bool) {
  require are_searched(scan, searches, is_wide)
  claim agree(scan, searches, is_wide)

  prove every whole: List<Char> {
    composite.is_combination(scan.zone, searches, whole) == scan.is_combination(whole, is_wide)
  } by {
    unfold composite.is_combination(scan.zone, searches, whole)
    unfold scan.is_combination(whole, is_wide)
    prove every index, slot in scan.slots {
      searches[index].passing.has(slot.chars_in(whole))
        == rules.is_candidate(slot.chars_in(whole), slot, scan.today, scan.guesses, is_wide)
    }
  }
}

// A visa has no composite digit to fail, so only a covered field is ever searched more widely.
proof fn uncovered_is_not_widened(scan: Scan, slot: Slot) {
  require slot.is_in(scan.zone), scan.needs_wide_search()
  require not composite.covers(scan.zone.layout, slot.field)
  claim slot.format != :free_text

  unfold slot.is_in(scan.zone)
  unfold scan.is_combination(scan.zone.chars, false)
  unfold composite.passes(scan.zone.layout, scan.zone.chars)
  prove not scan.is_combination(scan.zone.chars, false)
}

proof fn narrowed_is_confirmed(
  scan: Scan,
  searches: [Search],
  index: Int,
  kept: Search,
  is_wide: Bool,
) {
  require scan.has_all_fields(),
    are_searched(scan, searches, is_wide),
    agree(scan, searches, is_wide)
  require is_wide == scan.needs_wide_search(), 0 <= index < searches.size
  require any whole: List<Char> { scan.is_combination(whole, is_wide) }
  require composite.is_narrowed(kept, searches[index], scan.zone, searches)
  claim kept.slot == searches[index].slot and is_confirmed(scan, kept)

  slot = searches[index].slot
  unfold composite.is_narrowed(kept, searches[index], scan.zone, searches)
  prove every chars: List<Char> { kept.passing.has(chars) == scan.accepts(slot, chars) } by {
    unfold scan.accepts(slot, chars)
    if is_wide and not composite.covers(scan.zone.layout, slot.field) {
      uncovered_is_not_widened(scan, slot)
      unfold rules.is_candidate(chars, slot, scan.today, scan.guesses, true)
      unfold rules.is_candidate(chars, slot, scan.today, scan.guesses, false)
    }
  }

  if composite.covers(scan.zone.layout, slot.field) {
    prove every whole: List<Char> {
      if scan.is_combination(whole, is_wide) { kept.passing.has(slot.chars_in(whole)) }
    }
  } else {
    prove every chars: List<Char> {
      scan.accepts(slot, chars) == scan.is_own_candidate(slot, chars)
    } by {
      unfold scan.accepts(slot, chars)
    }
  }
}

proof fn nothing_is_accepted(scan: Scan) {
  require scan.needs_wide_search(), not any whole: List<Char> { scan.is_combination(whole, true) }
  claim every slot in scan.slots {
    if composite.covers(scan.zone.layout, slot.field) { scan.accepts_nothing(slot) }
  } by {
    prove every chars: List<Char> { not scan.accepts(slot, chars) } by {
      unfold scan.accepts(slot, chars)
    }
  }
}

// Whether the finding is the verdict on these candidates.
spec fn is_judged(finding: Finding, search: Search, layout: Layout, is_confirmed: Bool) -> Bool {
  (slot, passing) = (search.slot, search.passing)
  is_covered = composite.covers(layout, slot.field)
  is_checked = is_covered or slot.format.has_check_digit
  has_failed = is_covered and not is_confirmed
  finding.slot == slot and match finding.reading {
    :verified(chars) =>
      not has_failed and is_checked and passing == [chars] and chars == slot.scanned
    :repaired(chars) =>
      not has_failed and is_checked and passing == [chars] and chars != slot.scanned
    :unchecked(chars) => not is_checked and passing == [chars]
    :ambiguous(all) => not has_failed and all == passing and all.size >= 2
    :unconfirmed(all) => has_failed and all == passing and not all.is_empty()
    :unreadable(_) => passing.is_empty()
  }
}

proof fn confirmed_is_right(scan: Scan, search: Search, finding: Finding) {
  require search.slot.is_in(scan.zone), is_confirmed(scan, search)
  require is_judged(finding, search, scan.zone.layout, true)
  claim finding.is_right(scan)

  unfold search.slot.is_in(scan.zone)
  unfold finding.is_right(scan)
}

proof fn unconfirmed_is_right(scan: Scan, search: Search, finding: Finding) {
  require search.slot.is_in(scan.zone), is_searched(search, scan.today, scan.guesses, false)
  require if composite.covers(scan.zone.layout, search.slot.field) {
    scan.accepts_nothing(search.slot)
  }

  require is_judged(finding, search, scan.zone.layout, false)
  claim finding.is_right(scan)

  if not composite.covers(scan.zone.layout, search.slot.field) {
    prove every chars: List<Char> {
      search.passing.has(chars) == scan.accepts(search.slot, chars)
    } by {
      unfold scan.accepts(search.slot, chars)
    }
  }

  unfold search.slot.is_in(scan.zone)
  unfold finding.is_right(scan)
}
