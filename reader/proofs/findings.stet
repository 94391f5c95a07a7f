// Why searching each field, and then narrowing them all, finds just what the rules accept.

part of findings

// Whether the search has each of its field's candidates once, and nothing else.
spec fn is_searched(scan: Scan, search: Search, is_wide: Bool) -> Bool {
  search.has_no_repeats() and every chars: List<Char> {
    search.passing.has(chars) == scan.is_candidate(search.slot, chars, is_wide)
  }
}

spec fn is_searched_plainly(search: Search, today: Today, guesses: Guesses, is_wide: Bool) -> Bool {
  search.has_no_repeats() and every chars: List<Char> {
    search.passing.has(chars)
      == rules.is_plain_candidate(chars, search.slot, today, guesses, is_wide)
  }
}

spec fn is_searched_in_form(
  search: Search,
  patterns: [Text],
  today: Today,
  guesses: Guesses,
) -> Bool {
  search.has_no_repeats() and every chars: List<Char> {
    search.passing.has(chars)
      == rules.is_form_candidate(chars, search.slot, patterns, today, guesses)
  }
}

proof fn fit_is_right(scan: Scan, search: Search, fit: FormFit) {
  require scan.has_all_fields(), scan.slots.has(search.slot), search.slot.field == :number
  require scan.patterns.is_empty() or search.slot.format == :number
  require is_searched_in_form(search, scan.patterns, scan.today, scan.guesses)
  require (fit == :no_form) == scan.patterns.is_empty()
  require (fit == :in_form) == (not scan.patterns.is_empty() and not search.passing.is_empty())
  claim scan.has_fit(fit)

  if search.passing.first() is some(chars) { prove search.passing.has(chars) }
}

spec fn are_searched(scan: Scan, searches: [Search], is_wide: Bool) -> Bool {
  searches.size == scan.slots.size and every index, search in searches {
    search.slot == scan.slots[index] and is_searched(scan, search, is_wide)
  }
}

// Whether a card's optional data has been searched for every look-alike. Any other field is left
// alone.
spec fn is_widened(widened: Search, search: Search, today: Today, guesses: Guesses) -> Bool {
  widened.slot == search.slot
    and if search.slot.format == :free_text {
      is_searched_plainly(widened, today, guesses, true)
    } else {
      widened == search
    }
}

proof fn all_widened_are_searched(scan: Scan, searches: [Search], widened: [Search]) {
  require are_searched(scan, searches, false), widened.size == searches.size
  require every index, search in searches {
    is_widened(widened[index], search, scan.today, scan.guesses)
  }

  claim are_searched(scan, widened, true)
}

// Whether the search has each candidate that passes all its checks once, and nothing else.
spec fn is_confirmed(scan: Scan, search: Search) -> Bool {
  search.has_no_repeats()
    and (every chars: List<Char> {
      search.passing.has(chars) == scan.accepts(search.slot, chars)
    })
    and (if search.passing.is_empty() {
      every chars: List<Char> { not scan.is_own_candidate(search.slot, chars) }
    } else {
      true
    })
}

// Whether that's so of the field, unless it has to stay unconfirmed.
spec fn is_confirmed_if_allowed(scan: Scan, search: Search) -> Bool {
  is_confirmed(scan, search)
    or not scan.may_confirm(search.slot)
    or scan.is_out_of_form(search.slot)
}

spec fn are_confirmed(scan: Scan, kept: [Search]) -> Bool {
  kept.size == scan.slots.size and every index, search in kept {
    search.slot == scan.slots[index] and is_confirmed_if_allowed(scan, search)
  }
}

// Whether this is what the composite check makes of the scan. It's none if nothing passes.
spec fn is_confirmation(scan: Scan, confirmation: Confirmation?) -> Bool {
  if confirmation is some(confirmed) {
    are_confirmed(scan, confirmed.kept) and confirmed.needs_guess == not scan.passes_without_guess()
  } else {
    every slot in scan.slots {
      if composite.covers(scan.zone.layout, slot.field) { scan.accepts_nothing(slot) }
    }
  }
}

proof fn searches_can_be_narrowed(scan: Scan, searches: [Search], is_wide: Bool) {
  require scan.has_all_fields(), are_searched(scan, searches, is_wide)
  claim composite.is_complete(scan.zone, searches)
  claim agree(scan, searches, is_wide)

  prove every search in searches {
    if search.slot.field == :composite_digit {
      every chars in search.passing { chars is ['0'..='9'] }
    }
  } by {
    prove every chars in search.passing { formats.passes(:digit, chars, scan.today) }
  }
}

spec fn agree(scan: Scan, searches: [Search], is_wide: Bool) -> Bool {
  every whole: List<Char> {
    composite.is_combination(scan.zone, searches, whole) == scan.is_combination(whole, is_wide)
  }
}

spec fn is_all_kept(kept: [Search], searches: [Search]) -> Bool {
  kept.size == searches.size and every index, search in searches {
    every chars in search.passing { kept[index].passing.has(chars) }
  }
}

// Whether some combination passes the composite digit, and narrowing the searches has left these.
spec fn are_narrowed(scan: Scan, searches: [Search], kept: [Search], is_wide: Bool) -> Bool {
  are_searched(scan, searches, is_wide)
    and agree(scan, searches, is_wide)
    and (any whole: List<Char> { scan.is_combination(whole, is_wide) })
    and kept.size == searches.size
    and every index, search in searches {
      composite.is_narrowed(kept[index], search, scan.zone, searches)
    }
}

proof fn wide_search_is_needed_for_a_loss(scan: Scan, searches: [Search], kept: [Search]) {
  require are_narrowed(scan, searches, kept, false)
  claim scan.needs_wide_search() == not is_all_kept(kept, searches)

  prove every index, slot in scan.slots {
    every chars: List<Char> {
      searches[index].passing.has(chars) == scan.is_own_candidate(slot, chars)
        and kept[index].passing.has(chars)
          == if composite.covers(scan.zone.layout, slot.field) {
            scan.is_in_combination(slot, chars, false)
          } else {
            scan.is_own_candidate(slot, chars)
          }
    }
  }
}

proof fn all_narrowed_are_confirmed(scan: Scan, searches: [Search], kept: [Search], is_wide: Bool) {
  require scan.has_all_fields(), is_wide == scan.needs_wide_search()
  require are_narrowed(scan, searches, kept, is_wide)
  claim are_confirmed(scan, kept)

  prove every index, search in kept {
    search.slot == scan.slots[index] and is_confirmed_if_allowed(scan, search)
  } by {
    narrowed_is_confirmed(scan, searches, index, search, is_wide)
  }
}

proof fn narrowed_is_confirmed(
  scan: Scan,
  searches: [Search],
  index: Int,
  kept: Search,
  is_wide: Bool,
) {
  require scan.has_all_fields(),
    are_searched(scan, searches, is_wide),
    agree(scan, searches, is_wide)
  require is_wide == scan.needs_wide_search(), 0 <= index < searches.size
  require any whole: List<Char> { scan.is_combination(whole, is_wide) }
  require composite.is_narrowed(kept, searches[index], scan.zone, searches)
  claim kept.slot == searches[index].slot
  claim is_confirmed_if_allowed(scan, kept)

  slot = searches[index].slot
  unfold composite.is_narrowed(kept, searches[index], scan.zone, searches)

  if composite.covers(scan.zone.layout, slot.field) {
    prove every whole: List<Char> {
      if scan.is_combination(whole, is_wide) { kept.passing.has(slot.chars_in(whole)) }
    }
  } else if not scan.is_out_of_form(slot) {
    prove every chars: List<Char> {
      scan.accepts(slot, chars) == scan.is_own_candidate(slot, chars)
    }
  }
}

// Whether the finding is the verdict on these candidates.
spec fn is_judged(finding: Finding, search: Search, check: Check) -> Bool {
  (slot, passing) = (search.slot, search.passing)
  finding.slot == slot and match finding.reading {
    :verified(chars) => check == :passed and passing == [chars] and chars == slot.scanned
    :repaired(chars) => check == :passed and passing == [chars] and chars != slot.scanned
    :unchecked(chars) => check == :no_digit and passing == [chars]
    :ambiguous(all) => check != :unconfirmed and all == passing and all.size >= 2
    :unconfirmed(all) => check == :unconfirmed and all == passing and not all.is_empty()
    :unreadable(_) => passing.is_empty()
  }
}

proof fn check_is_right(scan: Scan, slot: Slot, fit: FormFit, confirmation: Confirmation?) {
  spec check = check_of(slot, scan.zone.layout, fit, confirmation)

  require scan.slots.has(slot), slot.is_in(scan.zone)
  require scan.has_fit(fit), is_confirmation(scan, confirmation)

  claim if check == :unconfirmed {
    scan.accepts_nothing(slot)
  } else {
    scan.may_confirm(slot)
      and not scan.is_out_of_form(slot)
      and (check == :passed) == scan.has_check_digit(slot.field)
  }

  // A visa has no composite digit, so it needs no guess to pass one.
  if not scan.zone.layout.has_composite_digit { prove scan.is_combination(scan.zone.chars, false) }
}

proof fn finding_is_right(scan: Scan, search: Search, check: Check, finding: Finding) {
  require is_judged(finding, search, check)
  require if check == :unconfirmed {
    is_searched(scan, search, false) and scan.accepts_nothing(search.slot)
  } else {
    is_confirmed(scan, search) and (check == :passed) == scan.has_check_digit(search.slot.field)
  }

  claim finding.is_right(scan)
}
