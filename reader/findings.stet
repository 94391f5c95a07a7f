// Decides what each field of a zone says, and how sure that is.

part proofs/findings

import ./candidates { Guesses }
import ./composite { Search }
import ./dates { Today }
import ./formats
import ./forms { FormFit }
import ./layout { Layout, Zone }
import ./names
import ./readings { Reading }
import ./rules { Scan }
import ./slots { Field, Slot }

pub data Finding { slot: Slot, reading: Reading<List<Char>> }
  where if reading.settled() is some(chars) { chars.size == slot.scanned.size } else { true }

// Whether check digits have confirmed a field's candidates.
type Check = no_digit | passed | unconfirmed

// The candidates that the composite check has kept, and whether it passes only with a guess at a
// card's optional data.
data Confirmation { kept: List<Search>, needs_guess: Bool }

// Searches each field by itself, applies the composite check, and judges the candidates that are
// left. The patterns are those of the forms that apply to the number.
pub fn of(
  zone: Zone,
  patterns: [Text],
  today: Today,
  guesses: Guesses,
) -> (List<Finding>, FormFit) {
  spec scan = Scan { zone, slots: slots.of(zone), patterns, today, guesses }

  proved require patterns.is_empty() or slots.format_of(zone, :number) == :number
  claim result.0.map(finding => finding.slot) == scan.slots
  claim scan.has_all_fields() and every finding in result.0 { finding.is_right(scan) }
  claim scan.has_fit(result.1)

  (searches, fit) = search_fields(zone, patterns, today, guesses)
  confirmation = confirm(zone, searches, proof_only(patterns), today, guesses)
  found = List.filled_by(searches.size, index => {
    check = check_of(searches[index].slot, zone.layout, fit, confirmation)
    proof check_is_right(scan, searches[index].slot, fit, confirmation)

    // A field that isn't confirmed keeps all its own candidates.
    search = if check == :passed and confirmation is some(confirmed) {
      confirmed.kept[index]
    } else {
      searches[index]
    }

    finding = finding_from(search, check)
    proof finding_is_right(scan, search, check, finding)
    finding
  })

  (found, fit)
}

// Finds the candidates that pass each field's own checks, and says whether the number has any that
// fit its forms.
fn search_fields(
  zone: Zone,
  patterns: [Text],
  today: Today,
  guesses: Guesses,
) -> (List<Search>, FormFit) {
  spec scan = Scan { zone, slots: slots.of(zone), patterns, today, guesses }

  proved require patterns.is_empty() or slots.format_of(zone, :number) == :number
  claim identical(result.0.map(search => search.slot), scan.slots)
  claim scan.has_all_fields() and are_searched(scan, result.0, false) and scan.has_fit(result.1)

  all = slots.of(zone)
  number = all.first_where(slot => slot.field == :number) else panic("every layout has a number")
  in_form = search_in_form(number, patterns, today, guesses)
  fit: FormFit = if patterns.is_empty() {
    :no_form
  } else if in_form.passing.is_empty() {
    :out_of_form
  } else {
    :in_form
  }

  proof fit_is_right(scan, in_form, fit)

  // The list of forms may be out of date, so a number that's out of form is searched without them.
  // Its candidates can then confirm the other fields, though it's never confirmed itself.
  searches = all.map(slot => {
    if slot.field == :number and fit == :in_form {
      in_form
    } else {
      search_alone(slot, today, guesses)
    }
  })

  (searches, fit)
}

// Decides how far a field's candidates are confirmed. The confirmation is none if no combination
// passes the composite digit.
fn check_of(slot: Slot, layout: Layout, fit: FormFit, confirmation: Confirmation?) -> Check {
  if slot.field == :number and fit == :out_of_form { return :unconfirmed }
  if not composite.covers(layout, slot.field) {
    return if slot.format.has_check_digit { :passed } else { :no_digit }
  }

  confirmed = confirmation else return :unconfirmed

  // A guess at the optional data can make almost any number or date pass, so it confirms none.
  is_number_or_date = slot.field is :number | :birth_date | :expiry_date
  if confirmed.needs_guess and is_number_or_date { :unconfirmed } else { :passed }
}

fn finding_from(search: Search, check: Check) -> Finding {
  claim result.slot == search.slot
  claim is_judged(result, search, check)

  Finding { slot: search.slot, reading: judge(search.slot.scanned, search.passing, check) }
}

// Whether the reading says what's so of the field's candidates.
pub spec fn Finding.is_right(self, scan: Scan) -> Bool {
  opaque

  is_checked = scan.has_check_digit(@slot.field)
  match @reading {
    :verified(chars) => is_checked and chars == @slot.scanned and scan.accepts_only(@slot, chars)
    :repaired(chars) => is_checked and chars != @slot.scanned and scan.accepts_only(@slot, chars)
    :unchecked(chars) => not is_checked and scan.accepts_only(@slot, chars)
    :ambiguous(all) => all.size >= 2
      and all[0] != all[1]
      and every chars: List<Char> { all.has(chars) == scan.accepts(@slot, chars) }
    :unconfirmed(all) => scan.accepts_nothing(@slot)
      and not all.is_empty()
      and every chars: List<Char> { all.has(chars) == scan.is_own_candidate(@slot, chars) }
    :unreadable(_) => scan.accepts_nothing(@slot)
      and every chars: List<Char> { not scan.is_own_candidate(@slot, chars) }
  }
}

// The field's characters after any repairs.
pub spec fn Finding.chars(self) -> [Char] {
  claim result.size == @slot.scanned.size

  if @reading.settled() is some(chars) { chars } else { @slot.scanned }
}

// Searches by a field's own checks. A scan that passes them isn't second-guessed.
fn search_alone(slot: Slot, today: Today, guesses: Guesses) -> Search {
  claim result.slot == slot and is_searched_plainly(result, today, guesses, false)

  scanned = slot.scanned
  if formats.passes(slot.format, scanned, today) { return Search { slot, passing: [scanned] } }
  if is_end_in_doubt(slot, today, guesses) { return Search { slot, passing: [] } }
  search_look_alikes(slot, today, guesses)
}

// Searches a number by its issuer's forms. A scan that passes its digit is second-guessed only if
// it fits none of them.
fn search_in_form(slot: Slot, patterns: [Text], today: Today, guesses: Guesses) -> Search {
  proved require patterns.is_empty() or slot.format == :number
  claim result.slot == slot and is_searched_in_form(result, patterns, today, guesses)

  scanned = slot.scanned
  if forms.fits_any(patterns, scanned) and formats.passes(:number, scanned, today) {
    return Search { slot, passing: [scanned] }
  }

  allowed = forms.allowed(patterns, scanned, guesses)
  Search { slot, passing: allowed.filter(chars => formats.passes(:number, chars, today)) }
}

// Whether a long number could pass if one of its Ks were the filler that ends it. The slot may then
// have optional data in it, and a repair would only make that look like a number. That filler isn't
// part of the number, so it takes none of the number's guesses.
fn is_end_in_doubt(slot: Slot, today: Today, guesses: Guesses) -> Bool {
  claim result == rules.could_end_early(slot, today, guesses)

  for end in 0..slot.scanned.size {
    if not formats.could_end_at(slot.format, slot.scanned, end) { continue }
    shorter = candidates.allowed(slot.scanned[..end], formats.kinds(slot.format, end), guesses)
    if shorter.any(chars => formats.passes(slot.format, chars, today)) { return true }
  }

  false
}

fn search_look_alikes(slot: Slot, today: Today, guesses: Guesses) -> Search {
  claim result.slot == slot and result.has_no_repeats()

  // No candidate is missed, so one that seems to be alone really is.
  claim every chars: List<Char> {
    result.passing.has(chars)
      == (rules.is_allowed(chars, slot, guesses) and formats.passes(slot.format, chars, today))
  }

  scanned = slot.scanned
  allowed: List<List<Char>> = if slot.format == :name {
    [names.mended(scanned)]
  } else {
    candidates.allowed(scanned, formats.kinds(slot.format, scanned.size), guesses)
  }

  Search { slot, passing: allowed.filter(chars => formats.passes(slot.format, chars, today)) }
}

// Applies the composite check. It's the only check on a card's optional data, so that's taken as
// it was scanned only if the check then rules nothing out. Otherwise the optional data may be
// what's misread, and mustn't decide among another field's candidates.
fn confirm(
  zone: Zone,
  searches: [Search],
  patterns: ProofOnly<[Text]>,
  today: Today,
  guesses: Guesses,
) -> Confirmation? {
  spec scan = Scan { zone, slots: searches.map(search => search.slot), patterns, today, guesses }

  proved require scan.has_all_fields() and are_searched(scan, searches, false)
  claim is_confirmation(scan, result)

  proof searches_can_be_narrowed(scan, searches, false)
  as_scanned = composite.narrow(zone, searches)
  proof if as_scanned is some(kept) { wide_search_is_needed_for_a_loss(scan, searches, kept) }
  if as_scanned is some(kept) and keeps_every_candidate(kept, searches) {
    return Confirmation { kept, needs_guess: false }
  }

  // As it was scanned, the optional data passes with no combination, or rules a candidate out.
  prove scan.needs_wide_search()
  widened = searches.map(search => widen(search, today, guesses))
  proof all_widened_are_searched(scan, searches, widened)
  proof searches_can_be_narrowed(scan, widened, true)
  kept = try composite.narrow(zone, widened)
  proof all_narrowed_are_confirmed(scan, widened, kept, true)
  Confirmation { kept, needs_guess: as_scanned is none }
}

fn keeps_every_candidate(kept: [Search], searches: [Search]) -> Bool {
  require kept.size == searches.size
  claim result == is_all_kept(kept, searches)

  for index, search in searches {
    if not search.passing.all(chars => kept[index].passing.has(chars)) { return false }
  }

  true
}

fn widen(search: Search, today: Today, guesses: Guesses) -> Search {
  claim is_widened(result, search, today, guesses)

  if search.slot.format != :free_text { return search }
  search_look_alikes(search.slot, today, guesses)
}

fn judge(scanned: [Char], passing: [List<Char>], check: Check) -> Reading<List<Char>> {
  claim (result is :repaired(_))
    == (check == :passed and passing.size == 1 and passing[0] != scanned)
  claim (result is :verified(_))
    == (check == :passed and passing.size == 1 and passing[0] == scanned)
  claim if result.settled() is some(chars) { passing == [chars] }

  match passing {
    [] => :unreadable(Text.from_chars(scanned))
    _ if check == :unconfirmed => :unconfirmed(passing)
    [only] if check == :no_digit => :unchecked(only)
    [only] => if only == scanned { :verified(only) } else { :repaired(only) }
    else => :ambiguous(passing)
  }
}
