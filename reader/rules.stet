// Says which candidates a field has, and which of them pass all its checks. Only claims use this,
// so it describes every combination, and not a way to search for them.

import ./candidates { Guesses }
import ./composite
import ./dates { Today }
import ./formats
import ./forms { FormFit }
import ./layout { Zone }
import ./names
import ./slots { Field, Slot }

// A zone that's being read, its fields, the patterns of the forms that apply to its number, and the
// caller's other arguments.
pub spec data Scan {
  zone: Zone,
  slots: List<Slot>,
  patterns: List<Text>,
  today: Today,
  guesses: Guesses,
}

pub spec fn Scan.has_all_fields(self) -> Bool {
  (every slot in @slots { slot.is_in(@zone) })
    and @slots.all_distinct(slot => slot.field)
    and every field: Field {
      @slots.any(slot => slot.field == field) == slots.has_field(@zone.layout, field)
    }
}

// Whether the characters are a candidate for the field, and pass every check that covers it.
pub spec fn Scan.accepts(self, slot: Slot, chars: [Char]) -> Bool {
  opaque

  if @is_out_of_form(slot) { return false }
  if not composite.covers(@zone.layout, slot.field) { return @is_own_candidate(slot, chars) }

  @may_confirm(slot) and @is_in_combination(slot, chars, @needs_wide_search())
}

// Only optional data as it was scanned can confirm a number or a date.
pub spec fn Scan.may_confirm(self, slot: Slot) -> Bool {
  slot.field is not :number | :birth_date | :expiry_date or @passes_without_guess()
}

// Whether the composite digit can pass with no guess at a card's optional data.
pub spec fn Scan.passes_without_guess(self) -> Bool {
  any whole: List<Char> { @is_combination(whole, false) }
}

pub spec fn Scan.accepts_only(self, slot: Slot, chars: [Char]) -> Bool {
  @accepts(slot, chars) and every other: List<Char> {
    if @accepts(slot, other) { other == chars }
  }
}

pub spec fn Scan.accepts_several(self, slot: Slot) -> Bool {
  any one: List<Char> {
    any other: List<Char> {
      one != other and @accepts(slot, one) and @accepts(slot, other)
    }
  }
}

pub spec fn Scan.has_own_candidate(self, slot: Slot) -> Bool {
  any chars: List<Char> { @is_own_candidate(slot, chars) }
}

pub spec fn Scan.accepts_nothing(self, slot: Slot) -> Bool {
  every chars: List<Char> { not @accepts(slot, chars) }
}

// Whether the characters are a candidate, going by the field's own checks alone.
pub spec fn Scan.is_own_candidate(self, slot: Slot, chars: [Char]) -> Bool {
  @is_candidate(slot, chars, false)
}

// A number's forms decide its candidates, unless they leave it none.
pub spec fn Scan.is_candidate(self, slot: Slot, chars: [Char], is_wide: Bool) -> Bool {
  if @is_in_form(slot) {
    is_form_candidate(chars, slot, @patterns, @today, @guesses)
  } else {
    is_plain_candidate(chars, slot, @today, @guesses, is_wide)
  }
}

pub spec fn Scan.is_in_form(self, slot: Slot) -> Bool {
  opaque

  claim if result {
    slot.field == :number and slot.format == :number and not @patterns.is_empty()
  }

  slot.field == :number
    and slot.format == :number
    and not @patterns.is_empty()
    and any chars: List<Char> { is_form_candidate(chars, slot, @patterns, @today, @guesses) }
}

pub spec fn Scan.is_out_of_form(self, slot: Slot) -> Bool {
  slot.field == :number and not @patterns.is_empty() and not @is_in_form(slot)
}

pub spec fn Scan.has_fit(self, fit: FormFit) -> Bool {
  (fit == :no_form) == @patterns.is_empty() and every slot in @slots {
    if slot.field == :number { (fit == :in_form) == @is_in_form(slot) }
  }
}

// Whether a whole zone passes the composite digit, and has a candidate in each field that it
// covers.
pub spec fn Scan.is_combination(self, whole: [Char], is_wide: Bool) -> Bool {
  opaque

  composite.passes(@zone.layout, whole) and every slot in @slots {
    if composite.covers(@zone.layout, slot.field) {
      @is_candidate(slot, slot.chars_in(whole), is_wide)
    }
  }
}

// A card's optional data is guessed at if, as it was scanned, it fails the composite digit with any
// candidate of another field.
pub spec fn Scan.needs_wide_search(self) -> Bool {
  opaque

  not @passes_without_guess() or any slot in @slots {
    composite.covers(@zone.layout, slot.field) and any chars: List<Char> {
      @is_own_candidate(slot, chars) and not @is_in_combination(slot, chars, false)
    }
  }
}

pub spec fn Scan.is_in_combination(self, slot: Slot, chars: [Char], is_wide: Bool) -> Bool {
  any whole: List<Char> {
    @is_combination(whole, is_wide) and slot.chars_in(whole) == chars
  }
}

pub spec fn Scan.has_check_digit(self, field: Field) -> Bool {
  field is :number | :birth_date | :expiry_date
    or (field is :optional_data | :composite_digit and @zone.layout is :td1 | :td2 | :td3)
}

// Whether the characters pass the field's own checks, and are allowed in place of the scan. A scan
// that passes is its field's only candidate, except for optional data in a wide search.
pub spec fn is_plain_candidate(
  chars: [Char],
  slot: Slot,
  today: Today,
  guesses: Guesses,
  is_wide: Bool,
) -> Bool {
  opaque

  if not formats.passes(slot.format, chars, today) { return false }
  if is_wide and slot.format == :free_text { return is_allowed(chars, slot, guesses) }
  if formats.passes(slot.format, slot.scanned, today) { return chars == slot.scanned }
  is_allowed(chars, slot, guesses) and not could_end_early(slot, today, guesses)
}

// Whether the characters pass a number's own digit, and one of the patterns allows them in place of
// the scan. A scan that passes and matches a pattern is the only candidate.
pub spec fn is_form_candidate(
  chars: [Char],
  slot: Slot,
  patterns: [Text],
  today: Today,
  guesses: Guesses,
) -> Bool {
  opaque

  if not formats.passes(:number, chars, today) { return false }
  if formats.passes(:number, slot.scanned, today)
      and any pattern in patterns { forms.matches(slot.scanned, pattern) } {
    return chars == slot.scanned
  }

  forms.is_allowed(chars, slot.scanned, patterns, guesses)
}

pub spec fn is_allowed(chars: [Char], slot: Slot, guesses: Guesses) -> Bool {
  if slot.format == :name { return chars == names.mended(slot.scanned) }
  candidates.is_allowed(chars, slot.scanned, formats.kinds(slot.format, slot.scanned.size), guesses)
}

// Whether a shorter number could pass, if a long one ended at a K.
pub spec fn could_end_early(slot: Slot, today: Today, guesses: Guesses) -> Bool {
  opaque

  slot.format == :long_number and any end in 11..slot.scanned.size {
    slot.scanned[end] == 'K' and passes_up_to(end, slot, today, guesses)
  }
}

pub spec fn passes_up_to(end: Int, slot: Slot, today: Today, guesses: Int) -> Bool {
  0 <= end <= slot.scanned.size and any chars: List<Char> {
    candidates.is_allowed(chars, slot.scanned[..end], formats.kinds(slot.format, end), guesses)
      and formats.passes(slot.format, chars, today)
  }
}
