// Why a number fits the forms that apply to it, and why only those forms matter.

part of passport_lines

proof fn checked_number_matches(document: Document, scan: Scan) {
  require scan.slots == slots.of(scan.zone),
    scan.has_all_fields(),
    scan.has_fit(document.number_form)
  require every slot in scan.slots { document.has_right_verdict(slot, scan) }
  require not scan.patterns.is_empty(), document.is_checked(:number)
  claim document.number_form == :in_form
  claim any pattern in scan.patterns { document.number_matches(pattern, scan.zone) }

  if scan.slots.first_where(each => each.field == :number) is some(slot) {
    chars = slot.chars_in(document.corrected(scan.zone))
    accepted_fits_a_form(scan, slot, chars)
  }
}

proof fn accepted_fits_a_form(scan: Scan, slot: Slot, chars: List<Char>) {
  require scan.slots.has(slot), scan.accepts(slot, chars), scan.is_in_form(slot)
  claim formats.passes(:number, chars, scan.today)
  claim candidates.has_only_look_alikes(chars, slot.scanned)
  claim any pattern in scan.patterns { forms.matches(chars, pattern) }

  if forms.is_allowed(chars, slot.scanned, scan.patterns, scan.guesses) {
    forms.allowed_matches(chars, slot.scanned, scan.patterns, scan.guesses)
  }
}

spec fn is_read_from(document: Document, scan: Scan) -> Bool {
  every slot in scan.slots {
    document.has_value_in(slot, scan) and document.has_right_verdict(slot, scan)
  }
}

proof fn forms_leave_the_issuer_alone(
  plain: Document,
  document: Document,
  without: Scan,
  given: Scan,
) {
  require without.slots == slots.of(given.zone), given.slots == without.slots
  require without.today == given.today, without.guesses == given.guesses
  require is_read_from(plain, without), is_read_from(document, given)
  claim plain.issuing_state.settled() == document.issuing_state.settled()

  if given.slots.first_where(each => each.field == :issuing_state) is some(slot) {
    issuer_is_the_same(plain, document, without, given, slot)
  }
}

proof fn code_leaves_the_forms_alone(one: Document, other: Document, first: Scan, second: Scan) {
  require first.slots == slots.of(first.zone), second.slots == slots.of(second.zone)
  require first.today == second.today, first.guesses == second.guesses
  require differ_only_in_second_character(first.zone, second.zone)
  require is_read_from(one, first), is_read_from(other, second)
  claim every form: Form {
    one.comes_under(form, first.zone) == other.comes_under(form, second.zone)
  }

  if first.slots.first_where(each => each.field == :issuing_state) is some(slot) {
    if second.slots.first_where(each => each.field == :issuing_state) is some(twin) {
      slots.issuer_is_at_the_start(first.zone, slot)
      slots.issuer_is_at_the_start(second.zone, twin)
      prove slot == twin
      issuer_is_the_same(one, other, first, second, slot)
    }
  }
}

// The issuer's candidates don't depend on the patterns, or on any other field.
proof fn issuer_is_the_same(one: Document, other: Document, first: Scan, second: Scan, slot: Slot) {
  require first.today == second.today, first.guesses == second.guesses
  require slot.field == :issuing_state
  require one.has_value_in(slot, first), one.has_right_verdict(slot, first)
  require other.has_value_in(slot, second), other.has_right_verdict(slot, second)
  claim one.issuing_state.settled() == other.issuing_state.settled()

  prove every chars: List<Char> { first.accepts(slot, chars) == second.accepts(slot, chars) }
}

proof fn patterns_go_by_the_plain_reading(
  scan: Str,
  today: Today,
  guesses: Guesses,
  listed: [Form],
) {
  claim if read_document_with_forms(scan, today, guesses, listed) returns document {
    zone = Zone.of(scan)
    plain = read_zone(zone, [], today, guesses)
    document == read_zone(zone, patterns_that_apply(plain, zone, listed), today, guesses)
  }
}

proof fn same_forms_give_the_same_patterns(
  document: Document,
  zone: Zone,
  one: [Form],
  other: [Form],
) {
  require every form in one { other.has(form) }
  require every form in other { one.has(form) }
  claim patterns_that_apply(document, zone, one) == patterns_that_apply(document, zone, other)

  same_members_sorted(
    patterns_that_apply(document, zone, one),
    patterns_that_apply(document, zone, other),
    (a, b) => a < b,
  )
}
