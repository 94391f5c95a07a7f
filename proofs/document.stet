// Why what's proved of the findings is true of the document that's made from them.

part of passport_lines

// Whether the document has this finding's verdict and value.
spec fn Document.shows(self, finding: Finding, today: Today) -> Bool {
  field = finding.slot.field
  @has_value(field, finding.chars(), today) and match field {
    :composite_digit => true
    :name => (@name is :unchecked(_)) == (finding.reading.settled() is not none)
    else => @verdict(field) == verdict_of(finding.reading)
  }
}

spec fn are_right(found: [Finding], scan: Scan) -> Bool {
  found.all_distinct(finding => finding.slot.field)
    and every finding in found { finding.slot.is_in(scan.zone) and finding.is_right(scan) }
}

// Whether there's a right finding for each of the scan's fields, in order.
spec fn are_findings_of(found: [Finding], scan: Scan) -> Bool {
  are_right(found, scan)
    and scan.has_all_fields()
    and found.map(finding => finding.slot) == scan.slots
}

// Whether these are the scan's findings, and the document has just their verdicts, values and
// repairs.
spec fn Document.is_made_from(self, found: [Finding], scan: Scan) -> Bool {
  are_findings_of(found, scan)
    and (every finding in found { @shows(finding, scan.today) })
    and are_repairs_of(@repairs, found, scan.zone.layout)
}

proof fn document_is_right(document: Document, found: [Finding], scan: Scan) {
  require document.is_made_from(found, scan), document.name_line == scan.zone.name_line
  claim document.only_swaps_look_alikes(scan.zone)
  claim every index, slot in scan.slots {
    document.has_value_in(slot, scan)
      and document.has_right_verdict(slot, scan)
      and document.has_unrivaled_repair(slot, scan)
      and document.passes_own_digit(slot, scan.zone)
      and (slot.field != :name or document.has_right_name(slot, scan.zone))
  } by {
    field_is_right(document, found, scan, found[index])
    repair_is_unrivaled(document, scan, slot)
    own_digit_passes(document, scan, slot)
    if slot.field == :name { name_is_right(document, found, scan, found[index]) }
  }

  claim if document.has_all_checked() {
    composite.passes(scan.zone.layout, document.corrected(scan.zone))
  }

  claim if scan.zone.layout is :td1 | :td2 and document.has_number_or_date_checked() {
    any whole: List<Char> { document.is_confirmed_by(whole, scan) }
  }

  repairs_are_look_alikes(document, found, scan)
  if document.has_all_checked() { composite_digit_passes(document, found, scan) }
  if scan.zone.layout is :td1 | :td2 and document.has_number_or_date_checked() {
    card_is_confirmed(document, found, scan)
  }
}

proof fn accepted_has_only_look_alikes(scan: Scan, slot: Slot, chars: List<Char>) {
  require scan.slots.has(slot), scan.accepts(slot, chars)
  claim formats.passes(slot.format, chars, scan.today)
  claim candidates.has_only_look_alikes(chars, slot.scanned)
  claim if slot.format == :name { names.is_mended(chars, slot.scanned) }
}

proof fn finding_has_only_look_alikes(scan: Scan, finding: Finding) {
  require scan.slots.has(finding.slot), finding.is_right(scan)
  claim candidates.has_only_look_alikes(finding.chars(), finding.slot.scanned)
  claim if finding.slot.format == :name { names.is_mended(finding.chars(), finding.slot.scanned) }
}

// No two fields share a position, so a repair there is this field's.
proof fn repair_is_its_fields(
  found: [Finding],
  scan: Scan,
  finding: Finding,
  index: Int,
  other: Finding,
  repair: Swap,
) {
  require are_right(found, scan), found.has(finding), found.has(other)
  require 0 <= index < finding.slot.positions.size
  require repair.is_repair_of(other, scan.zone.layout)
  require repair.position(scan.zone.layout) == finding.slot.positions[index]
  claim repair.replacement == finding.chars()[index]
}

proof fn corrected_has_the_finding(
  document: Document,
  found: [Finding],
  scan: Scan,
  finding: Finding,
) {
  require document.is_made_from(found, scan), found.has(finding)
  claim finding.slot.chars_in(document.corrected(scan.zone)) == finding.chars()

  layout = scan.zone.layout
  prove every index, at in finding.slot.positions {
    document.corrected(scan.zone)[at] == finding.chars()[index]
  } by {
    if document.repairs.first_where(each => each.position(layout) == at) is some(repair) {
      if found.first_where(each => repair.is_repair_of(each, layout)) is some(other) {
        repair_is_its_fields(found, scan, finding, index, other, repair)
      }
    }
  }
}

proof fn repairs_are_look_alikes(document: Document, found: [Finding], scan: Scan) {
  require document.is_made_from(found, scan)
  claim document.only_swaps_look_alikes(scan.zone)

  (zone, layout) = (scan.zone, scan.zone.layout)
  prove every repair in document.repairs {
    is_look_alike_swap(repair, zone)
      and document.corrected(zone).get(repair.position(layout)) == repair.replacement
  } by {
    if found.first_where(each => repair.is_repair_of(each, layout)) is some(finding) {
      finding_has_only_look_alikes(scan, finding)
      corrected_has_the_finding(document, found, scan, finding)
      unfold finding.slot.is_in(zone)
    }
  }
}

proof fn field_is_right(document: Document, found: [Finding], scan: Scan, finding: Finding) {
  require document.is_made_from(found, scan), found.has(finding)
  claim document.has_value_in(finding.slot, scan)
  claim document.has_right_verdict(finding.slot, scan)

  slot = finding.slot
  corrected_has_the_finding(document, found, scan, finding)
  unfold finding.is_right(scan)
  if finding.reading is :ambiguous(all) {
    prove scan.accepts(slot, all[0]) and scan.accepts(slot, all[1])
  }

  if finding.reading is :unconfirmed(all) { prove scan.is_own_candidate(slot, all[0]) }
}

proof fn repair_is_unrivaled(document: Document, scan: Scan, slot: Slot) {
  require scan.slots.has(slot), document.has_right_verdict(slot, scan)
  claim document.has_unrivaled_repair(slot, scan)

  chars = slot.chars_in(document.corrected(scan.zone))
  if document.verdict(slot.field) == :repaired and composite.covers(scan.zone.layout, slot.field) {
    prove every whole: List<Char> {
      if scan.is_combination(whole, true) { scan.accepts(slot, slot.chars_in(whole)) }
    } by {
      rival_is_accepted(scan, slot, chars, whole)
    }
  }
}

// If a field can be changed at all, guessing at the optional data gives it no new candidate.
proof fn rival_is_accepted(scan: Scan, slot: Slot, chars: List<Char>, whole: List<Char>) {
  require scan.slots.has(slot), composite.covers(scan.zone.layout, slot.field)
  require scan.accepts(slot, chars), chars != slot.scanned, scan.is_combination(whole, true)
  claim scan.accepts(slot, slot.chars_in(whole))

  unfold scan.accepts(slot, chars)
}

proof fn own_digit_passes(document: Document, scan: Scan, slot: Slot) {
  require scan.slots.has(slot), slot.is_in(scan.zone), document.has_right_verdict(slot, scan)
  claim document.passes_own_digit(slot, scan.zone)
}

proof fn name_is_right(document: Document, found: [Finding], scan: Scan, finding: Finding) {
  require document.is_made_from(found, scan), found.has(finding), finding.slot.field == :name
  require document.name_line == scan.zone.name_line
  claim document.has_right_name(finding.slot, scan.zone)

  corrected_has_the_finding(document, found, scan, finding)
  finding_has_only_look_alikes(scan, finding)
  unfold finding.slot.is_in(scan.zone)
  unfold document.has_value(:name, finding.chars(), scan.today)
  unfold document.has_right_name(finding.slot, scan.zone)
}

// The code goes by the list of repairs, and rule 13's claim by the characters.
proof fn issuer_is_changed_by_its_repairs(document: Document, zone: Zone) {
  require document.only_swaps_look_alikes(zone)
  claim (document.corrected(zone)[2..5] != zone.chars[2..5])
    == any repair in document.repairs { repair.field == :issuing_state }
}

// A digit's look-alikes are all letters, so the composite digit has at most one candidate.
proof fn digit_has_one_candidate(scan: Scan, slot: Slot, one: List<Char>, other: List<Char>) {
  require slot.is_in(scan.zone), slot.field == :composite_digit, scan.slots.has(slot)
  require scan.accepts(slot, one), scan.accepts(slot, other)
  claim one == other

  accepted_has_only_look_alikes(scan, slot, one)
  accepted_has_only_look_alikes(scan, slot, other)
}

proof fn covered_field_is_corrected(
  document: Document,
  found: [Finding],
  scan: Scan,
  finding: Finding,
  whole: List<Char>,
) {
  require document.is_made_from(found, scan), found.has(finding), document.has_all_checked()
  require composite.covers(scan.zone.layout, finding.slot.field)
  require scan.is_combination(whole, scan.needs_wide_search())
  claim finding.slot.chars_in(document.corrected(scan.zone)) == finding.slot.chars_in(whole)

  slot = finding.slot
  corrected_has_the_finding(document, found, scan, finding)
  prove scan.accepts(slot, slot.chars_in(whole))

  if slot.field == :composite_digit {
    if finding.reading is :ambiguous(all) { digit_has_one_candidate(scan, slot, all[0], all[1]) }
  }
}

proof fn combination_is_corrected(
  document: Document,
  found: [Finding],
  scan: Scan,
  whole: List<Char>,
) {
  require document.is_made_from(found, scan), document.has_all_checked()
  require scan.is_combination(whole, scan.needs_wide_search())
  claim composite.passes(scan.zone.layout, document.corrected(scan.zone))

  (zone, corrected) = (scan.zone, document.corrected(scan.zone))
  prove every index, slot in scan.slots {
    if composite.covers(zone.layout, slot.field) {
      slot.chars_in(corrected) == slot.chars_in(whole)
    }
  } by {
    covered_field_is_corrected(document, found, scan, found[index], whole)
  }

  prove every at in 0..zone.chars.size {
    if composite.covers(zone.layout, slots.field_at(zone, at)) { corrected[at] == whole[at] }
  } by {
    if scan.slots.first_where(slot => slot.field == slots.field_at(zone, at)) is some(slot) {
      unfold slot.is_in(zone)
      prove slot.positions.has(at)
    }
  }

  composite.only_covered_fields_count(zone, whole, corrected)
}

proof fn composite_digit_passes(document: Document, found: [Finding], scan: Scan) {
  require document.is_made_from(found, scan), document.has_all_checked()
  claim composite.passes(scan.zone.layout, document.corrected(scan.zone))

  if scan.slots.find_where(slot => slot.field == :optional_data) is some(index) {
    finding = found[index]
    unfold finding.is_right(scan)
    prove every whole: List<Char> {
      if scan.is_combination(whole, scan.needs_wide_search()) {
        composite.passes(scan.zone.layout, document.corrected(scan.zone))
      }
    } by {
      combination_is_corrected(document, found, scan, whole)
    }
  }
}

// Optional data that has a look-alike is already of the right form, so it's never searched alone.
proof fn free_text_is_as_scanned(scan: Scan, slot: Slot, chars: List<Char>) {
  require slot.format == :free_text, scan.is_own_candidate(slot, chars)
  claim chars == slot.scanned
}

// A zone that passes without a guess is still among those that pass when guesses are tried.
proof fn wide_search_keeps(scan: Scan, whole: List<Char>) {
  require scan.is_combination(whole, false)
  claim scan.is_combination(whole, true)

  prove every slot in scan.slots {
    if composite.covers(scan.zone.layout, slot.field) {
      scan.is_candidate(slot, slot.chars_in(whole), true)
    }
  } by {
    own_candidate_is_wide(scan, slot, slot.chars_in(whole))
  }
}

proof fn own_candidate_is_wide(scan: Scan, slot: Slot, chars: List<Char>) {
  require scan.is_own_candidate(slot, chars)
  claim scan.is_candidate(slot, chars, true)

  if slot.format == :free_text {
    candidates.scan_is_allowed(chars, formats.kinds(:free_text, chars.size), scan.guesses)
  }
}

proof fn combination_confirms(document: Document, scan: Scan, whole: List<Char>) {
  require scan.has_all_fields(), scan.zone.layout is :td1 | :td2
  require every slot in scan.slots { document.has_right_verdict(slot, scan) }
  require scan.is_combination(whole, false)
  claim document.is_confirmed_by(whole, scan)

  wide_search_keeps(scan, whole)
  prove every slot in scan.slots {
    if slot.field == :optional_data { slot.chars_in(whole) == slot.scanned }
  } by {
    free_text_is_as_scanned(scan, slot, slot.chars_in(whole))
  }

  prove every slot in scan.slots {
    if document.is_checked(slot.field) {
      slot.chars_in(whole) == slot.chars_in(document.corrected(scan.zone))
    }
  }
}

proof fn card_is_confirmed(document: Document, found: [Finding], scan: Scan) {
  require document.is_made_from(found, scan)
  require scan.zone.layout is :td1 | :td2, document.has_number_or_date_checked()
  claim any whole: List<Char> { document.is_confirmed_by(whole, scan) }

  prove every index, slot in scan.slots { document.has_right_verdict(slot, scan) } by {
    field_is_right(document, found, scan, found[index])
  }

  field: Field = if document.is_checked(:number) {
    :number
  } else if document.is_checked(:birth_date) {
    :birth_date
  } else {
    :expiry_date
  }

  if scan.slots.first_where(slot => slot.field == field) is some(slot) {
    unfold document.has_right_verdict(slot, scan)
  }

  prove every whole: List<Char> {
    if scan.is_combination(whole, false) { document.is_confirmed_by(whole, scan) }
  } by {
    combination_confirms(document, scan, whole)
  }
}

// Whether there's a finding for every field, and each of its candidates can be decoded.
spec fn can_be_shown(found: [Finding], layout: Layout, today: Today) -> Bool {
  (every field: Field {
    field == :composite_digit or any finding in found { finding.slot.field == field }
  })
    and every finding in found {
      every chars: List<Char> {
        if finding.reading.mentions(chars) { can_decode(finding.slot.field, chars, layout, today) }
      }
    }
}

spec fn can_parse<T>(found: [Finding], field: Field, parse: fn([Char]) -> T?) -> Bool {
  (any finding in found { finding.slot.field == field }) and every finding in found {
    every chars: List<Char> {
      if finding.slot.field == field and finding.reading.mentions(chars) {
        parse(chars) is not none
      }
    }
  }
}

spec fn can_decode(field: Field, chars: [Char], layout: Layout, today: Today) -> Bool {
  match field {
    :document_code => formats.document_code(chars) is not none
    :issuing_state | :nationality => states.parse(chars) is not none
    :name => names.parse(chars) is not none
    :number => formats.number(chars) is not none
    :birth_date => formats.birth_date(chars, today) is not none
    :sex => formats.sex(chars) is not none
    :expiry_date => formats.expiry_date(chars, today) is not none
    :optional_data => formats.optional_data(layout, chars) is not none
    :composite_digit => true
  }
}

proof fn mentioned_can_be_decoded(scan: Scan, finding: Finding, chars: List<Char>) {
  require scan.slots.has(finding.slot), finding.slot.is_in(scan.zone), finding.is_right(scan)
  require finding.reading.mentions(chars)
  claim can_decode(finding.slot.field, chars, scan.zone.layout, scan.today)

  slot = finding.slot
  if finding.reading is not :unconfirmed(_) { accepted_has_only_look_alikes(scan, slot, chars) }
}

proof fn findings_can_be_shown(found: [Finding], scan: Scan) {
  require are_findings_of(found, scan)
  claim can_be_shown(found, scan.zone.layout, scan.today)

  prove every index, slot in scan.slots { found[index].slot.field == slot.field }
  prove every finding in found {
    every chars: List<Char> {
      if finding.reading.mentions(chars) {
        can_decode(finding.slot.field, chars, scan.zone.layout, scan.today)
      }
    }
  } by {
    mentioned_can_be_decoded(scan, finding, chars)
  }
}
