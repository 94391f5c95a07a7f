// Why what's proved of the findings is true of the document that's made from them.

part of passport_lines

// Whether the document has this finding's verdict and value.
spec fn Document.shows(self, finding: Finding, today: Today) -> Bool {
  field = finding.slot.field
  @has_value(field, finding.chars(), today) and match field {
    :composite_digit => true
    :name => (@name is :unchecked(_)) == (finding.reading.settled() is not none)
    else => @verdict(field) == verdict_of(finding.reading)
  }
}

spec fn are_repairs_of(repairs: [Swap], found: [Finding], layout: Layout) -> Bool {
  (every repair in repairs {
    any finding in found { finding.has_repair(layout, repair) }
  }) and every finding in found { lists_changes(repairs, finding, layout) }
}

spec fn lists_changes(repairs: [Swap], finding: Finding, layout: Layout) -> Bool {
  every index, at in finding.slot.positions {
    if finding.chars()[index] != finding.slot.scanned[index] {
      any repair in repairs { repair.position(layout) == at }
    }
  }
}

spec fn are_right(found: [Finding], scan: Scan) -> Bool {
  found.all_distinct(finding => finding.slot.field)
    and every finding in found { finding.slot.is_in(scan.zone) and finding.is_right(scan) }
}

proof fn accepted_is_a_candidate(scan: Scan, slot: Slot, chars: List<Char>) {
  require scan.slots.has(slot), scan.accepts(slot, chars)
  claim rules.is_candidate(chars, slot, scan.today, scan.guesses, false)
    or rules.is_candidate(chars, slot, scan.today, scan.guesses, true)

  unfold scan.accepts(slot, chars)
  prove every whole: List<Char> {
    if composite.covers(scan.zone.layout, slot.field)
        and scan.is_combination(whole, scan.needs_wide_search()) {
      rules.is_candidate(
        slot.chars_in(whole),
        slot,
        scan.today,
        scan.guesses,
        scan.needs_wide_search(),
      )
    }
  } by {
    unfold scan.is_combination(whole, scan.needs_wide_search())
  }
}

proof fn finding_has_only_look_alikes(scan: Scan, finding: Finding) {
  require scan.slots.has(finding.slot), finding.is_right(scan)
  claim candidates.has_only_look_alikes(finding.chars(), finding.slot.scanned)
  claim if finding.slot.format == :name { names.is_mended(finding.chars(), finding.slot.scanned) }

  unfold finding.is_right(scan)
  unfold names.is_mended(finding.chars(), finding.slot.scanned)
  if finding.reading.settled() is some(chars) {
    accepted_is_a_candidate(scan, finding.slot, chars)
    unfold rules.is_candidate(chars, finding.slot, scan.today, scan.guesses, false)
    unfold rules.is_candidate(chars, finding.slot, scan.today, scan.guesses, true)
    prove chars == finding.slot.scanned or rules.is_allowed(chars, finding.slot, scan.guesses)
  }
}

// No two fields share a position, so a repair there is this field's.
proof fn repair_is_its_fields(
  found: [Finding],
  scan: Scan,
  finding: Finding,
  index: Int,
  other: Finding,
  repair: Swap,
) {
  require are_right(found, scan), found.has(finding), found.has(other)
  require 0 <= index < finding.slot.positions.size
  require other.has_repair(scan.zone.layout, repair)
  require repair.position(scan.zone.layout) == finding.slot.positions[index]
  claim repair.replacement == finding.chars()[index]

  unfold finding.slot.is_in(scan.zone)
  unfold other.slot.is_in(scan.zone)
  prove other.slot.field == finding.slot.field
  prove other == finding
}

proof fn corrected_has_the_finding(
  document: Document,
  found: [Finding],
  scan: Scan,
  finding: Finding,
) {
  require are_right(found, scan), found.has(finding)
  require are_repairs_of(document.repairs, found, scan.zone.layout)
  claim finding.slot.chars_in(document.corrected(scan.zone)) == finding.chars()

  layout = scan.zone.layout
  unfold finding.slot.is_in(scan.zone)
  prove lists_changes(document.repairs, finding, layout)
  prove every index, at in finding.slot.positions {
    document.corrected(scan.zone)[at] == finding.chars()[index]
  } by {
    unfold document.corrected(scan.zone)
    if document.repairs.first_where(each => each.position(layout) == at) is some(repair) {
      prove any other in found { other.has_repair(layout, repair) }
      if found.first_where(each => each.has_repair(layout, repair)) is some(other) {
        repair_is_its_fields(found, scan, finding, index, other, repair)
      }
    }
  }
}

proof fn repairs_are_look_alikes(document: Document, found: [Finding], scan: Scan) {
  require are_right(found, scan), every finding in found { scan.slots.has(finding.slot) }
  require are_repairs_of(document.repairs, found, scan.zone.layout)
  claim document.only_swaps_look_alikes(scan.zone)

  (zone, layout) = (scan.zone, scan.zone.layout)
  prove every repair in document.repairs {
    is_look_alike_swap(repair, zone)
      and document.corrected(zone).get(repair.position(layout)) == repair.replacement
  } by {
    prove any finding in found { finding.has_repair(layout, repair) }
    if found.first_where(each => each.has_repair(layout, repair)) is some(finding) {
      finding_has_only_look_alikes(scan, finding)
      corrected_has_the_finding(document, found, scan, finding)
      unfold finding.slot.is_in(zone)
    }
  }
}

proof fn field_is_right(document: Document, found: [Finding], scan: Scan, finding: Finding) {
  require are_right(found, scan), found.has(finding), document.shows(finding, scan.today)
  require are_repairs_of(document.repairs, found, scan.zone.layout)
  claim document.has_value_in(finding.slot, scan)
  claim document.has_right_verdict(finding.slot, scan)

  slot = finding.slot
  corrected_has_the_finding(document, found, scan, finding)
  unfold finding.is_right(scan)
  unfold document.has_right_verdict(slot, scan)
  if finding.reading is :ambiguous(all) {
    prove scan.accepts(slot, all[0]) and scan.accepts(slot, all[1])
    prove scan.accepts_several(slot)
  }

  if finding.reading is :unconfirmed(all) {
    prove scan.is_own_candidate(slot, all[0])
    unfold scan.accepts(slot, all[0])
  }

  if slot.field == :name {
    if finding.reading is :ambiguous(all) {
      unfold slot.is_in(scan.zone)
      unfold scan.accepts(slot, all[0])
      unfold scan.accepts(slot, all[1])
      unfold rules.is_candidate(all[0], slot, scan.today, scan.guesses, false)
      unfold rules.is_candidate(all[1], slot, scan.today, scan.guesses, false)
    }
  }
}
