// The words that the claims in passport_lines.stet use. reader/rules.stet says what a candidate is.

part of passport_lines

// The zone's characters once the listed repairs are made.
spec fn Document.corrected(self, zone: Zone) -> [Char] {
  opaque

  claim result.size == zone.chars.size

  range_list(0, zone.chars.size).map(at => {
    repair = @repairs.first_where(each => each.position(zone.layout) == at)
    repair?.replacement else zone.chars[at]
  })
}

// Whether each repair names a place in its field, what was scanned there, and a look-alike of that.
spec fn Document.only_swaps_look_alikes(self, zone: Zone) -> Bool {
  every repair in @repairs {
    is_look_alike_swap(repair, zone)
      and @corrected(zone).get(repair.position(zone.layout)) == repair.replacement
  }
}

spec fn is_look_alike_swap(repair: Swap, zone: Zone) -> Bool {
  at = repair.position(zone.layout)
  1 <= repair.column <= zone.layout.width
    and zone.chars.get(at) == repair.scanned
    and slots.field_at(zone, at) == repair.field
    and candidates.looks_like(repair.scanned, repair.replacement)
}

// Whether the field's value, if it has one, is what the corrected zone says there.
spec fn Document.has_value_in(self, slot: Slot, scan: Scan) -> Bool {
  @has_value(slot.field, slot.chars_in(@corrected(scan.zone)), scan.today)
}

spec fn Document.has_value(self, field: Field, chars: [Char], today: Today) -> Bool {
  opaque

  match field {
    :document_code => if @document_code.settled() is some(code) {
      formats.document_code(chars) == code
    } else {
      true
    }
    :issuing_state => if @issuing_state.settled() is some(code) {
      states.parse(chars) == code
    } else {
      true
    }
    :name => if @name is :unchecked(name) {
      names.parse(chars, @name_line.added()) == name
    } else {
      true
    }
    :number => if @number.settled() is some(number) {
      formats.number(chars) == number
    } else {
      true
    }
    :nationality => if @nationality.settled() is some(code) {
      states.parse(chars) == code
    } else {
      true
    }
    :birth_date => if @birth_date.settled() is some(date) {
      formats.birth_date(chars, today) == date
    } else {
      true
    }
    :sex => if @sex.settled() is some(sex) { formats.sex(chars) == sex } else { true }
    :expiry_date => if @expiry_date.settled() is some(date) {
      formats.expiry_date(chars, today) == date
    } else {
      true
    }
    :optional_data => if @optional_data.settled() is some(texts) {
      formats.optional_data(@layout, chars) == texts
    } else {
      true
    }
    :composite_digit => true
  }
}

// Whether the document's verdict on a field is true of the field's candidates.
spec fn Document.has_right_verdict(self, slot: Slot, scan: Scan) -> Bool {
  opaque

  chars = slot.chars_in(@corrected(scan.zone))
  is_changed = chars != slot.scanned
  is_checked = scan.has_check_digit(slot.field)
  match @verdict(slot.field) {
    some(:verified) => is_checked and not is_changed and scan.accepts_only(slot, chars)
    some(:repaired) => is_checked and is_changed and scan.accepts_only(slot, chars)
    some(:unchecked) => not is_checked and scan.accepts_only(slot, chars)
    some(:ambiguous) => not is_changed and scan.accepts_several(slot)
    some(:unconfirmed) =>
      not is_changed and scan.accepts_nothing(slot) and scan.has_own_candidate(slot)
    some(:unreadable) =>
      not is_changed and scan.accepts_nothing(slot) and not scan.has_own_candidate(slot)
    none => not is_changed or scan.accepts_only(slot, chars)
  }
}

// Whether a repaired field is the same in every zone that passes the composite digit, with any
// allowed look-alikes in the optional data.
spec fn Document.has_unrivaled_repair(self, slot: Slot, scan: Scan) -> Bool {
  opaque

  if @verdict(slot.field) != :repaired or not composite.covers(scan.zone.layout, slot.field) {
    return true
  }

  every whole: List<Char> {
    if scan.is_combination(whole, true) {
      slot.chars_in(whole) == slot.chars_in(@corrected(scan.zone))
    }
  }
}

spec fn Document.is_checked(self, field: Field) -> Bool {
  @verdict(field) is some(:verified | :repaired)
}

spec fn Document.has_all_checked(self) -> Bool {
  @is_checked(:number)
    and @is_checked(:birth_date)
    and @is_checked(:expiry_date)
    and @is_checked(:optional_data)
}

spec fn Document.has_number_or_date_checked(self) -> Bool {
  @is_checked(:number) or @is_checked(:birth_date) or @is_checked(:expiry_date)
}

// Whether a whole zone passes the composite digit, with the optional data just as it was scanned,
// each verified or repaired field as it's returned, and a candidate in each of the others.
spec fn Document.is_confirmed_by(self, whole: [Char], scan: Scan) -> Bool {
  opaque

  composite.passes(scan.zone.layout, whole) and every slot in scan.slots {
    if slot.field == :optional_data {
      slot.chars_in(whole) == slot.scanned
    } else if @is_checked(slot.field) {
      slot.chars_in(whole) == slot.chars_in(@corrected(scan.zone))
    } else if composite.covers(scan.zone.layout, slot.field) {
      scan.is_own_candidate(slot, slot.chars_in(whole))
    } else {
      true
    }
  }
}

// Whether a field that's verified or repaired ends in its check digit, if it has one of its own. A
// long number's leaves out the mark, and a blank personal number needs none.
spec fn Document.passes_own_digit(self, slot: Slot, zone: Zone) -> Bool {
  opaque

  chars = slot.chars_in(@corrected(zone))
  not @is_checked(slot.field) or match slot.field {
    :number =>
      check_digit.ends_in_its_digit(if chars.size <= 10 { chars } else { chars[..9] + chars[10..] })
    :birth_date | :expiry_date => check_digit.ends_in_its_digit(chars)
    :optional_data => zone.layout != :td3
      or check_digit.ends_in_its_digit(chars)
      or every char in chars { char == '<' }
    else => false
  }
}

// Whether the form applies to the document's number. Of the code, only the first character that was
// scanned counts.
spec fn Document.comes_under(self, form: Form, zone: Zone) -> Bool {
  form.letter == (if zone.chars[0] == '1' { "I" } else { Text.from_chars([zone.chars[0]]) })
    and @issuing_state.settled() == form.issuer
    and slots.format_of(zone, :number) != :long_number
}

spec fn differ_only_in_second_character(one: Zone, other: Zone) -> Bool {
  one.layout == other.layout
    and every at in 0..one.chars.size { at == 1 or one.chars[at] == other.chars[at] }
}

// Whether the number's field fits the pattern, once the listed repairs are made.
spec fn Document.number_matches(self, pattern: Str, zone: Zone) -> Bool {
  opaque

  any slot in slots.of(zone) {
    slot.field == :number and forms.matches(slot.chars_in(@corrected(zone)), pattern)
  }
}

// Whether a name keeps its letters, and is marked exactly when it reaches the end of what was
// scanned of its field.
spec fn Document.has_right_name(self, slot: Slot, zone: Zone) -> Bool {
  opaque

  chars = slot.chars_in(@corrected(zone))
  last = chars.size - 1 - (if zone.name_line is :lengthened(count) { count } else { 0 })
  names.is_mended(chars, slot.scanned) and match @name {
    :unchecked(name) => name.may_be_cut_short == (chars.get(last) != '<')
      and (name.may_be_cut_short or slot.scanned.get(last) is some('<' | 'K'))
    :unreadable(_) => true
  }
}

// Whether the issuer is returned just as it was scanned, and is the nationality that's returned.
spec fn Document.has_nationality_as_scanned_issuer(self, zone: Zone) -> Bool {
  @corrected(zone)[2..5] == zone.chars[2..5]
    and @issuing_state.settled() is some(issuer)
    and @nationality.settled() == issuer
}

spec type Verdict = verified | repaired | unchecked | ambiguous | unconfirmed | unreadable

// The composite digit has none, though it can have a repair.
spec fn Document.verdict(self, field: Field) -> Verdict? {
  match field {
    :document_code => verdict_of(@document_code)
    :issuing_state => verdict_of(@issuing_state)
    :name => if @name is :unchecked(_) { Verdict.unchecked } else { Verdict.unreadable }
    :number => verdict_of(@number)
    :nationality => verdict_of(@nationality)
    :birth_date => verdict_of(@birth_date)
    :sex => verdict_of(@sex)
    :expiry_date => verdict_of(@expiry_date)
    :optional_data => verdict_of(@optional_data)
    :composite_digit => none
  }
}

spec fn verdict_of<T>(reading: Reading<T>) -> Verdict {
  match reading {
    :verified(_) => :verified
    :repaired(_) => :repaired
    :unchecked(_) => :unchecked
    :ambiguous(_) => :ambiguous
    :unconfirmed(_) => :unconfirmed
    :unreadable(_) => :unreadable
  }
}
