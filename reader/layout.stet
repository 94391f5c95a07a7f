// Tells which layout a scan has, from the number and length of its lines.

// The layouts of Doc 9303. TD1 is a card, TD2 a larger card, TD3 a passport, and MRV-A and MRV-B
// are visas.
pub table Layout | line_count: Size | width: Size | has_composite_digit: Bool {
  td1            | 3                | 30          | true
  td2            | 2                | 36          | true
  td3            | 2                | 44          | true
  mrv_a          | 2                | 44          | false
  mrv_b          | 2                | 36          | false
}

// The lines have no known layout. The lengths leave out spaces and blank lines.
pub data UnknownLayout { line_lengths: List<Size> }

UnknownLayout is Shown {
  fn text(self) -> Text {
    "expected 3 lines of 30 characters, or 2 of 36 or 44, but their lengths are {@line_lengths}"
  }
}

// A document's machine-readable zone, with its lines joined end to end. A position is an index
// into chars.
pub data Zone { layout: Layout, chars: List<Char> }
  where chars.size == layout.line_count * layout.width

// Spaces and blank lines are dropped, since recognition adds them and no zone has any. A line of
// the wrong length is refused, since there's no telling which of its fields have moved.
pub fn Zone.of(scan: Str) -> Zone fails UnknownLayout {
  var chars = List<Char>(), line_lengths = List<Size>()
  for line in scan.lines() {
    invariant chars.size == line_lengths.sum()

    kept = line.char_list().filter(char => not char.is_space())
    if kept.is_empty() { continue }
    line_lengths.push(kept.size)
    chars.extend(kept)
  }

  is_visa = chars.first() == 'V'
  layout: Layout = match line_lengths {
    [30, 30, 30] => :td1
    [36, 36] => if is_visa { :mrv_b } else { :td2 }
    [44, 44] => if is_visa { :mrv_a } else { :td3 }
    else => fail UnknownLayout { line_lengths }
  }

  Zone { layout, chars }
}
