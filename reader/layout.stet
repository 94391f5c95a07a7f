// Tells which layout a scan has, from the number and length of its lines.

// The layouts of Doc 9303. TD1 is a card, TD2 a larger card, TD3 a passport, and MRV-A and MRV-B
// are visas.
pub table Layout | line_count: Size | width: Size | has_composite_digit: Bool {
  td1            | 3                | 30          | true
  td2            | 2                | 36          | true
  td3            | 2                | 44          | true
  mrv_a          | 2                | 44          | false
  mrv_b          | 2                | 36          | false
}

// The lines have no known layout. The lengths leave out spaces and blank lines.
pub data UnknownLayout { line_lengths: List<Size> }

UnknownLayout is Shown {
  fn text(self) -> Text {
    "expected 3 lines of 30 characters, or 2 of 36 or 44, but their lengths are {@line_lengths}"
  }
}

pub type Miscount = Int where 1 <= it <= 5

// How many fillers were added at the end of the name's line, or dropped from it.
pub type NameLine = as_scanned | lengthened(Miscount) | shortened(Miscount)

pub fn NameLine.added(self) -> Size {
  if self is :lengthened(count) { count } else { 0 }
}

// A document's machine-readable zone, with its lines joined end to end. A position is an index
// into chars.
pub data Zone { layout: Layout, chars: List<Char>, name_line: NameLine }
  where chars.size == layout.line_count * layout.width

// Spaces and blank lines are dropped, since recognition adds them and no zone has any. It also
// miscounts the fillers after a name, which is forgiven. Any other line of the wrong length is
// refused, since there's no telling which of its fields have moved.
pub fn Zone.of(scan: Str) -> Zone fails UnknownLayout {
  var chars = List<Char>(), line_lengths = List<Size>()
  for line in scan.lines() {
    invariant chars.size == line_lengths.sum()

    kept = line.char_list().filter(char => not char.is_space())
    if kept.is_empty() { continue }
    line_lengths.push(kept.size)
    chars.extend(kept)
  }

  is_visa = chars.first() == 'V'
  (layout, start, length): (Layout, Size, Size) = match line_lengths {
    [30, 30, last] => (:td1, 60, last)
    [first, 36] => (if is_visa { :mrv_b } else { :td2 }, 0, first)
    [first, 44] => (if is_visa { :mrv_a } else { :td3 }, 0, first)
    else => fail UnknownLayout { line_lengths }
  }

  name_line = fit(edit chars, start + length, start + layout.width)
    else fail UnknownLayout { line_lengths }

  Zone { layout, chars, name_line }
}

// Moves the end of the name's line to where it should be, if a few fillers are all that it takes.
fn fit(edit chars: List<Char>, end: Size, right_end: Size) -> NameLine? {
  require end <= chars.size

  if end == right_end { return :as_scanned }
  count = try Miscount.of((end - right_end).abs())
  if end < right_end {
    chars = chars[..end] + List.filled(count, '<') + chars[end..]
    return :lengthened(count)
  }

  if chars[right_end..end].any(char => char != '<') { return none }
  chars.remove_range(right_end, end)
  :shortened(count)
}
