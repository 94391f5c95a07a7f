// Tells which layout a scan has, from the number and length of its lines.

// The layouts of Doc 9303. TD1 is a card, TD2 a larger card, TD3 a passport, and MRV-A and MRV-B
// are visas.
pub table Layout | line_count: Size | width: Size | has_composite_digit: Bool {
  td1            | 3                | 30          | true
  td2            | 2                | 36          | true
  td3            | 2                | 44          | true
  mrv_a          | 2                | 44          | false
  mrv_b          | 2                | 36          | false
}

// The lines have no known layout. The lengths leave out spaces and blank lines.
pub data UnknownLayout { line_lengths: List<Size> }

UnknownLayout is Shown {
  fn text(self) -> Text {
    "expected 3 lines of 30 characters, or 2 of 36 or 44, but their lengths are {@line_lengths}"
  }
}

pub type Miscount = Int where 1 <= it <= 5

// How many fillers were added at the end of the name's line, or dropped from it.
pub type NameLine = as_scanned | lengthened(Miscount) | shortened(Miscount)

pub fn NameLine.added(self) -> Size {
  if self is :lengthened(count) { count } else { 0 }
}

// A document's machine-readable zone, with its lines joined end to end. A position is an index
// into chars.
pub data Zone { layout: Layout, chars: List<Char>, name_line: NameLine }
  where chars.size == layout.line_count * layout.width

// Spaces and blank lines are dropped, since recognition adds them and no zone has any. It also
// miscounts the fillers after a name, which is forgiven. Any other line of the wrong length is
// refused, since there's no telling which of its fields have moved.
//
// A byte order mark at the very start of the scan is dropped too. Str.lines does that, here and in
// the claims, so splitting the scan another way would keep it. A mark anywhere else is a character.
pub fn Zone.of(scan: Str) -> Zone fails UnknownLayout {
  spec lines = without_spaces(scan.lines())

  claim succeeds == can_be_read(lines)
  claim if fails UnknownLayout(refusal) { refusal.line_lengths == lines.map(line => line.size) }

  // Rule 11. Lines of the right length get no fillers, and any others only those that are reported.
  claim if lines.map(line => line.size) is [30, 30, 30] | [36, 36] | [44, 44] {
    succeeds and result.name_line == :as_scanned
  }

  claim if succeeds { result.is_made_from(lines) }

  var chars = List<Char>(), line_lengths = List<Size>()
  for at, line in scan.lines() {
    invariant chars.size == line_lengths.sum()
    invariant line_lengths == without_spaces(scan.lines()[..at]).map(each => each.size)
    invariant chars == without_spaces(scan.lines()[..at]).flat_map(each => each)

    kept = line.char_list().filter(char => not char.is_space())
    if kept.is_empty() { continue }
    line_lengths.push(kept.size)
    chars.extend(kept)
  }

  prove line_lengths == lines.map(line => line.size)
  prove chars == lines.flat_map(line => line)
  proof lines_are_joined(lines)
  is_visa = chars.first() == 'V'
  (layout, start, length): (Layout, Size, Size) = match line_lengths {
    [30, 30, last] => (:td1, 60, last)
    [first, 36] => (if is_visa { :mrv_b } else { :td2 }, 0, first)
    [first, 44] => (if is_visa { :mrv_a } else { :td3 }, 0, first)
    else => fail UnknownLayout { line_lengths }
  }

  name_line = fit(edit chars, start + length, start + layout.width)
    else fail UnknownLayout { line_lengths }

  Zone { layout, chars, name_line }
}

// Moves the end of the name's line to where it should be, if a few fillers are all that it takes.
fn fit(edit chars: List<Char>, end: Size, right_end: Size) -> NameLine? {
  require end <= chars.size
  claim (result is not none)
    == (right_end - 5 <= end <= right_end + 5
      and every at in right_end..end { (old chars)[at] == '<' })
  claim match result {
    some(:as_scanned) => end == right_end and chars == old chars
    some(:lengthened(count)) => end + count == right_end
      and chars == (old chars)[..end] + List.filled(count, '<') + (old chars)[end..]
    some(:shortened(count)) =>
      end - count == right_end and chars == (old chars)[..right_end] + (old chars)[end..]
    none => true
  }

  if end == right_end { return :as_scanned }
  count = try Miscount.of((end - right_end).abs())
  if end < right_end {
    chars = chars[..end] + List.filled(count, '<') + chars[end..]
    return :lengthened(count)
  }

  if chars[right_end..end].any(char => char != '<') { return none }
  chars.remove_range(right_end, end)
  :shortened(count)
}

// The characters of each line that isn't blank.
spec fn without_spaces(lines: [Str]) -> [List<Char>] {
  lines
    .map(line => line.char_list().filter(char => not char.is_space()))
    .filter(line => not line.is_empty())
}

spec fn can_be_read(lines: [List<Char>]) -> Bool {
  match lines {
    [first, second, name] => first.size == 30 and second.size == 30 and is_near(name, 30)
    [name, other] => other.size is 36 | 44 and is_near(name, other.size)
    else => false
  }
}

spec fn is_near(line: [Char], width: Int) -> Bool {
  width - 5 <= line.size <= width + 5 and every at in 0..line.size { at < width or line[at] == '<' }
}

// Whether the zone has just these lines, but for the fillers that it says were added or dropped.
spec fn Zone.is_made_from(self, lines: [List<Char>]) -> Bool {
  match lines {
    [first, second, name] => @layout == :td1
      and @chars[..30] == first
      and @chars[30..60] == second
      and @name_line.turns(name, @chars[60..])
    [name, other] => @layout != :td1
      and @name_line.turns(name, @chars[..@layout.width])
      and @chars[@layout.width..] == other
    else => false
  }
}

spec fn NameLine.turns(self, scanned: [Char], fitted: [Char]) -> Bool {
  match self {
    :as_scanned => fitted == scanned
    :lengthened(count) => fitted == scanned + List.filled(count, '<')
    :shortened(count) => fitted + List.filled(count, '<') == scanned
  }
}

proof fn lines_are_joined(lines: [List<Char>]) {
  claim if lines.size == 2 { lines.flat_map(line => line) == lines[0] + lines[1] }
  claim if lines.size == 3 {
    lines.flat_map(line => line) == lines[0] + lines[1] + lines[2]
  }
}
