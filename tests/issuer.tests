// Issues and misreads random documents. It's written from Doc 9303, and calls none of the reader.

import random { Rng }
import time { Date }
import ../reader/layout { Layout }

pub const today = Date { year: 2027, month: 1, day: 8 }
pub const alphabet = "0123456789ABCDEFGHIJKLMNOPQRSTUVWXYZ"

// A document's values and its lines. The places are the indexes in chars of each checked field,
// with its check digit.
pub data Issued {
  layout: Layout,
  surname: Text,
  given_names: Text,
  number: Text,
  born: Date,
  expires: Date,
  optional_data: List<Text>,
  chars: List<Char> = [],
  number_at: List<Int> = [],
  born_at: List<Int> = [],
  expires_at: List<Int> = [],
  optional_at: List<Int> = [],
  composite_at: List<Int> = [],
}

pub fn check_digit(text: Str) -> Text {
  var sum = 0
  for index, byte in text.bytes { sum += (alphabet.find(byte) else 0) * [7, 3, 1][index % 3] }
  "{sum % 10}"
}

pub fn text_at(chars: [Char], places: [Int]) -> Text {
  Text.from_chars(places.map(at => chars[at]))
}

// What the composite digit covers, which is in the order of the lines.
pub fn Issued.composite_text(self, chars: [Char]) -> Text {
  text_at(chars, (@number_at + @born_at + @expires_at + @optional_at).sorted())
}

pub fn issue(edit rng: Rng) -> Issued {
  layout = Layout.all[rng.below(5)]
  is_long = layout is :td1 | :td2 and rng.below(3) == 0
  number = word(edit rng, alphabet, if is_long { 10 + rng.below(5) } else { 6 + rng.below(4) })
  written_number = if is_long {
    "{number[..9]}<{number[9..]}{check_digit(number)}"
  } else {
    with_digit(number.pad_end(9, '<'))
  }

  run_on = if is_long { written_number[10..] + "<" } else { "" }
  room = match layout {
    :td1 => 15
    :td2 => 7
    :td3 => 14
    :mrv_a => 16
    :mrv_b => 8
  }

  first = word(edit rng, alphabet, rng.below(room - run_on.size + 1))
  second = word(edit rng, alphabet, rng.below(12))
  var issued = Issued {
    layout,
    surname: word(edit rng, alphabet[10..], 1 + rng.below(14)),
    given_names: word(edit rng, alphabet[10..], 1 + rng.below(14)),
    number,
    born: Date.from_day_number(today.day_number() - rng.below(36_000)),
    expires: Date.from_day_number(today.day_number() + rng.below(7_000) - 3_000),
    optional_data: if layout == :td1 { [first, second] } else { [first] },
  }

  issued.write(written_number, (run_on + first).pad_end(room, '<'))
  issued
}

fn Issued.write(edit self, number: Str, optional: Str) {
  name = "{@surname}<<{@given_names}"
  life = "{with_digit(yymmdd(@born))}M{with_digit(yymmdd(@expires))}"
  run_on = number.size - 10
  if @layout == :td1 {
    second = @optional_data[1].pad_end(11, '<')
    @chars = "IDNLD{number[..10]}{optional}{life}ESP{second}?{name.pad_end(30, '<')}".char_list()
    @number_at = places(5, 15 + run_on)
    @born_at = places(30, 37)
    @expires_at = places(38, 45)
    @optional_at = places(15 + run_on, 30) + places(48, 59)
    @composite_at = [59]
  } else {
    width = if @layout is :td2 | :mrv_b { 36 } else { 44 }
    code = match @layout {
      :td2 => "ID"
      :td3 => "P<"
      else => "V<"
    }

    ending = match @layout {
      :td2 => optional + "?"
      :td3 => with_digit(optional) + "?"
      else => optional
    }

    @chars = "{code}NLD{name.pad_end(width - 5, '<')}{number[..10]}ESP{life}{ending}".char_list()
    @number_at = places(width, width + 10) + places(width + 28, width + 28 + run_on)
    @born_at = places(width + 13, width + 20)
    @expires_at = places(width + 21, width + 28)
    if code != "V<" { @composite_at = [2 * width - 1] }
    @optional_at = places(width + 28 + run_on, 2 * width - @composite_at.size)
  }

  digit = Char(check_digit(@composite_text(@chars))[0])
  for at in @composite_at { @chars[at] = digit }
}

pub fn Issued.width(self) -> Int {
  if @layout == :td1 { 30 } else { @chars.size / 2 }
}

// Breaks these characters into the document's lines.
pub fn Issued.lines(self, chars: [Char]) -> Text {
  chars.chunks(@width()).map(line => Text.from_chars(line)).join("\n")
}

pub fn Issued.index_of(self, line: Int, column: Int) -> Int { (line - 1) * @width() + column - 1 }

// Each group has its digit first.
pub const confusions = ["0ODQ", "1I", "2Z", "5S", "6G", "8B"]

pub fn look_alike(a: Char, b: Char) -> Bool {
  a != b and confusions.any(group => group.char_list().has(a) and group.char_list().has(b))
}

pub fn misread(edit rng: Rng, char: Char) -> Char {
  rng.choice(alphabet.char_list().filter(other => look_alike(char, other))) else char
}

fn word(edit rng: Rng, letters: Str, size: Int) -> Text {
  Text.from_chars(List.filled_by(size, _ => Char(letters[rng.below(letters.size)])))
}

fn with_digit(text: Str) -> Text { text + check_digit(text) }

fn yymmdd(date: Date) -> Text { "{date}".replace("-", "")[2..] }

fn places(from: Int, to: Int) -> List<Int> { List.filled_by(to - from, index => from + index) }
