// Issues and misreads random documents. It's written from Doc 9303, and calls none of the reader.

import random { Rng }
import time { Date }
import ../reader/dates { BirthDate }
import ../reader/formats { Sex }
import ../reader/forms { Form }
import ../reader/layout { Layout }

pub const today = Date { year: 2027, month: 1, day: 8 }
pub const alphabet = "0123456789ABCDEFGHIJKLMNOPQRSTUVWXYZ"

// Most have a look-alike in them, and some are a look-alike away from another.
const states = ["NLD", "ESP", "D<<", "GBD", "GBO", "GBS", "POL", "QAT", "BIH", "DZA", "KOR", "RKS"]

// A document's values and its lines. The places are the indexes in chars of each field, with any
// check digit.
pub data Issued {
  layout: Layout,
  code: Text,
  state: Text,
  surname: Text,
  given_names: Text,
  number: Text,
  nationality: Text,
  born: BirthDate,
  sex: Sex,
  expires: Date,
  optional_data: List<Text>,
  chars: List<Char> = [],
  name_at: List<Int> = [],
  number_at: List<Int> = [],
  nationality_at: List<Int> = [],
  born_at: List<Int> = [],
  sex_at: List<Int> = [],
  expires_at: List<Int> = [],
  optional_at: List<Int> = [],
  composite_at: List<Int> = [],
}

pub fn check_digit(text: Str) -> Text {
  var sum = 0
  for index, byte in text.bytes { sum += (alphabet.find(byte) else 0) * [7, 3, 1][index % 3] }
  "{sum % 10}"
}

pub fn text_at(chars: [Char], places: [Int]) -> Text {
  Text.from_chars(places.map(at => chars[at]))
}

// What the composite digit covers, which is in the order of the lines.
pub fn Issued.composite_text(self, chars: [Char]) -> Text {
  text_at(chars, (@number_at + @born_at + @expires_at + @optional_at).sorted())
}

pub fn Issued.checked_at(self) -> List<Int> {
  @number_at + @born_at + @expires_at + @optional_at + @composite_at
}

pub fn issue(edit rng: Rng) -> Issued {
  layout = Layout.all[rng.below(5)]
  is_long = layout is :td1 | :td2 and rng.below(3) == 0
  number = word(edit rng, alphabet, if is_long { 10 + rng.below(5) } else { 6 + rng.below(4) })
  written_number = if is_long {
    "{number[..9]}<{number[9..]}{check_digit(number)}"
  } else {
    with_digit(number.pad_end(9, '<'))
  }

  run_on = if is_long { written_number[10..] + "<" } else { "" }
  room = match layout {
    :td1 => 15
    :td2 => 7
    :td3 => 14
    :mrv_a => 16
    :mrv_b => 8
  }

  codes: List<Text> = match layout {
    :td1 | :td2 => ["I", "ID", "AC", "CB"]
    :td3 => ["P", "PO", "PS"]
    :mrv_a | :mrv_b => ["V", "VD"]
  }

  is_blank = rng.below(5) == 0
  first = word(edit rng, alphabet, if is_blank { 0 } else { rng.below(room - run_on.size + 1) })
  second = word(edit rng, alphabet, rng.below(12))
  var issued = Issued {
    layout,
    code: codes[rng.below(codes.size)],
    state: states[rng.below(states.size)].replace("<", ""),
    surname: word(edit rng, alphabet[10..], 1 + rng.below(14)),
    given_names: word(edit rng, alphabet[10..], 1 + rng.below(14)),
    number,
    nationality: states[rng.below(states.size)].replace("<", ""),
    born: birth_date(edit rng),
    sex: Sex.all[rng.below(3)],
    expires: Date.from_day_number(today.day_number() + rng.below(7_000) - 3_000),
    optional_data: if layout == :td1 { [first, second] } else { [first] },
  }

  var optional = (run_on + first).pad_end(room, '<')
  if layout == :td3 {
    // A blank personal number may have a filler for its check digit.
    optional.add(if first == "" and rng.below(2) == 0 { "<" } else { check_digit(optional) })
  }

  issued.write(written_number, optional)
  issued
}

fn birth_date(edit rng: Rng) -> BirthDate {
  date = Date.from_day_number(today.day_number() - rng.below(36_000))
  match rng.below(10) {
    0 => BirthDate { year: date.year, month: date.month, day: none }
    1 => BirthDate { year: date.year, month: none, day: none }
    2 => BirthDate { year: none, month: none, day: none }
    else => BirthDate { year: date.year, month: date.month, day: date.day }
  }
}

fn Issued.write(edit self, number: Str, optional: Str) {
  name = "{@surname}<<{@given_names}"
  start = @code.pad_end(2, '<') + @state.pad_end(3, '<')
  nationality = @nationality.pad_end(3, '<')
  born = with_digit(yymmdd(@born.year, @born.month, @born.day))
  expires = with_digit(yymmdd(@expires.year, @expires.month, @expires.day))
  life = "{born}{letter_for(@sex)}{expires}"
  run_on = number.size - 10
  if @layout == :td1 {
    second = @optional_data[1].pad_end(11, '<')
    top = "{start}{number[..10]}{optional}"
    @chars = "{top}{life}{nationality}{second}?{name.pad_end(30, '<')}".char_list()
    @name_at = places(60, 90)
    @number_at = places(5, 15 + run_on)
    @nationality_at = places(45, 48)
    @born_at = places(30, 37)
    @sex_at = [37]
    @expires_at = places(38, 45)
    @optional_at = places(15 + run_on, 30) + places(48, 59)
    @composite_at = [59]
  } else {
    width = if @layout is :td2 | :mrv_b { 36 } else { 44 }
    is_visa = @layout is :mrv_a | :mrv_b
    top = "{start}{name.pad_end(width - 5, '<')}"
    ending = if is_visa { "" } else { "?" }
    @chars = "{top}{number[..10]}{nationality}{life}{optional}{ending}".char_list()
    @name_at = places(5, width)
    @number_at = places(width, width + 10) + places(width + 28, width + 28 + run_on)
    @nationality_at = places(width + 10, width + 13)
    @born_at = places(width + 13, width + 20)
    @sex_at = [width + 20]
    @expires_at = places(width + 21, width + 28)
    if not is_visa { @composite_at = [2 * width - 1] }
    @optional_at = places(width + 28 + run_on, 2 * width - @composite_at.size)
  }

  digit = Char(check_digit(@composite_text(@chars))[0])
  for at in @composite_at { @chars[at] = digit }
}

pub fn Issued.width(self) -> Int {
  if @layout == :td1 { 30 } else { @chars.size / 2 }
}

// Breaks these characters into the document's lines.
pub fn Issued.lines(self, chars: [Char]) -> Text {
  chars.chunks(@width()).map(line => Text.from_chars(line)).join("\n")
}

pub fn Issued.index_of(self, line: Int, column: Int) -> Int { (line - 1) * @width() + column - 1 }

// Each group has its digit first.
pub const confusions = ["0ODQ", "1I", "2Z", "5S", "6G", "8B"]

pub fn look_alike(a: Char, b: Char) -> Bool {
  a != b and confusions.any(group => group.char_list().has(a) and group.char_list().has(b))
}

pub fn misread(edit rng: Rng, char: Char) -> Char {
  if char == '<' { return 'K' }
  rng.choice(alphabet.char_list().filter(other => look_alike(char, other))) else char
}

// A form for the document's issuer, which the first 9 characters of this number fit.
pub fn Issued.form_for(self, edit rng: Rng, number: Str) -> Form {
  symbols = number.first_bytes(9).char_list().map(char => match rng.below(6) {
    0 => char
    1 => '?'
    else => if char.is_digit() { '#' } else { '@' }
  })

  Form { letter: @code[..1], issuer: @state, pattern: Text.from_chars(symbols) }
}

// A few forms, mostly for numbers that look like the document's own. Some are for other documents.
pub fn Issued.nearby_forms(self, edit rng: Rng) -> List<Form> {
  List.filled_by(rng.below(5), _ => {
    var number = "{@number}K".char_list()
    for edit char in number {
      if rng.below(5) == 0 and char != 'K' { char = misread(edit rng, char) }
    }

    number.truncate(@number.size + [-1, 0, 0, 0, 0, 1][rng.below(6)])
    form = @form_for(edit rng, Text.from_chars(number))
    match rng.below(10) {
      0 => Form { ..form, letter: word(edit rng, "PVIAC", 1) }
      1 => Form { ..form, issuer: @nationality }
      else => form
    }
  })
}

fn word(edit rng: Rng, letters: Str, size: Int) -> Text {
  Text.from_chars(List.filled_by(size, _ => Char(letters[rng.below(letters.size)])))
}

fn with_digit(text: Str) -> Text { text + check_digit(text) }

pub fn yymmdd(year: Int?, month: Int?, day: Int?) -> Text {
  [year, month, day].map(part => part.map(known => (known % 100).zero_pad(2)) else "<<").join("")
}

pub table letter_for(sex: Sex) -> Str {
  :female      => "F"
  :male        => "M"
  :unspecified => "<"
}

fn places(from: Int, to: Int) -> List<Int> { List.filled_by(to - from, index => from + index) }
