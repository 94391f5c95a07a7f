// Reads each format of field. A function here returns none if its field fails a check.

import time { Date }
import ./candidates { Kind }
import ./check_digit
import ./dates { BirthDate, Today }
import ./layout { Layout }
import ./names
import ./slots { Format, number_width }
import ./states

pub type Sex = female | male | unspecified

// The kind of character that each position of a field holds.
pub fn kinds(format: Format, size: Size) -> List<Kind> {
  require size <= candidates.max_size
  claim never panics
  claim terminates

  List.filled_by(size, index => {
    is_last = index == size - 1
    match format {
      :document_code | :state | :name | :sex => Kind.letter_or_filler
      :number => if is_last { :digit } else { :anything }
      :long_number => if index == number_width {
        :filler
      } else if is_last {
        :digit
      } else {
        :anything
      }
      :birth_date => if is_last { :digit } else { :digit_or_filler }
      :expiry_date | :digit => :digit
      :personal_number => if is_last { :digit_or_filler } else { :anything }
      :free_text => :anything
    }
  })
}

// Whether the characters pass all the checks that their field can make by itself.
pub fn passes(format: Format, chars: [Char], today: Today) -> Bool {
  claim if result and format is :birth_date | :expiry_date { check_digit.ends_in_its_digit(chars) }
  claim if result and format is :number | :long_number {
    check_digit.ends_in_its_digit(if chars.size <= 10 { chars } else { chars[..9] + chars[10..] })
  }

  claim if result and format == :personal_number {
    check_digit.ends_in_its_digit(chars) or every char in chars { char == '<' }
  }

  match format {
    :document_code => document_code(chars) is not none
    :state => states.parse(chars) is not none
    :name => names.parse(chars) is not none
    :number | :long_number => number(chars) is not none
    :birth_date => birth_date(chars, today) is not none
    :sex => sex(chars) is not none
    :expiry_date => expiry_date(chars, today) is not none
    :personal_number => personal_number(chars) is not none
    :free_text => is_free_text(chars)
    :digit => chars is ['0'..='9']
  }
}

pub fn document_code(chars: [Char]) -> Text? {
  if chars is ['P' | 'V' | 'I' | 'A' | 'C', 'A'..='Z' | '<'] { free_text(chars) } else { none }
}

// A number starts at the left of its field, which also rules out a blank one.
pub fn number(chars: [Char]) -> Text? {
  if chars.first() == '<' { return none }
  if chars.size <= number_width + 1 { return free_text(try check_digit.strip(chars)) }

  // A long number's check digit leaves out the filler that marks it as long, and the next filler
  // would have ended it.
  if chars[number_width] != '<' { return none }
  rest = chars[number_width + 1..]
  if rest.has('<') { return none }
  free_text(try check_digit.strip(chars[..number_width] + rest))
}

// Whether a long number has a K here that may really be the filler that ends it. If so, what
// follows is optional data.
pub fn could_end_at(format: Format, chars: [Char], index: Size) -> Bool {
  format == :long_number and index > number_width + 1 and chars.get(index) == 'K'
}

pub fn birth_date(chars: [Char], today: Today) -> BirthDate? {
  dates.birth_date(try check_digit.strip(chars), today)
}

pub fn expiry_date(chars: [Char], today: Today) -> Date? {
  dates.expiry_date(try check_digit.strip(chars), today)
}

// Doc 9303 asks for a filler where the page shows X, but some issuers write the X.
pub fn sex(chars: [Char]) -> Sex? {
  match chars {
    ['F'] => :female
    ['M'] => :male
    ['<' | 'X'] => :unspecified
    else => none
  }
}

// Returns what's in each place that the layout has for optional data.
pub fn optional_data(layout: Layout, chars: [Char]) -> List<Text>? {
  match layout {
    :td1 => {
      second_start = chars.size - 11
      [try free_text(try chars.slice(0, second_start)), try free_text(chars[second_start..])]
    }
    :td3 => [try personal_number(chars)]
    :td2 | :mrv_a | :mrv_b => [try free_text(chars)]
  }
}

// A blank one may have a filler for its check digit.
fn personal_number(chars: [Char]) -> Text? {
  if chars.all(char => char == '<') { "" } else { free_text(try check_digit.strip(chars)) }
}

// A filler inside the text stands for a space or a punctuation mark, and is kept.
fn free_text(chars: [Char]) -> Text? {
  if not is_free_text(chars) { return none }
  Text.from_chars(chars).trim_chars("<")
}

fn is_free_text(chars: [Char]) -> Bool { chars.all(char => char is '0'..='9' | 'A'..='Z' | '<') }
