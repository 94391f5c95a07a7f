// The check digit of ICAO Doc 9303: the characters' values, weighted 7, 3, 1, 7, 3, 1 and so on,
// added up modulo 10.

pub type Digit = Int where 0 <= it <= 9

// Digits count as themselves, A to Z as 10 to 35, and the filler as 0.
pub fn value_of(char: Char) -> Int {
  match char {
    '0'..='9' => Int(char) - Int('0')
    'A'..='Z' => Int(char) - Int('A') + 10
    else => 0
  }
}

pub fn weight_at(index: Size) -> Int { [7, 3, 1][index % 3] }

pub fn of(chars: [Char]) -> Digit {
  var digit = 0
  for index, char in chars { digit = (digit + value_of(char) * weight_at(index)) % 10 }
  digit
}

// Returns what comes before the last character, if that character is its check digit.
pub fn strip(chars: [Char]) -> [Char]? {
  last = try chars.last()
  body = chars[..chars.size - 1]
  if last is '0'..='9' and value_of(last) == of(body) { body } else { none }
}
