// The check digit of ICAO Doc 9303: the characters' values, weighted 7, 3, 1, 7, 3, 1 and so on,
// added up modulo 10.

pub type Digit = Int where 0 <= it <= 9

// Digits count as themselves, A to Z as 10 to 35, and the filler as 0.
pub fn value_of(char: Char) -> Int {
  match char {
    '0'..='9' => Int(char) - Int('0')
    'A'..='Z' => Int(char) - Int('A') + 10
    else => 0
  }
}

pub fn weight_at(index: Size) -> Int { [7, 3, 1][index % 3] }

pub fn of(chars: [Char]) -> Digit {
  claim result == weighted_sum(chars) % 10

  var digit = 0
  for index, char in chars { digit = (digit + value_of(char) * weight_at(index)) % 10 }
  digit
}

// Returns what comes before the last character, if that character is its check digit.
pub fn strip(chars: [Char]) -> [Char]? {
  claim (result is not none) == ends_in_its_digit(chars)
  claim if result is some(stripped) { stripped == chars[..chars.size - 1] }

  last = try chars.last()
  body = chars[..chars.size - 1]
  if last is '0'..='9' and value_of(last) == of(body) { body } else { none }
}

pub spec fn weighted_sum(chars: [Char]) -> Int {
  claim result >= 0

  last = chars.last() else return 0
  weight = match (chars.size - 1) % 3 {
    0 => 7
    1 => 3
    else => 1
  }

  value = if last is '0'..='9' {
    Int(last) - 48
  } else if last is 'A'..='Z' {
    Int(last) - 55
  } else {
    0
  }

  weighted_sum(chars[..chars.size - 1]) + weight * value
}

pub spec fn ends_in_its_digit(chars: [Char]) -> Bool {
  chars.last() is some(last) and Int(last) == Int('0') + weighted_sum(chars[..chars.size - 1]) % 10
}
