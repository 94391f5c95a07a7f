// Reads dates, which are written as YYMMDD. The century has to come from today's date.

import time { Date }

// A century on either side of it has to be in the calendar too.
pub type Today = Date where 100 <= it.year <= 9899

// An issuer leaves out any part of a birth date that it doesn't know.
pub data BirthDate { year: time.Year?, month: time.Month?, day: time.Day? }

type Pair = Int where 0 <= it <= 99

// Takes the latest century in which the holder has already been born.
pub fn birth_date(chars: [Char], today: Today) -> BirthDate? {
  // Nobody is born after today, or more than 100 years ago.
  claim if result is some(born) and born.year is some(year) {
    (year, born.month else 1, born.day else 1) <= (today.year, today.month, today.day)
      and year >= today.year - 100
  }

  // Each part is the one that's written, and is left out only if it's written as unknown.
  claim if result is some(born) {
    chars.size == 6
      and (if born.year is some(year) {
        spells(chars[..2], year % 100)
      } else {
        chars[..2] == ['<', '<']
      })
      and (if born.month is some(month) {
        spells(chars[2..4], month)
      } else {
        chars[2..4] is ['<', '<'] | ['0', '0']
      })
      and (if born.day is some(day) {
        spells(chars[4..], day)
      } else {
        chars[4..] is ['<', '<'] | ['0', '0']
      })
  }

  [y1, y2, m1, m2, d1, d2] = chars else return none
  month: time.Month? = if is_unknown(m1, m2) { none } else { try time.Month.of(try pair(m1, m2)) }
  day: time.Day? = if is_unknown(d1, d2) { none } else { try time.Day.of(try pair(d1, d2)) }

  // These stand in for unknown parts, since January has every day, and every month has a first.
  some_month = month else 1
  some_day = day else 1
  if y1 == '<' and y2 == '<' {
    leap_year = 2000
    _ = try Date.of(leap_year, some_month, some_day)
    return BirthDate { year: none, month, day }
  }

  has_had_birthday = (some_month, some_day) <= (today.month, today.day)
  latest_year = if has_had_birthday { today.year } else { today.year - 1 }
  date = try Date.of(year_up_to(latest_year, try pair(y1, y2)), some_month, some_day)
  BirthDate { year: date.year, month, day }
}

// Takes the century that's nearest to today, since a document may have expired or not.
pub fn expiry_date(chars: [Char], today: Today) -> Date? {
  // It's the date that's written, from 49 years ago to 50 years ahead.
  claim if result is some(date) {
    chars.size == 6
      and spells(chars[..2], date.year % 100)
      and spells(chars[2..4], date.month)
      and spells(chars[4..], date.day)
      and today.year - 49 <= date.year <= today.year + 50
  }

  [y1, y2, m1, m2, d1, d2] = chars else return none
  Date.of(year_up_to(today.year + 50, try pair(y1, y2)), try pair(m1, m2), try pair(d1, d2))
}

// Doc 9303 asks for fillers in an unknown month or day, and some issuers write zeros.
fn is_unknown(tens: Char, ones: Char) -> Bool { tens == ones and tens is '<' | '0' }

fn pair(tens: Char, ones: Char) -> Pair? { 10 * (try tens.to_digit(10)) + (try ones.to_digit(10)) }

// The last year, up to the latest, that ends in the given two digits.
fn year_up_to(latest: time.Year, ending: Pair) -> Int { latest - (latest - ending).floor_mod(100) }

spec fn spells(chars: [Char], number: Int) -> Bool {
  chars is [tens, ones]
    and Int(tens) == Int('0') + number / 10
    and Int(ones) == Int('0') + number % 10
}
