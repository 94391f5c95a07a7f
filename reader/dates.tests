const today = Date { year: 2027, month: 1, day: 8 }

fn born(text: Str) -> (Int?, Int?, Int?)? {
  date = try birth_date(text.char_list(), today)
  (date.year, date.month, date.day)
}

fn expires(text: Str) -> Text? { expiry_date(text.char_list(), today).map(date => "{date}") }

test born {
  "740812" => (1974, 8, 12)
  "270108" => (2027, 1, 8)
  "270109" => (1927, 1, 9)
  "000229" => (2000, 2, 29)
  "74<<<<" => (1974, none, none)
  "740000" => (1974, none, none)
  "7408<<" => (1974, 8, none)
  "27<<<<" => (2027, none, none)
  "<<0229" => (none, 2, 29)
  "<<<<<<" => (none, none, none)
  "<<0230" => none
  "010229" => none
  "741312" => none
  "74<<32" => none
  "74<812" => none
  "<40812" => none
  "74O812" => none
}

test expires {
  "120415" => "2012-04-15"
  "961210" => "1996-12-10"
  "771231" => "2077-12-31"
  "780101" => "1978-01-01"
  "280229" => "2028-02-29"
  "290229" => none
  "300400" => none
  "30<<<<" => none
}

test "the birth date of anyone under 100 reads back" (now: Today, age_in_days: u16) {
  date = now.plus_days(-(age_in_days % 36_500)) else panic("it's within a century of today")
  written = (date.year % 100).zero_pad(2) + date.month.zero_pad(2) + date.day.zero_pad(2)
  expected = BirthDate { year: date.year, month: date.month, day: date.day }
  expect birth_date(written.char_list(), now) == expected
}
