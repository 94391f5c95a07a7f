const today = Date { year: 2027, month: 1, day: 8 }

fn accepts(format: Format, text: Str) -> Bool { passes(format, text.char_list(), today) }

test accepts {
  :document_code, "P<"                => true
  :document_code, "AC"                => true
  :document_code, "1D"                => false
  :document_code, "F<"                => false
  :number, "L898902C36"               => true
  :number, "L898902C37"               => false
  :number, "<<<<<<<<<0"               => false
  :number, "AB2134?<<5"               => false
  :birth_date, "7408122"              => true
  :birth_date, "7408123"              => false
  :birth_date, "74<<<<1"              => true
  :expiry_date, "1204159"             => true
  :expiry_date, "1204158"             => false
  :expiry_date, "1213153"             => false
  :sex, "X"                           => true
  :sex, "H"                           => false
  :personal_number, "ZE184226B<<<<<1" => true
  :personal_number, "ZE184226B<<<<<<" => false
  :personal_number, "<<<<<<<<<<<<<<<" => true
  :personal_number, "<<<<<<<<<<<<<<0" => true
  :personal_number, "<<<<<<<<<<<<<<1" => false
  :free_text, "ab"                    => false
  :digit, "<"                         => false
}

test "a number loses its padding, and keeps a filler inside it" {
  expect number("AB2134<<<5".char_list()) == "AB2134"
  expect number("AB<2134<<1".char_list()) == "AB<2134"
}

test "a card's two places for optional data are kept apart" {
  chars = "123456789012345ABC<<<<<<<<".char_list()
  expect optional_data(:td1, chars) == ["123456789012345", "ABC"]
}
