fn digit_of(text: Str) -> Int { of(text.char_list()) }

fn stripped(text: Str) -> Text? { strip(text.char_list()).map(body => Text.from_chars(body)) }

// The worked examples of Doc 9303.
test digit_of {
  "520727"                                  => 3
  "AB2134<<<"                               => 5
  "L898902C3"                               => 6
  "HA672242<658022549601086<<<<<<<<<<<<<<0" => 8
}

test stripped {
  "5207273" => "520727"
  "5207274" => none
  "<<<<<<0" => "<<<<<<"
  "<<<<<<<" => none
  ""        => none
}

test "a letter is never a check digit, even if its value ends in the right one" {
  expect stripped("L898902C3G") is none
}

test "any one wrong digit is noticed" {
  index = each(0..6)
  wrong = each("0123456789".char_list())
  var chars = "5207273".char_list()
  is_changed = chars[index] != wrong
  chars[index] = wrong
  expect (strip(chars) is none) == is_changed
}
