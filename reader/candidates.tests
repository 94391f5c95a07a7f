fn listed(scanned: Str, kind: Kind, guesses: Guesses) -> Text {
  found = allowed(scanned.char_list(), List.filled(scanned.size, kind), guesses)
  found.map(chars => Text.from_chars(chars)).sorted().join(" ")
}

test listed {
  "74O8I2", :digit, 0         => "740812"
  "74O8I2", :digit, 2         => "740812"
  "74X812", :digit, 2         => ""
  "74KK", :digit_or_filler, 0 => "74<<"
  "E5P", :letter_or_filler, 0 => "ESP"
  "P0L", :letter_or_filler, 0 => ""
  "P0L", :letter_or_filler, 1 => "PDL POL PQL"
  "B75<", :anything, 0        => "B75<"
  "B75<", :anything, 1        => "875< B75< B7S<"
  "B75<", :anything, 2        => "875< 87S< B75< B7S<"
}

test "the longest and most doubtful field has about 3,000 candidates" {
  found = allowed(List.filled(26, '0'), List.filled(26, Kind.anything), 2)
  expect found.size == 1 + 26 * 3 + 325 * 9
  expect Set.of(found).size == found.size
}
