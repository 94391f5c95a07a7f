fn parsed(code: Str) -> Text? { parse(code.char_list()) }

test parsed {
  "NLD" => "NLD"
  "ZWE" => "ZWE"
  "D<<" => "D"
  "XXA" => "XXA"
  "NLO" => none
  "<<<" => none
}

expect known.all(code => code.size == 3)
expect iso_3166.words().count() == 249
