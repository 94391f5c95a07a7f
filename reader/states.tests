import codec
import sha256

fn parsed(code: Str) -> Text? { parse(code.char_list()) }

test parsed {
  "NLD" => "NLD"
  "ZWE" => "ZWE"
  "D<<" => "D"
  "XXA" => "XXA"
  "NLO" => none
  "<<<" => none
}

expect known.all(code => code.size == 3)
expect iso_3166.words().count() == 249

// The digest is of the codes in Debian's iso-codes 4.15, in order and separated by spaces.
test "no code of ISO 3166 is mistyped" {
  digest = sha256.sha256(iso_3166.words().list().join(" "))
  expect codec.hex(digest) == "9b9a41be481859e4c888e5d9dd5f7ca55bb3b3050529266723ff5cc0d8b98fca"
}
