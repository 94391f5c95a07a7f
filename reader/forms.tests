fn flaw_of(letter: Str, issuer: Str, pattern: Str) -> Flaw? {
  Form { letter, issuer, pattern }.flaw()
}

test flaw_of {
  "P", "GBR", "#########"  => none
  "V", "D", "?"            => none
  "I", "UTO", "AZ09#@?"    => none
  "A", "DEU", "K"          => none
  "C", "XXA", "0"          => none
  "X", "GBR", "###"        => :letter
  "p", "GBR", "###"        => :letter
  "P<", "GBR", "###"       => :letter
  "", "GBR", "###"         => :letter
  "P", "GB", "###"         => :issuer
  "P", "ZZZ", "###"        => :issuer
  "P", "D<<", "###"        => :issuer
  "P", "GBRX", "###"       => :issuer
  "P", "", "###"           => :issuer
  "P", "GBR", "##a"        => :pattern
  "P", "GBR", "##<##"      => :pattern
  "P", "GBR", "## ##"      => :pattern
  "P", "GBR", "##É"        => :pattern
  "P", "GBR", "##########" => :pattern
  "P", "GBR", ""           => :pattern
}

const sound = Form { letter: "P", issuer: "GBR", pattern: "#########" }

test "the first bad form is named, counting from 1" {
  expect check_forms([
    sound,
    Form { ..sound, issuer: "GB" },
    Form { ..sound, letter: "X" },
  ]) fails :bad_form(BadForm { position: 2, flaw: :issuer })
}

test "a list may have up to 1,000 forms, counting repeats" {
  expect check_forms(List.filled(each(0, 1, 1_000), sound)) succeeds
  expect check_forms(List.filled(1_001, each(sound, Form {
    ..sound,
    letter: "X",
  }))) fails :too_many(1_001)
}
