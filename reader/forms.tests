fn flaw_of(letter: Str, issuer: Str, pattern: Str) -> Flaw? {
  Form { letter, issuer, pattern }.flaw()
}

test flaw_of {
  "P", "GBR", "#########"  => none
  "V", "D", "?"            => none
  "I", "UTO", "AZ09#@?"    => none
  "A", "DEU", "K"          => none
  "C", "XXA", "0"          => none
  "X", "GBR", "###"        => :letter
  "p", "GBR", "###"        => :letter
  "P<", "GBR", "###"       => :letter
  "", "GBR", "###"         => :letter
  "P", "GB", "###"         => :issuer
  "P", "ZZZ", "###"        => :issuer
  "P", "D<<", "###"        => :issuer
  "P", "GBRX", "###"       => :issuer
  "P", "", "###"           => :issuer
  "P", "GBR", "##a"        => :pattern
  "P", "GBR", "##<##"      => :pattern
  "P", "GBR", "## ##"      => :pattern
  "P", "GBR", "##É"        => :pattern
  "P", "GBR", "##########" => :pattern
  "P", "GBR", ""           => :pattern
}

const sound = Form { letter: "P", issuer: "GBR", pattern: "#########" }

test "the first bad form is named, counting from 1" {
  expect check_forms([
    sound,
    Form { ..sound, issuer: "GB" },
    Form { ..sound, letter: "X" },
  ]) fails :bad_form(BadForm { position: 2, flaw: :issuer })
}

test "a list may have up to 1,000 forms, counting repeats" {
  expect check_forms(List.filled(each(0, 1, 1_000), sound)) succeeds
  expect check_forms(List.filled(1_001, each(sound, Form {
    ..sound,
    letter: "X",
  }))) fails :too_many(1_001)
}

fn has_pattern(pattern: Str, field: Str) -> Bool { fits_any([pattern], field.char_list()) }

test has_pattern {
  "#########", "5364013723" => true
  "#########", "53G4013723" => false
  "#########", "53640137<3" => false
  "L@######", "LH123457<2"  => true
  "L@######", "MH123457<2"  => false
  "L@######", "L0123457<2"  => false
  "L@######", "LH123457K2"  => false
  "L@######", "LH123457<<"  => false
  "??7", "A17<<<<<<0"       => true
  "??7", "A18<<<<<<0"       => false
  "??7", "A<7<<<<<<0"       => false
  "??7", "A17<<<<<K0"       => false
}

// The field is filled up with 7s, which have no look-alikes, and those are left out of the answer.
fn listed(patterns: Str, scanned: Str, guesses: Guesses) -> Text {
  found =
    allowed(patterns.words().map(word => "{word}"), scanned.pad_end(10, '7').char_list(), guesses)
  found.map(chars => Text.from_chars(chars).replace("7", "")).sorted().join(" ")
}

test listed {
  "#########", "OS", 0                    => "05"
  "@########", "5", 0                     => "S"
  "D########", "0", 0                     => "D"
  "D########", "O", 0                     => "D"
  "D########", "1", 2                     => ""
  "#", "3KKKKKKKKO", 0                    => "3<<<<<<<<0"
  "@########", "0", 0                     => ""
  "@########", "0", 1                     => "D O Q"
  "@########", "O", 0                     => "O"
  "?########", "K", 2                     => "K"
  "??#######", "S8", 1                    => "58 S8 SB"
  "######### @########", "6", 0           => "6 G"
  "######### ?######## 6########", "G", 1 => "6 G"
  "D@####### @D#######", "00", 0          => ""
}
