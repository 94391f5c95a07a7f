import ./specimens

test "each specimen has its own layout" {
  layouts = specimens.all.map(scan => Zone.of(scan).layout)
  expect layouts == [:td1, :td2, :td3, :mrv_a, :mrv_b, :td1, :td2]
}

test "spaces, blank lines and carriage returns are dropped" {
  untidy = "\n  " + specimens.td3.replace("<<", "< <").replace("\n", "\t\r\n\r\n") + "\n"
  expect Zone.of(untidy) == Zone.of(specimens.td3)
}

test "a byte order mark is dropped, and doesn't stand in for a character" {
  expect Zone.of("\u{feff}" + specimens.td3) == Zone.of(specimens.td3)
  expect Zone.of("\u{feff}" + specimens.td3[1..]) fails UnknownLayout { line_lengths: [43, 44] }
}

test "a character counts as one, however many bytes it has" {
  expect Zone.of(specimens.td3.replace("ANNA", "ÅNNA")).layout == :td3
}

test "lines of any other length are refused" {
  expect Zone.of("") fails UnknownLayout { line_lengths: [] }
  expect Zone.of(specimens.td3.replace("ANNA", "ANA")) fails UnknownLayout {
    line_lengths: [43, 44],
  }

  expect Zone.of(specimens.td3.replace("\n", "")) fails UnknownLayout { line_lengths: [88] }
  expect Zone.of(specimens.td2 + "\nPASSPORT") fails UnknownLayout { line_lengths: [36, 36, 8] }
}
