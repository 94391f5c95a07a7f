import ./specimens

test "each specimen has its own layout" {
  layouts = specimens.all.map(scan => Zone.of(scan).layout)
  expect layouts == [:td1, :td2, :td3, :mrv_a, :mrv_b, :td1, :td2]
}

test "spaces, blank lines and carriage returns are dropped" {
  untidy = "\n  " + specimens.td3.replace("<<", "< <").replace("\n", "\t\r\n\r\n") + "\n"
  expect Zone.of(untidy) == Zone.of(specimens.td3)
}

test "a byte order mark is dropped, and doesn't stand in for a character" {
  expect Zone.of("\u{feff}" + specimens.td3) == Zone.of(specimens.td3)
  expect Zone.of("\u{feff}" + specimens.td3[1..]).name_line == :lengthened(1)
  expect Zone.of("\u{feff}" + specimens.td1[1..]) fails UnknownLayout { line_lengths: [29, 30, 30] }
}

test "a character counts as one, however many bytes it has" {
  expect Zone.of(specimens.td3.replace("ANNA", "ÅNNA")).layout == :td3
}

test "lines of any other length are refused" {
  expect Zone.of("") fails UnknownLayout { line_lengths: [] }
  expect Zone.of(specimens.td3.replace("L898", "L88")) fails UnknownLayout {
    line_lengths: [44, 43],
  }

  expect Zone.of(specimens.td3.replace("\n", "")) fails UnknownLayout { line_lengths: [88] }
  expect Zone.of(specimens.td2 + "\nPASSPORT") fails UnknownLayout { line_lengths: [36, 36, 8] }
}

test "spaces don't count toward a miscount, and nor do bytes" {
  scan = specimens.td3.replace("ANNA<MARIA<<<<<", "ÅNNA<MARIA     ")
  expect Zone.of(scan).name_line == :lengthened(5)
  expect Zone.of(specimens.td3.replace("\n", " < < < < < \r\n\n")).name_line == :shortened(5)
}

test "a card that has lost a whole line is refused" {
  lines = specimens.td1.lines()
  expect Zone.of(lines[..2].join("\n")) fails UnknownLayout { line_lengths: [30, 30] }
}
