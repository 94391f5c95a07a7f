import ./specimens

fn scanned_fields(scan: Str) -> Text {
  zone = Zone.of(scan)
  of(zone)
    .sorted_by(slot => Int(slot.field))
    .filter(slot => slot.field != :name)
    .map(slot => Text.from_chars(slot.scanned))
    .join(" ")
}

test scanned_fields {
  specimens.td1             => "I< UTO D231458907 UTO 7408122 F 1204159 <<<<<<<<<<<<<<<<<<<<<<<<<< 6"
  specimens.td2             => "I< UTO D231458907 UTO 7408122 F 1204159 <<<<<<< 6"
  specimens.td3             => "P< UTO L898902C36 UTO 7408122 F 1204159 ZE184226B<<<<<1 0"
  specimens.mrv_a           => "V< UTO L8988901C4 XXX 4009078 F 9612109 6ZE184226B<<<<<<"
  specimens.mrv_b           => "V< UTO L8988901C4 XXX 4009078 F 9612109 <<<<<<<<"
  specimens.td2_long_number => "I< UTO D23145890<7349 UTO 7408122 F 1204159 <<< 2"
}

test "every position belongs to exactly one field" {
  zone = Zone.of(each(specimens.all))
  expect of(zone).flat_map(slot => slot.positions).sorted() == span(0, zone.chars.size)
}
