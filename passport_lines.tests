import ./reader/specimens

const today = Date { year: 2027, month: 1, day: 8 }

fn scanned(scan: Str) -> Document { read_document(scan, today) }

test "a clean passport is read in full" {
  expect scanned(specimens.td3) == Document {
    layout: :td3,
    document_code: :unchecked("P"),
    issuing_state: :unchecked("UTO"),
    name: :unchecked(Name {
      surname: "ERIKSSON",
      given_names: "ANNA MARIA",
      may_be_cut_short: false,
    }),
    number: :verified("L898902C3"),
    nationality: :unchecked("UTO"),
    birth_date: :verified(BirthDate { year: 1974, month: 8, day: 12 }),
    sex: :unchecked(:female),
    expiry_date: :verified(Date { year: 2012, month: 4, day: 15 }),
    optional_data: :verified(["ZE184226B"]),
  }
}

test "a card is read like a passport" {
  card = scanned(each(specimens.td1, specimens.td2))
  passport = scanned(specimens.td3)
  expect card.document_code == :unchecked("I") and card.number == :verified("D23145890")
  expect card.name == passport.name and card.nationality == passport.nationality
  expect card.birth_date == passport.birth_date and card.expiry_date == passport.expiry_date
}

test "a visa's optional data is unchecked" {
  visa = scanned(specimens.mrv_a)
  expect visa.number == :verified("L8988901C")
  expect visa.optional_data == :unchecked(["6ZE184226B"])
}

test "a field that fails its checks is returned as it was scanned" {
  visa = scanned(specimens.mrv_b.replace("4009078", "4009018"))
  expect visa.birth_date == :unreadable("4009018")
  expect visa.expiry_date == :verified(Date { year: 1996, month: 12, day: 10 })
}

test "text with no known layout is refused" {
  expect scanned("PASSPORT") fails UnknownLayout { line_lengths: [8] }
}
