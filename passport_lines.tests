import ./reader/specimens
import ./tests/helpers { described, scanned, two_lines }
import ./tests/issuer { today }

test "a clean passport is read in full" {
  expect scanned(specimens.td3) == Document {
    layout: :td3,
    document_code: :unchecked("P"),
    issuing_state: :unchecked("UTO"),
    name: :unchecked(Name {
      surname: "ERIKSSON",
      given_names: "ANNA MARIA",
      may_be_cut_short: false,
    }),
    number: :verified("L898902C3"),
    nationality: :unchecked("UTO"),
    birth_date: :verified(BirthDate { year: 1974, month: 8, day: 12 }),
    sex: :unchecked(:female),
    expiry_date: :verified(Date { year: 2012, month: 4, day: 15 }),
    optional_data: :verified(["ZE184226B"]),
    repairs: [],
    blind_spots: [
      Swap { field: :optional_data, line: 2, column: 36, scanned: '6', replacement: 'G' },
    ],
  }
}

test "a card is read like a passport" {
  card = scanned(each(specimens.td1, specimens.td2))
  passport = scanned(specimens.td3)
  expect card.document_code == :unchecked("I") and card.number == :verified("D23145890")
  expect card.name == passport.name and card.nationality == passport.nationality
  expect card.birth_date == passport.birth_date and card.expiry_date == passport.expiry_date
}

test "a visa's optional data is unchecked" {
  visa = scanned(specimens.mrv_a)
  expect visa.number == :verified("L8988901C")
  expect visa.optional_data == :unchecked(["6ZE184226B"])
}

test "a field that fails its checks is returned as it was scanned" {
  visa = scanned(specimens.mrv_b.replace("4009078", "4009018"))
  expect visa.birth_date == :unreadable("4009018")
  expect visa.expiry_date == :verified(Date { year: 1996, month: 12, day: 10 })
}

test "text with no known layout is refused" {
  expect scanned("PASSPORT") fails UnknownLayout { line_lengths: [8] }
}

test "letters in a date are repaired by their type, without a guess" {
  passport = read_document(specimens.td3.replace("7408122", "74OBI2Z"), today, 0)
  expect passport.birth_date == :repaired(BirthDate { year: 1974, month: 8, day: 12 })
  expect described(passport.repairs)
    == ["birth_date 2:16 O>0", "birth_date 2:17 B>8", "birth_date 2:18 I>1", "birth_date 2:20 Z>2"]
}

test "a date isn't repaired if its check digit then fails" {
  passport = scanned(specimens.td3.replace("7408122", "74O8132"))
  expect passport.birth_date == :unreadable("74O8132") and passport.repairs == []
}

test "a number is repaired when one candidate passes" {
  scan = specimens.td3.replace("L898902C3", "L8989O2C3")
  expect scanned(scan).number == :repaired("L898902C3")
  expect described(scanned(scan).repairs) == ["number 2:6 O>0"]
  expect read_document(scan, today, 0).number == :unreadable("L8989O2C36")
}

test "a number is left alone when several candidates pass" {
  passport = scanned(specimens.td3.replace("L898902C3", "LB98902C3"))
  expect passport.number == :ambiguous(["L898902C3", "LB9B902C3", "LB9890ZC3"])
  expect passport.repairs == []
}

test "a second guess can make a number ambiguous" {
  scan = specimens.td2.replace("D23145890", "D2314589O")
  expect read_document(scan, today, 1).number == :repaired("D23145890")
  expect read_document(scan, today, 2).number is :ambiguous([_, _, _, _])
}

test "codes are repaired, and stay unchecked" {
  card = scanned(specimens.td1.replace("I<UTO", "1<NL0").replace("9UTO", "9GB0"))
  expect card.document_code == :unchecked("I") and card.issuing_state == :unchecked("NLD")
  expect card.nationality == :ambiguous(["GBO", "GBD"])
  expect described(card.repairs) == ["document_code 1:1 1>I", "issuing_state 1:5 0>D"]
}

test "a name is repaired, and stays unchecked" {
  card = scanned(
    specimens.td1.replace("ERIKSSON", "ERIKSS0N").replace("MARIA<<<<<<<<<<", "MARIA<<<<<<<<<K")
  )
  expect card.name == scanned(specimens.td1).name
  expect described(card.repairs) == ["name 3:7 0>O", "name 3:30 K><"]
}

test "a name that can't be mended has no repairs" {
  card = scanned(specimens.td1.replace("ERIKSSON", "ER1K3SON"))
  expect card.name == :unreadable("ER1K3SON<<ANNA<MARIA<<<<<<<<<<") and card.repairs == []
}

test "nothing is verified or repaired if the composite digit fails" {
  passport = scanned(specimens.td3.replace("L898902C3", "L8989O2C3").replace("<10", "<17"))
  expect passport.number == :unconfirmed(["L898902C3"])
  expect passport.expiry_date == :unconfirmed([Date { year: 2012, month: 4, day: 15 }])
  expect passport.nationality == :unchecked("UTO") and passport.repairs == []
}

test "the composite digit catches a wrong date that passes its own digit" {
  expect scanned(specimens.td3.replace("7408122", "8408129")).birth_date is :unconfirmed(_)
}

test "an unreadable field leaves the others unconfirmed" {
  passport = scanned(specimens.td3.replace("7408122", "74?8122"))
  expect passport.birth_date == :unreadable("74?8122")
  expect passport.number == :unconfirmed(["L898902C3"])
}

test "an ambiguous number doesn't keep the dates from being verified" {
  expect scanned(specimens.td3.replace("L898902C3", "LB98902C3")).birth_date is :verified(_)
}

test "the composite digit can be repaired itself" {
  passport = scanned(specimens.td3.replace("<10", "<1O"))
  expect passport.number == :verified("L898902C3")
  expect described(passport.repairs) == ["composite_digit 2:44 O>0"]
}

test "a card's optional data is verified or repaired by the composite digit" {
  card = specimens.td1.replace("UTO<<<<<<<<<<<6", "UTO407<<<<<<<<1")
  expect scanned(card).optional_data == :verified(["", "407"])
  expect scanned(card.replace("O407", "O4O7")).optional_data == :repaired(["", "407"])
}

const sound_card = """
  I<UTO533401372059150070270<<<<
  8803115M3106028UTO<<<<<<<<<<<6
  SMITH<<JOHN<<<<<<<<<<<<<<<<<<<
  """

const card_expiry = Date { year: 2031, month: 6, day: 2 }

fn expect_unconfirmed(card: Document, birth_year: Int) {
  expect card.birth_date == :unconfirmed([BirthDate { year: birth_year, month: 3, day: 11 }])
  expect card.number == :unconfirmed(["533401372"])
  expect card.expiry_date == :unconfirmed([card_expiry])
}

test "a guess at a card's optional data doesn't verify a wrong birth date" {
  scan = sound_card.replace("880311", "000311")
  for guesses in 0..=2 {
    expect_unconfirmed(read_document(scan, today, guesses), 2000)
  }

  expect scanned(scan).optional_data == :repaired(["59150Q70270", ""])
  expect described(scanned(scan).repairs) == ["optional_data 1:21 0>Q"]
  wider = read_document(scan, today, 2)
  expect wider.optional_data is :ambiguous(_) and wider.repairs == []
}

test "a guess at a larger card's optional data doesn't verify one either" {
  card = scanned("I<UTOSMITH<<JOHN<<<<<<<<<<<<<<<<<<<<\n5334013720UTO0003115M310602859150071")
  expect_unconfirmed(card, 2000)
  expect card.optional_data == :repaired(["5915O07"])
  expect described(card.repairs) == ["optional_data 2:33 0>O"]
}

test "a card's number is repaired if its optional data passes as it was scanned" {
  expect scanned(sound_card).number == :verified("533401372")
  card = scanned(sound_card.replace("533401", "5334O1"))
  expect card.number == :repaired("533401372") and described(card.repairs) == ["number 1:10 O>0"]
  expect card.birth_date == :verified(BirthDate { year: 1988, month: 3, day: 11 })
  expect card.expiry_date == :verified(card_expiry)
  expect card.optional_data == :verified(["59150070270", ""])
}

test "a card's number isn't repaired if its optional data needs a guess too" {
  card = scanned(sound_card.replace("533401", "5334O1").replace("5915", "S915"))
  expect_unconfirmed(card, 1988)
  expect card.optional_data
    == :ambiguous([["59150070270", ""], ["S9150D70270", ""], ["S9150070Z70", ""]])
  expect card.repairs == []
}

test "a number that a guess at the optional data leaves unconfirmed has no blind spots" {
  scan = sound_card.replace("5334013720", "6334013727").replace("<6", "<2")
  expect described(scanned(scan).blind_spots) == ["number 1:6 6>G"]
  card = scanned(scan.replace("5915", "S915"))
  expect card.number == :unconfirmed(["633401372"]) and card.blind_spots == []
}

test "a guess at the optional data doesn't keep the composite digit from being repaired" {
  card = scanned(sound_card.replace("880311", "000311").replace("<6", "<G"))
  expect described(card.repairs) == ["optional_data 1:21 0>Q", "composite_digit 2:30 G>6"]
}

test "a card's number can run on into its optional data" {
  card = scanned(each(specimens.td1_long_number, specimens.td2_long_number))
  expect card.number == :verified("D23145890734")
  expect card.optional_data is :verified([""] | ["", ""])
}

test "a long number's marker may be read as K" {
  card = read_document(specimens.td1_long_number.replace("0<7", "0K7"), today, 0)
  expect card.number == :repaired("D23145890734")
  expect described(card.repairs) == ["number 1:15 K><"]
}

// The number is D23145890734, and the filler after its check digit, 9, was read as K.
fn with_k_for_its_end(optional_data: Str, composite_digit: Str) -> Text {
  specimens.td1_long_number
    .replace("7349<<<<<<<<<<<", "7349K{optional_data.pad_end(10, '<')}")
    .replace("<6", "<{composite_digit}")
}

test "a K that could be a long number's end is a blind spot, if the longer number passes too" {
  card = scanned(with_k_for_its_end("127", "6"))
  expect card.number == :verified("D231458907349K12")
  expect described(card.blind_spots) == ["number 1:20 K><"]
}

test "a long number isn't repaired if a K could be its end" {
  // O231458907349K13 would pass both check digits.
  card = scanned(with_k_for_its_end("13I", "0"))
  expect card.number == :unreadable("D23145890<7349K13I") and card.repairs == []
  expect card.optional_data is :unconfirmed(_)
  expect scanned(with_k_for_its_end("", "6")).number == :unreadable("D23145890<7349K")
}

test "a long number isn't repaired if a K could be its end, even with no guess to spare" {
  // The one guess goes on the B. D23145B907349KI0 would pass both check digits too.
  scan = with_k_for_its_end("101", "4").replace("5890", "5B90")
  expect scanned(scan).number == :unreadable("D23145B90<7349K101")

  // The number is 376602282980. Making the last G a 6 takes no guess, and would pass too.
  other = specimens.td1_long_number.replace("D23145890<7349<<<<<", "376602282<9809KMJNG")
  expect read_document(other, today, 0).number == :unreadable("376602282<9809KMJNG")
}

test "a long number that really has a K isn't repaired either, if it could end there" {
  // The number is EWWXMVL8GQKM, but EWWXMVLBG with 0 for its check digit would pass too.
  card = scanned("I<UTOERIKSSON<<ANNA<MARIA<<<<<<<<<<<\nEWWXMVLBG<ESP2907217M3101311QKM5<Q53")
  expect card.number == :unreadable("EWWXMVLBG<QKM5")
  expect card.birth_date == :unconfirmed([BirthDate { year: 1929, month: 7, day: 21 }])
}

test "a K that can't be a long number's end doesn't stop a repair" {
  card = scanned(specimens.td1_long_number.replace("7349", "AK4I").replace("<6", "<8"))
  expect card.number == :repaired("D23145890AK4") and card.blind_spots == []

  // It takes a guess for the number to pass with this 3 as its check digit.
  scan = specimens.td1_long_number.replace("7349", "3K4Z").replace("<6", "<0")
  strict = read_document(scan, today, 0)
  expect strict.number == :repaired("D231458903K4") and strict.blind_spots == []
  expect scanned(scan).number == :unreadable("D23145890<3K4Z")
}

test "a K in a blank personal number is repaired, unless the check digit would hide it" {
  blank = specimens.td3.replace("ZE184226B<<<<<10", "<<<<<<<<<<<<<<<8")
  expect scanned(blank.replace("<8", "K8")).optional_data == :repaired([""])
  expect scanned(blank.replace("<<8", "K<8")).optional_data == :repaired([""])
  hidden = scanned(blank.replace("<<8", "K08"))
  expect hidden.optional_data == :verified(["K"])
  expect described(hidden.blind_spots) == ["optional_data 2:42 K><"]
}

test "the composite digit can choose among a long number's candidates" {
  // Several pass the number's own digit, but the marker shifts the weights of the composite one.
  scan = specimens.td1_long_number.replace("7349", "7S45")
  expect scanned(scan).number == :repaired("D23145890754")
  expect scanned(scan.replace("<6", "<?")).number is :unconfirmed([_, _, _])
}

test "optional data that may be misread doesn't choose among a long number's candidates" {
  // The number is 388823137206, and the optional data 40210967239. Each has one look-alike.
  card = scanned("""
    I<UTO3888Z3137<2061<<<<<<<<<<<
    7408122F3204153UTO4021O9672397
    ERIKSSON<<ANNA<MARIA<<<<<<<<<<
    """)
  expect card.number is :ambiguous(numbers) and numbers.has("388823137206")
  expect card.optional_data is :ambiguous(all) and all.has(["", "40210967239"])
  expect card.repairs == []
}

test "a number with a filler for its check digit, and nothing more, is unreadable" {
  expect scanned(specimens.td1.replace("8907", "890<")).number == :unreadable("D23145890<")
}

test "a misreading that the check digits can't notice is listed as a blind spot" {
  passport = scanned(specimens.td3.replace("226B<<", "22GBK<"))
  expect passport.optional_data == :verified(["ZE18422GBK"])
  expect described(passport.blind_spots) == ["optional_data 2:36 G>6", "optional_data 2:38 K><"]
}

test "a 6 in a date or a check digit isn't a blind spot, and nor is one in an unchecked field" {
  expect scanned(each(specimens.td1, specimens.mrv_a)).blind_spots == []
}

// The second line of a sound passport, which has no blind spot.
const utopian = "5334013720UTO8803115M3106028<<<<<<<<<<<<<<04"

test "given names that join the surname have a blind spot, whatever the limit on guesses" {
  passport = read_document(two_lines("P<UTOSMITH<KJOHN<PAUL", utopian), today, each(0, 1, 2))
  expect passport.name
    == :unchecked(Name { surname: "SMITH KJOHN PAUL", given_names: "", may_be_cut_short: false })
  expect described(passport.blind_spots) == ["name 1:12 K><"] and passport.repairs == []
}

// The columns of the blind spots in a passport that has no repairs.
fn blind_columns(first_line: Str) -> List<Int> {
  passport = scanned(two_lines(first_line, utopian))
  expect passport.repairs == []
  passport.blind_spots.map(spot => Int(spot.column))
}

test blind_columns {
  "P<UTOERIKSSONK<ANNA"                          => [14]
  "P<UTOSMITHKKJOHN"                             => [11, 12]
  "P<UTOMALIK"                                   => [10]
  "P<UTOSUKARNO"                                 => []
  "P<D<<KRAUS"                                   => []
  "P<UTOCLARK<<KATE"                             => []
  "P<UTOSMITH<<JOHNK<PAUL"                       => []
  "P<UTOSM1TH<KJ?HN"                             => []
  "P<UTOWOLFESCHLEGELSTEINHAUSENBERGERDORFFWELK" => []
}

test "a name's blind spots are in reading order with the others, and its repairs are kept" {
  card = scanned(
    with_k_for_its_end("127", "6").replace("ERIKSSON<<ANNA<MARIA<<<<", "ER1KSSONK<ANNA<MARIA<<<K")
  )
  expect described(card.blind_spots) == ["number 1:20 K><", "name 3:9 K><"]
  expect described(card.repairs) == ["name 3:3 1>I", "name 3:24 K><"]
  passport = scanned(specimens.td3.replace("ERIKSSON<<", "ERIKSSON<K"))
  expect described(passport.blind_spots) == ["name 1:15 K><", "optional_data 2:36 6>G"]
}

test "two look-alikes that cancel out aren't a blind spot" {
  visa = scanned(specimens.mrv_b.replace("L8988901C4", each("XY10023454", "XY1OO23454")))
  expect visa.number is :verified(_) and visa.blind_spots == []
}

test "an issuer's departure from Doc 9303 has no special case" {
  expect scanned(specimens.td1.replace("I<UTO", "C1UTO")).document_code == :unchecked("CI")
  expect scanned(specimens.td1.replace("I<UTO", "C2UTO")).document_code == :unchecked("CZ")
  visa = scanned(specimens.mrv_b.replace("4009078F9612109", "0000000F9912315"))
  expect visa.birth_date == :verified(BirthDate { year: 2000, month: none, day: none })
  expect visa.expiry_date == :verified(Date { year: 1999, month: 12, day: 31 })

  // This long number's check digit counts the filler, as some Belgian ones do.
  belgian = specimens.td1_long_number.replace("D23145890<7349", "397473794<7433")
  expect scanned(belgian).number == :unreadable("397473794<7433")
}
