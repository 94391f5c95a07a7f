// Reads numbers by their issuers' forms.

import time { Date }
import ../passport_lines { Document, read_document, read_document_with_forms }
import ../reader/candidates { Guesses }
import ../reader/dates { BirthDate }
import ../reader/forms { BadForm, Form }
import ../reader/layout { UnknownLayout }
import ./helpers { british, described, two_lines }
import ./issuer { today }

fn form(line: Str) -> Form {
  [letter, state, pattern] = line.split(' ').list() else panic("a form has three parts")
  Form { letter, issuer: state, pattern }
}

const listed: List<Form> = [
  form("P GBR #########"),
  form("P USA #########"),
  form("P USA @########"),
  form("P NZL L@######"),
  form("P PHL @@#######"),
  form("P AUS PD#######"),
  form("I UTO #########"),
]

const born = BirthDate { year: 1988, month: 3, day: 11 }
const expires = Date { year: 2031, month: 6, day: 2 }

// John Smith's passport, issued by the state that this second line gives as his nationality.
fn own_passport(second_line: Str) -> Text {
  two_lines("P<{second_line[10..13]}SMITH<<JOHN", second_line)
}

fn read_with_listed(scan: Str, guesses: Guesses = 1) -> Document {
  read_document_with_forms(scan, today, guesses, listed)
}

fn Document.has_verified_dates(self) -> Bool {
  @birth_date == :verified(born) and @expiry_date == :verified(expires)
}

fn Document.has_unconfirmed_dates(self) -> Bool {
  @birth_date is :unconfirmed([_]) and @expiry_date == :unconfirmed([expires])
}

fn expect_repair(document: Document, number: Str, repairs: [Text]) {
  expect document.number == :repaired(number) and described(document.repairs) == repairs
  expect document.number_form == :in_form and document.blind_spots == []
  expect document.has_verified_dates()
}

test "a number that fits its form has no blind spot that the form rules out" {
  document = read_with_listed(own_passport(british))
  expect document.number == :verified("536401372") and document.number_form == :in_form
  expect document.repairs == [] and document.blind_spots == [] and document.has_verified_dates()
}

test "a swap that a form forces takes no guess" {
  expect_repair(read_with_listed(own_passport(british.replace("536", "53G"))), "536401372", [
    "number 2:3 G>6",
  ])
  expect_repair(
    read_with_listed(own_passport(british.replace("53640", "S364O")), each(0, 1)),
    "536401372",
    ["number 2:1 S>5", "number 2:5 O>0"],
  )
  expect_repair(
    read_with_listed(own_passport("P012345672AUS8803115M3106028<<<<<<<<<<<<<<00"), each(0, 1)),
    "PD1234567",
    ["number 2:2 0>D"],
  )
}

test "a number that passes its digit is repaired if it fits no form" {
  expect_repair(
    read_with_listed(own_passport("XY1OO23454PHL8803115M3106028<<<<<<<<<<<<<<06")),
    "XY1002345",
    ["number 2:4 O>0", "number 2:5 O>0"],
  )
  expect_repair(
    read_with_listed(own_passport("LH123457K2NZL8803115M3106028<<<<<<<<<<<<<<00")),
    "LH123457",
    ["number 2:9 K><"],
  )
}

const american = "6344016729USA8803115M3106028<<<<<<<<<<<<<<06"

test "an issuer's other form can be a blind spot" {
  document = read_with_listed(own_passport(american))
  expect document.number == :verified("634401672") and document.number_form == :in_form
  expect described(document.blind_spots) == ["number 2:1 6>G"] and document.has_verified_dates()
}

test "an issuer's other form can make a number ambiguous" {
  document = read_with_listed(own_passport(american.replace("63440", "6344O")))
  expect document.number == :ambiguous(["634401672", "G34401672"])
  expect document.number_form == :in_form and document.has_verified_dates()
  expect document.repairs == [] and document.blind_spots == []
}

test "a blind spot at a repaired character is a swap from the repair" {
  // The second form would take a guess for the O.
  document = read_document_with_forms(own_passport(american.replace("63440", "G344O")), today, 0, [
    form("P USA #########"),
    form("P USA @????????"),
  ])
  expect described(document.repairs) == ["number 2:1 G>6", "number 2:5 O>0"]
  expect described(document.blind_spots) == ["number 2:1 6>G"]
}

test "a sound number from a series that isn't listed can be repaired into a listed form" {
  expect_repair(
    read_with_listed(two_lines("P<GBRSMITH<<JOHN", american.replace("6344", "G344"))),
    "634401672",
    ["number 2:1 G>6"],
  )
}

test "a blind spot is one swap, so a form that's two away gives none" {
  document = read_document_with_forms(
    own_passport("6644016728USA8803115M3106028<<<<<<<<<<<<<<08"),
    today,
    1,
    [form("P USA #########"), form("P USA @@#######")],
  )
  expect document.number == :verified("664401672") and document.blind_spots == []
}

test "a swap that a form leaves open takes a guess" {
  scan = own_passport("L0123457<0NZL8803115M3106028<<<<<<<<<<<<<<04")
  expect_repair(read_with_listed(scan, each(1, 2)), "LD123457", ["number 2:2 0>D"])
  strict = read_with_listed(scan, 0)
  expect strict.number == :unreadable("L0123457<0") and strict.number_form == :out_of_form
  expect strict.has_unconfirmed_dates() and strict.repairs == [] and strict.blind_spots == []
}

test "a number that's out of form is unconfirmed, and doesn't spoil the dates" {
  document = read_with_listed(own_passport("AB12345671GBR8803115M3106028<<<<<<<<<<<<<<02"))
  expect document.number == :unconfirmed(["AB1234567"]) and document.number_form == :out_of_form
  expect document.has_verified_dates() and document.repairs == [] and document.blind_spots == []
}

test "a visa's number can be out of form, though it has no composite digit" {
  scan = two_lines("V<GBRSMITH<<JOHN", "AB12345671GBR8803115M3106028<<<<<<<<")
  visa = read_document_with_forms(scan, today, 1, [form("V GBR #########")])
  expect visa.number == :unconfirmed(["AB1234567"]) and visa.number_form == :out_of_form
  expect visa.has_verified_dates()
}

test "a form applies to an issuer that was repaired" {
  start = each("P<6BR", "P06BR", "P?6BR")
  document = read_with_listed(two_lines("{start}SMITH<<JOHN", british.replace("536", "53G")))
  expect document.issuing_state == :unchecked("GBR")
  expect_repair(document, "536401372", ["issuing_state 1:3 6>G", "number 2:3 G>6"])
}

test "no form applies to another issuer or document, or to an issuer that's in doubt" {
  start = each("P<UTO", "V<GBR", "?<GBR", "P<GB0", "P<GB?")
  scan = two_lines("{start}SMITH<<JOHN", british.replace("536", "53G"))
  document = read_document_with_forms(scan, today, 1, listed + [form("P GBD #"), form("P GBO #")])
  expect document.number == :verified("53G401372") and document.number_form == :no_form
  expect described(document.blind_spots) == ["number 2:3 G>6"] and document.has_verified_dates()
  expect document == read_document(scan, today, 1)
}

const misread_chinese = "EA1OO23459CHN9003141M3106028<<<<<<<<<<<<<<00"

test "a form applies though the code is ambiguous or unreadable" {
  code = each("P0", "P7")
  guesses: Guesses = each(0, 1, 2)
  scan = two_lines("{code}CHNWANG<<WEI", misread_chinese)
  document = read_document_with_forms(scan, today, guesses, [form("P CHN E@#######")])
  expect document.number == :repaired("EA1002345") and document.number_form == :in_form
  expect described(document.repairs) == ["number 2:4 O>0", "number 2:5 O>0"]
  expect document.document_code
    == if code == "P0" and guesses > 0 { :ambiguous(["PO", "PD", "PQ"]) } else { :unreadable(code) }
}

test "no form applies if the code starts with another character" {
  (code, line) = each(("70", "P CHN E@#######"), ("P0", "V CHN E@#######"))
  scan = two_lines("{code}CHNWANG<<WEI", misread_chinese)
  document = read_document_with_forms(scan, today, each(0, 1, 2), [form(line)])
  expect document.number == :verified("EA1OO2345") and document.number_form == :no_form
}

test "a code that starts with 1 has the forms for I" {
  scan = """
    1DUTOXY1OO23454<<<<<<<<<<<<<<<
    9003141M3106028UTO<<<<<<<<<<<0
    SMITH<<JOHN<<<<<<<<<<<<<<<<<<<
    """
  card = read_document_with_forms(scan, today, 1, [form("I UTO @@#######")])
  expect card.document_code == :ambiguous(["ID", "IO", "IQ"])
  expect card.number == :repaired("XY1002345") and card.number_form == :in_form
  expect described(card.repairs) == ["number 1:9 O>0", "number 1:10 O>0"]
}

test "Germany's forms go by the code that's returned" {
  scan = two_lines("P<D<<SMITH<<JOHN", british)
  expect read_document_with_forms(scan, today, 1, [form("P D #########")]).number_form == :in_form
  expect read_document_with_forms(scan, today, 1, [form("P DEU #########")]).number_form == :no_form
}

test "no form applies to a long number" {
  card = read_with_listed("""
    I<UTOD23145890<7349<<<<<<<<<<<
    8803115M3106028UTO<<<<<<<<<<<0
    SMITH<<JOHN<<<<<<<<<<<<<<<<<<<
    """)
  expect card.number == :verified("D23145890734") and card.number_form == :no_form
  expect card.blind_spots == [] and card.has_verified_dates()
}

const misread_card = """
  I<UTOS334O1372059150070270<<<<
  8803115M3106028UTO<<<<<<<<<<<6
  SMITH<<JOHN<<<<<<<<<<<<<<<<<<<
  """

test "a card's number that a form rescues confirms its dates" {
  expect_repair(read_with_listed(misread_card), "533401372", ["number 1:6 S>5", "number 1:10 O>0"])
}

test "a number in form is unconfirmed if the optional data needs a guess" {
  card = read_with_listed(misread_card.replace("880311", "000311"))
  expect card.number == :unconfirmed(["533401372"]) and card.number_form == :in_form
  expect card.has_unconfirmed_dates() and described(card.repairs) == ["optional_data 1:21 0>Q"]
  expect card.blind_spots == []
}

test "a bad form fails the call, whatever the scan" {
  bad = each("X GBR ###", "P GB ###", "P GBR ##a", "P GBR ##<##", "P GBR ##########", "P GBR ")
  expect read_document_with_forms(
    each("", misread_card),
    today,
    1,
    listed + [form(bad)],
  ) fails :bad_form(BadForm { position: 8, .. })
}

test "too many forms fail the call, whatever the scan" {
  expect read_document_with_forms(
    each("", misread_card),
    today,
    1,
    List.filled(1_001, listed[0]),
  ) fails :too_many(1_001)
  expect read_with_listed("") fails UnknownLayout { .. }
}
