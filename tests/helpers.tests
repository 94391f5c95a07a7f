// Helpers that the tests share, to write a scan, read it and describe the answer.

import ../passport_lines { Document, read_document }
import ../reader/candidates { Guesses }
import ../reader/layout { UnknownLayout }
import ../reader/swaps { Swap }
import ./issuer { today }

// The second line of a sound passport, whose number is 536401372.
pub const british = "5364013723GBR8803115M3106028<<<<<<<<<<<<<<08"

// A scan whose first line is its start, and then fillers. That line is as long as the second,
// unless it's given a length.
pub fn two_lines(start: Str, second_line: Str, length: Size? = none) -> Text {
  "{start.pad_end(length else second_line.size, '<')}\n{second_line}"
}

// Reads a scan with no forms, and one guess.
pub fn scanned(scan: Str) -> Document { read_document(scan, today, 1) }

// Expects the scan to be refused, with these as the lengths of its lines.
pub fn expect_refusal(scan: Str, lengths: [Size], guesses: Guesses = 1) {
  _ = read_document(scan, today, guesses) catch refusal {
    expect refusal == UnknownLayout { line_lengths: lengths }
    return
  }

  panic("the scan was read")
}

// Each swap as "field line:column scanned>replacement".
pub fn described(swaps: [Swap]) -> List<Text> {
  swaps.map(each => "{each.field.name} {each.line}:{each.column} {each.scanned}>{each.replacement}")
}
