// Reads the name field, which is SURNAME<<GIVEN<NAMES and then fillers to the end.

import ./candidates

// The words of each part are separated by spaces. Either part may be empty, but not both.
pub data Name {
  surname: Text,
  given_names: Text,
  // The name fills its field, or all that was scanned of it, so the issuer may have had to leave
  // some of it out.
  may_be_cut_short: Bool,
}

// The field may end in some fillers that were added to a short line. They don't show that the name
// has ended, since a full field that lost a character gets them too.
pub fn parse(chars: [Char], added: Size = 0) -> Name? {
  claim if result is some(name) and added < chars.size {
    name.may_be_cut_short == (chars[chars.size - 1 - added] is 'A'..='Z')
  }

  if not chars.all(char => char is 'A'..='Z' | '<') { return none }

  // A letter in the padding is either noise or a part of the name, and only the image can tell.
  end = padding_start(chars)
  if chars[end..].any(char => char != '<') { return none }
  if chars.all(char => char == '<') { return none }

  surname_end = double_filler(chars, 0)
  Name {
    surname: words(chars[..surname_end]),
    given_names: words(chars[surname_end..]),
    may_be_cut_short: chars.get(chars.size - 1 - added) != '<',
  }
}

// No check could choose among a name's candidates, so each character that can't be right becomes
// its likeliest look-alike: a letter for a digit, and a filler for a K in the padding.
pub fn mended(scanned: [Char]) -> List<Char> {
  claim is_mended(result, scanned)

  end = padding_start(scanned)
  List.filled_by(scanned.size, at => {
    kind: candidates.Kind = if at < end { :letter_or_filler } else { :filler }
    candidates.choices_for(scanned[at], kind).first() else scanned[at]
  })
}

// Finds each K that may be half of the double filler after the surname. A name that has given names
// is taken to have kept that.
pub fn doubtful_ks(chars: [Char]) -> List<Size> {
  claim every at in result { at < chars.size }

  surname_end = double_filler(chars, 0)
  if chars[surname_end..].any(char => char != '<') { return [] }
  var found = List<Size>()
  for at, char in chars {
    if char != 'K' { continue }
    if chars.get(at - 1) is some('<' | 'K') or chars.get(at + 1) is some('<' | 'K') {
      found.push(at)
    }
  }

  found
}

// Whether only look-alikes were swapped in, and only for a digit or for a K in the padding. So no
// letter of the name itself is changed.
pub spec fn is_mended(chars: [Char], scanned: [Char]) -> Bool {
  opaque

  candidates.has_only_look_alikes(chars, scanned) and every at in 0..chars.size {
    chars[at] == scanned[at]
      or scanned[at] is '0'..='9'
      or (scanned[at] == 'K' and follows_two_double_fillers(scanned, at))
  }
}

spec fn follows_two_double_fillers(chars: [Char], at: Int) -> Bool {
  any second in 0..min(at, chars.size - 1) {
    chars[second] == '<'
      and chars[second + 1] == '<'
      and any first in 0..second { chars[first] == '<' and chars[first + 1] == '<' }
  }
}

// The first double filler ends the surname, and the next one, which may overlap it, ends the name.
fn padding_start(chars: [Char]) -> Size { double_filler(chars, double_filler(chars, 0) + 1) }

// Returns where two fillers next stand together, or else the end.
fn double_filler(chars: [Char], from: Int) -> Size {
  require from >= 0

  for at in from..chars.size - 1 {
    if chars[at] == '<' and chars[at + 1] == '<' { return at }
  }

  chars.size
}

fn words(chars: [Char]) -> Text { Text.from_chars(chars).replace("<", " ").trim() }
