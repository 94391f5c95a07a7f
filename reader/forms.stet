// The forms that issuers give their numbers. The caller lists them, and the library holds none.

import ./candidates { Guesses, Kind }
import ./slots { number_width }
import ./states

// One form of number that an issuer uses on one kind of document.
pub data Form {
  // The first letter of the document code, which is P, V, I, A or C.
  letter: Text,
  // The issuing state as the reader returns it, such as GBR or D.
  issuer: Text,
  // It has 1 to 9 characters. # is a digit, @ a letter, and ? either. A capital letter or a digit
  // stands for itself.
  pattern: Text,
}

// What the forms made of a document's number.
pub type FormFit =
  // No form applied, so the number was read without any.
  | no_form
  // It has a candidate that fits one of its issuer's forms, and passes its own check digit.
  | in_form
  // It has no such candidate, so it's unconfirmed or unreadable.
  | out_of_form

const max_forms = 1_000

// The part of a form that's wrong.
pub type Flaw = letter | issuer | pattern

Flaw is Shown {
  fn text(self) -> Text {
    match self {
      :letter => "the document letter has to be P, V, I, A or C"
      :issuer => "the issuer has to be a known state, such as GBR or D"
      :pattern => "the pattern has to be 1 to 9 capital letters, digits, #, @ or ?"
    }
  }
}

// The first bad form in a list. Its position counts from 1.
pub data BadForm { position: Size, flaw: Flaw }

pub type RefusedForms =
  // The list has this many forms, which is more than 1,000.
  | too_many(Size)
  | bad_form(BadForm)

RefusedForms is Shown {
  fn text(self) -> Text {
    match self {
      :too_many(count) => "expected at most {max_forms} forms, but there are {count}"
      :bad_form(bad) => "in form {bad.position}, {bad.flaw}"
    }
  }
}

// Fails if a list of forms would be refused, so that a service can check its list as it loads it.
export fn check_forms(forms: [Form]) fails RefusedForms {
  claim succeeds == are_accepted(forms)
  claim if forms.size > 1_000 { fails :too_many(_) }
  claim if fails :too_many(count) { count == forms.size and count > 1_000 }
  claim if fails :bad_form(bad) {
    1 <= bad.position <= forms.size
      and not forms[bad.position - 1].is_sound()
      and every index in 0..bad.position - 1 { forms[index].is_sound() }
  }

  if forms.size > max_forms { fail :too_many(forms.size) }
  for index, form in forms {
    if form.flaw() is some(flaw) { fail :bad_form(BadForm { position: index + 1, flaw }) }
  }
}

fn Form.flaw(self) -> Flaw? {
  claim (result is none) == @is_sound()

  if @letter is not "P" | "V" | "I" | "A" | "C" { return :letter }
  if not states.is_issuer(@issuer) { return :issuer }
  if not is_pattern(@pattern) { return :pattern }
  none
}

fn is_pattern(text: Str) -> Bool {
  1 <= text.size <= number_width
    and text.bytes.all(symbol => symbol is '#' | '@' | '?' | 'A'..='Z' | '0'..='9')
}

// Lists the patterns that an issuer has for documents with this letter. They're sorted and have no
// repeats, so nothing that's read with them depends on how the forms were listed.
pub fn patterns_for(forms: [Form], letter: Str, issuer: Str) -> List<Text> {
  claim result.strictly_sorted((a, b) => a < b)
  claim every pattern in result {
    any form in forms { form.is_for(letter, issuer) and form.pattern == pattern }
  }

  claim every form in forms {
    if form.is_for(letter, issuer) { result.has(form.pattern) }
  }

  var patterns =
    forms.filter(form => form.letter == letter and form.issuer == issuer).map(form => form.pattern)
  patterns.sort()
  patterns.dedup()
  patterns
}

// Whether a number's field, which ends with its check digit, has one of the patterns and then only
// fillers.
pub fn fits_any(patterns: [Text], chars: [Char]) -> Bool {
  claim result == any pattern in patterns { matches(chars, pattern) }

  chars.size == number_width + 1 and patterns.any(pattern => fits(pattern, chars))
}

fn fits(pattern: Str, chars: [Char]) -> Bool {
  for at, char in chars {
    if not candidates.fits(kind_at(pattern, at), char) { return false }
  }

  true
}

// Lists each look-alike of a number's field that fits a pattern within the limit on guesses, once.
// A swap may be free in one pattern and a guess in another, so each has a search of its own.
pub fn allowed(patterns: [Text], scanned: [Char], guesses: Guesses) -> List<List<Char>> {
  require patterns.is_empty() or scanned.size == number_width + 1
  claim result.all_distinct(chars => chars)
  claim every chars: List<Char> {
    result.has(chars) == is_allowed(chars, scanned, patterns, guesses)
  }

  var found = Set<List<Char>>()
  for index, pattern in patterns {
    invariant every chars: List<Char> {
      found.has(chars) == is_allowed(chars, scanned, patterns[..index], guesses)
    }

    found.extend(candidates.allowed(scanned, kinds(pattern), guesses))
  }

  found.keys()
}

// The kind of character that each position of a number's field holds, if it has this pattern.
fn kinds(pattern: Str) -> List<Kind> {
  claim result == kinds_of(pattern)

  List.filled_by(number_width + 1, at => kind_at(pattern, at))
}

fn kind_at(pattern: Str, at: Size) -> Kind {
  if at == number_width { return :digit }
  symbol = pattern.get(at) else return :filler
  match symbol {
    '#' => :digit
    '@' => :letter
    '?' => :digit_or_letter
    else => :exactly(Char(symbol))
  }
}

pub spec fn are_accepted(forms: [Form]) -> Bool {
  forms.size <= 1_000 and every form in forms { form.is_sound() }
}

spec fn Form.is_sound(self) -> Bool {
  @letter is "P" | "V" | "I" | "A" | "C"
    and states.is_issuer(@issuer)
    and 1 <= @pattern.size <= 9
    and every symbol in @pattern.bytes { symbol is '0'..='9' | 'A'..='Z' | '#' | '@' | '?' }
}

pub spec fn Form.is_for(self, letter: Str, issuer: Str) -> Bool {
  @letter == letter and @issuer == issuer
}

// Whether a number's field has the pattern, then only fillers, and then a digit.
pub spec fn matches(chars: [Char], pattern: Str) -> Bool {
  chars.size == 10 and chars[9] is '0'..='9' and every at in 0..9 {
    if at < pattern.size { stands_for(pattern[at], chars[at]) } else { chars[at] == '<' }
  }
}

spec fn stands_for(symbol: u8, char: Char) -> Bool {
  match symbol {
    '#' => char is '0'..='9'
    '@' => char is 'A'..='Z'
    '?' => char is '0'..='9' | 'A'..='Z'
    else => Int(char) == symbol
  }
}

// Whether some one pattern lets a number's field that was scanned like this be read as chars.
pub spec fn is_allowed(chars: [Char], scanned: [Char], patterns: [Text], guesses: Int) -> Bool {
  any pattern in patterns {
    candidates.is_allowed(chars, scanned, kinds_of(pattern), guesses)
  }
}

spec fn kinds_of(pattern: Str) -> [Kind] {
  opaque

  claim result.size == 10

  range_list(0, 10).map(at => {
    if at == 9 {
      Kind.digit
    } else if at < pattern.size {
      kind_of(pattern[at])
    } else {
      Kind.filler
    }
  })
}

spec fn kind_of(symbol: u8) -> Kind {
  claim every char: Char { candidates.fits(result, char) == stands_for(symbol, char) }

  if symbol == '#' { return :digit }
  if symbol == '@' { return :letter }
  if symbol == '?' { :digit_or_letter } else { :exactly(Char(symbol)) }
}

pub proof fn allowed_matches(chars: [Char], scanned: [Char], patterns: [Text], guesses: Int) {
  require is_allowed(chars, scanned, patterns, guesses)
  claim any pattern in patterns { matches(chars, pattern) }
  claim candidates.has_only_look_alikes(chars, scanned)

  prove every pattern in patterns {
    if candidates.is_allowed(chars, scanned, kinds_of(pattern), guesses) { matches(chars, pattern) }
  } by {
    candidates.allowed_fits(chars, scanned, kinds_of(pattern), guesses)
  }
}
