// Lists what a field might really say, given which characters text recognition confuses.

// One check digit can seldom choose among the candidates of two guesses, and so not among more.
pub type Guesses = Int where 0 <= it <= 2

// The longest field that's searched is a card's optional data.
pub const max_size = 26

// Which characters a position can hold.
pub type Kind =
  | digit
  | letter
  | digit_or_letter
  | digit_or_filler
  | letter_or_filler
  | filler
  | anything
  | exactly(Char)

pub table fits(kind: Kind, char: Char) -> Bool {
  :digit or :digit_or_letter or :digit_or_filler | '0'..='9' => true
  :letter or :digit_or_letter or :letter_or_filler | 'A'..='Z' => true
  :filler or :digit_or_filler or :letter_or_filler | '<'     => true
  :anything      | '0'..='9' or 'A'..='Z' or '<'             => true
  :exactly(only) | _                                         => char == only
  _              | _                                         => false
}

// What a scanned character may be a misreading of, with the likeliest first. A filler is often read
// as K, but a K isn't read as a filler.
pub table look_alikes(scanned: Char) -> List<Char> {
  '0'  => ['O', 'D', 'Q']
  'O'  => ['0', 'D', 'Q']
  'D'  => ['0', 'O', 'Q']
  'Q'  => ['0', 'O', 'D']
  '1'  => ['I']
  'I'  => ['1']
  '2'  => ['Z']
  'Z'  => ['2']
  '5'  => ['S']
  'S'  => ['5']
  '6'  => ['G']
  'G'  => ['6']
  '8'  => ['B']
  'B'  => ['8']
  'K'  => ['<']
  else => []
}

// The table has just the look-alikes that README.md lists.
claim every scanned: Char {
  every other: Char {
    look_alikes(scanned).has(other) == looks_like(scanned, other)
  }
}

// Lists every way to fill the positions with their scanned characters or look-alikes of them, so
// that each fits its kind. A swap uses up a guess unless it's the only way to fill its position.
pub fn allowed(scanned: [Char], kinds: [Kind], guesses: Guesses) -> List<List<Char>> {
  require kinds.size == scanned.size and scanned.size <= max_size
  decreases scanned.size

  claim every chars in result { chars.size == scanned.size }
  claim every chars in result { is_allowed(chars, scanned, kinds, guesses) }
  claim every chars: List<Char> {
    if is_allowed(chars, scanned, kinds, guesses) { result.has(chars) }
  }

  claim result.all_distinct(chars => chars)
  claim result.size <= most(scanned.size, guesses) <= 3004

  if scanned.is_empty() { return [[]] }
  last = scanned.size - 1
  choices = choices_for(scanned[last], kinds[last])
  var found = List<List<Char>>()
  for index, choice in choices {
    invariant every chars: List<Char> {
      if is_allowed(chars, scanned, kinds, guesses) and choices[..index].has(chars[last]) {
        found.has(chars)
      }
    }

    invariant found.size
      <= if index > 0 and (choices[0] == scanned[last] or choices.size == 1) {
        most(last, guesses) + (index - 1) * most(last, guesses - 1)
      } else {
        index * most(last, guesses - 1)
      }

    invariant every chars in found {
      chars.size == scanned.size and choices[..index].has(chars[last])
    }

    left = if choice == scanned[last] or choices.size == 1 { guesses } else { guesses - 1 }
    if left < 0 { continue }
    found.append(each_with(allowed(scanned[..last], kinds[..last], left), choice))
  }

  found
}

fn each_with(starts: [List<Char>], ending: Char) -> List<List<Char>> {
  claim every chars in result {
    chars.last() == ending and starts.has(chars[..chars.size - 1])
  }

  claim every chars: List<Char> {
    if chars.last() == ending and starts.has(chars[..chars.size - 1]) { result.has(chars) }
  }

  claim result.size == starts.size
  claim if starts.all_distinct(start => start) { result.all_distinct(chars => chars) }

  starts.map(start => start + [ending])
}

// What a position may hold, with the likeliest first.
pub fn choices_for(scanned: Char, kind: Kind) -> List<Char> {
  claim every char: Char { result.has(char) == may_hold(char, scanned, kind) }
  claim every char in result {
    is_guess(char, scanned, kind) == (char != scanned and result.size > 1)
  }

  claim result.all_distinct(char => char)
  claim result.size <= if result.first() == scanned { 4 } else { 3 }
  claim every index in 1..result.size { result[index] != scanned }

  ([scanned].list() + look_alikes(scanned)).filter(char => fits(kind, char))
}

// A limit on a field's candidates, since a guess has at most three choices at each position.
spec fn most(size: Int, guesses: Int) -> Int {
  decreases size
  claim result >= 0
  claim if size >= 0 and guesses == 0 { result == 1 }
  claim if size >= 0 and guesses == 1 { result == 1 + 3 * size }
  claim if size >= 0 and guesses == 2 { 2 * result == 2 + 6 * size + 9 * size * (size - 1) }

  if guesses < 0 { return 0 }
  if size <= 0 { return 1 }
  most(size - 1, guesses) + 3 * most(size - 1, guesses - 1)
}

// Whether a field that was scanned like this may be read as chars.
pub spec fn is_allowed(chars: [Char], scanned: [Char], kinds: [Kind], guesses: Int) -> Bool {
  claim if result { has_only_look_alikes(chars, scanned) }

  if guesses < 0 or chars.size != scanned.size or kinds.size != scanned.size { return false }
  if chars.is_empty() { return true }
  last = chars.size - 1
  cost = if is_guess(chars[last], scanned[last], kinds[last]) { 1 } else { 0 }
  may_hold(chars[last], scanned[last], kinds[last])
    and is_allowed(chars[..last], scanned[..last], kinds[..last], guesses - cost)
}

// A scan that fits its kinds takes no guess.
pub proof fn scan_is_allowed(scanned: [Char], kinds: [Kind], guesses: Int) {
  require guesses >= 0, kinds.size == scanned.size
  require every at in 0..scanned.size { fits(kinds[at], scanned[at]) }
  decreases scanned.size
  claim is_allowed(scanned, scanned, kinds, guesses)

  last = scanned.size - 1
  if last >= 0 { scan_is_allowed(scanned[..last], kinds[..last], guesses) }
}

pub proof fn allowed_fits(chars: [Char], scanned: [Char], kinds: [Kind], guesses: Int) {
  require is_allowed(chars, scanned, kinds, guesses)
  decreases chars.size
  claim kinds.size == chars.size and every at in 0..chars.size { fits(kinds[at], chars[at]) }

  last = chars.size - 1
  if last >= 0 {
    cost = if is_guess(chars[last], scanned[last], kinds[last]) { 1 } else { 0 }
    allowed_fits(chars[..last], scanned[..last], kinds[..last], guesses - cost)
  }
}

// Whether each character is the scanned one, or a look-alike of it.
pub spec fn has_only_look_alikes(chars: [Char], scanned: [Char]) -> Bool {
  chars.size == scanned.size and every at in 0..chars.size {
    chars[at] == scanned[at] or looks_like(scanned[at], chars[at])
  }
}

pub spec fn looks_like(scanned: Char, other: Char) -> Bool {
  scanned != other and (shape_of(scanned) == shape_of(other) or (scanned == 'K' and other == '<'))
}

spec fn shape_of(char: Char) -> Char {
  match char {
    'O' | 'D' | 'Q' => '0'
    'I' => '1'
    'Z' => '2'
    'S' => '5'
    'G' => '6'
    'B' => '8'
    else => char
  }
}

spec fn may_hold(char: Char, scanned: Char, kind: Kind) -> Bool {
  fits(kind, char) and (char == scanned or look_alikes(scanned).has(char))
}

// A swap is a guess if something else could have filled the position.
spec fn is_guess(char: Char, scanned: Char, kind: Kind) -> Bool {
  char != scanned
    and (fits(kind, scanned)
      or look_alikes(scanned).any(other => other != char and fits(kind, other)))
}
