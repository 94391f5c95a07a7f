// Lists what a field might really say, given which characters text recognition confuses.

// One check digit can seldom choose among the candidates of two guesses, and so not among more.
pub type Guesses = Int where 0 <= it <= 2

// Which characters a position can hold.
pub type Kind = digit | digit_or_filler | letter_or_filler | filler | anything

pub table fits(kind: Kind, char: Char) -> Bool {
  :digit or :digit_or_filler or :anything | '0'..='9'                 => true
  :letter_or_filler or :anything          | 'A'..='Z'                 => true
  :digit_or_filler or :letter_or_filler or :filler or :anything | '<' => true
  _                                       | _                         => false
}

// What a scanned character may be a misreading of, with the likeliest first. A filler is often read
// as K, but a K isn't read as a filler.
pub table look_alikes(scanned: Char) -> List<Char> {
  '0'  => ['O', 'D', 'Q']
  'O'  => ['0', 'D', 'Q']
  'D'  => ['0', 'O', 'Q']
  'Q'  => ['0', 'O', 'D']
  '1'  => ['I']
  'I'  => ['1']
  '2'  => ['Z']
  'Z'  => ['2']
  '5'  => ['S']
  'S'  => ['5']
  '6'  => ['G']
  'G'  => ['6']
  '8'  => ['B']
  'B'  => ['8']
  'K'  => ['<']
  else => []
}

// Lists every way to fill the positions with their scanned characters or look-alikes of them, so
// that each fits its kind. A swap uses up a guess unless it's the only way to fill its position.
pub fn allowed(scanned: [Char], kinds: [Kind], guesses: Guesses) -> List<List<Char>> {
  require kinds.size == scanned.size

  if scanned.is_empty() { return [[]] }
  last = scanned.size - 1
  choices = choices_for(scanned[last], kinds[last])
  var found = List<List<Char>>()
  for choice in choices {
    left = if choice == scanned[last] or choices.size == 1 { guesses } else { guesses - 1 }
    if left < 0 { continue }
    for start in take allowed(scanned[..last], kinds[..last], left) { found.push(start + [choice]) }
  }

  found
}

// What a position may hold, with the likeliest first.
pub fn choices_for(scanned: Char, kind: Kind) -> List<Char> {
  ([scanned].list() + look_alikes(scanned)).filter(char => fits(kind, char))
}
