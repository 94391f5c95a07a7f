// What's known of a field's value. A caller has to match on this to get the value, so it can't take
// a doubtful one by mistake.
pub type Reading<T> =
  // It passes its check digits just as it was scanned.
  | verified(T)
  // The scan fails its check digits, or is a number that fits none of its issuer's forms, and this
  // is the only allowed candidate that passes.
  | repaired(T)
  // It has no check digit, so it's only known to have the right form. It may have had repairs.
  | unchecked(T)
  // The scan fails its checks, and all of these pass them, so nothing was repaired.
  | ambiguous(List<T>)
  // These pass the field's own checks, but the composite check digit, which covers several fields
  // at once, fails, can't be worked out, or passes only with a guess at a card's optional data. Or
  // the field is a number that's out of form. Nothing in this field was repaired.
  | unconfirmed(List<T>)
  // Nothing passes its checks. This is the field as it was scanned, with any check digit.
  | unreadable(Text)

// Returns the value that the reader settled on, if it did.
pub fn Reading.settled(self) -> read T? {
  match self {
    :verified(value) | :repaired(value) | :unchecked(value) => value
    :ambiguous(_) | :unconfirmed(_) | :unreadable(_) => none
  }
}

// Whether this is the value, or one of those that are listed.
pub spec fn Reading.mentions<T: Equal>(self, value: T) -> Bool {
  match self {
    :verified(only) | :repaired(only) | :unchecked(only) => only == value
    :ambiguous(values) | :unconfirmed(values) => values.has(value)
    :unreadable(_) => false
  }
}

pub fn Reading.map<T, U>(self, convert: fn(T) -> U) -> Reading<U> {
  match self {
    :verified(value) => :verified(convert(value))
    :repaired(value) => :repaired(convert(value))
    :unchecked(value) => :unchecked(convert(value))
    :ambiguous(values) => :ambiguous(values.map(convert))
    :unconfirmed(values) => :unconfirmed(values.map(convert))
    :unreadable(scanned) => :unreadable(scanned)
  }
}
