// What's known of a field's value. A caller has to match on this to get the value, so it can't take
// a doubtful one by mistake.
pub type Reading<T> =
  // It passes its check digits just as it was scanned.
  | verified(T)
  // It has no check digit, so it's only known to have the right form.
  | unchecked(T)
  // Nothing passes its checks. This is the field as it was scanned, with any check digit.
  | unreadable(Text)

pub fn Reading.map<T, U>(self, convert: fn(T) -> U) -> Reading<U> {
  match self {
    :verified(value) => :verified(convert(value))
    :unchecked(value) => :unchecked(convert(value))
    :unreadable(scanned) => :unreadable(scanned)
  }
}
