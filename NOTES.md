# Notes

## Open questions
- **How many substitutions are allowed?** SPEC.md only says that they're bounded. A swap that a
  position's type forces is free, and the caller allows 0, 1 or 2 guesses in each field on top.
- **Is a repaired field safe to use without a look?** A check digit has ten values, so an error that
  isn't a look-alike can be "repaired" into another wrong value. In random numbers of two letters and
  seven digits, with one guess, that happened to 30% of those in which one digit was read as another.
  Of those with one look-alike, 38% were rightly repaired, 46% were ambiguous, 16% were the blind spot
  of G and 6, and none was wrongly repaired. So a repaired field is never called verified, and the
  service decides whether a person looks. With no guesses allowed, such numbers are unreadable.
- **Should a long number be repaired when the filler after it is read as K?** Today it isn't, since
  the optional data then looks like more of the number. It's usually unreadable, which leaves the dates
  unconfirmed. Repairing it would need a search over where the two fields meet. A number that really
  has a K after its tenth character is sometimes left unreadable for the same reason.
- **Should two look-alikes that cancel out be a blind spot?** Today they aren't, so XY1002345 read as
  XY1OO2345 is verified with no warning. When every 0 was read as O in numbers with two zeros or more,
  22% were verified, and 5% wrongly repaired. Listing such pairs would flag many clean numbers too.
- **Do the crews carry documents that depart from this reading of Doc 9303?** These are from memory,
  and need real scans. A US resident's card has the code C1 or C2, which is repaired to CI or CZ. Some
  Belgian cards count the filler in a long number's check digit, so the number fails and is guessed
  at. An expiry date of 991231, for "never", is read as 1999, and a birth date of 000000 as 2000.

## Rules that must always hold
1. A checked field is repaired only when exactly one allowed candidate passes its checks.
2. A field is called verified only if it's unchanged, and passes every check digit that covers it.
3. Every character that's changed is listed as a repair, and is only ever swapped for a look-alike.
4. A name is never reported as verified, and a warning never changes it.
5. A name that fills its field is marked as possibly cut short.
6. No scan, however garbled, crashes the reader or makes it search without bound.
7. A card's number or date is verified or repaired only if the composite digit passes with the optional
   data just as it was scanned.

## Other rules
- A birth date is in the latest century that doesn't put it after today, so a holder who is 100 or
  older is read as a child. Any part of it may be unknown (`<<`, or `00` for a month or a day).
- An expiry date has to be whole, and its year is from 49 years ago to 50 years ahead. A document
  that has expired is read like any other.
- The look-alikes are 0, O, D and Q; 1 and I; 2 and Z; 5 and S; 6 and G; 8 and B; and K read for `<`.
  Any other character that doesn't belong, such as a lower-case letter, makes its field unreadable.
- A field that passes its checks as scanned is never changed.
- A state or a nationality has to be a code of ISO 3166 or Doc 9303, which reader/states.stet lists.
  Germany's is returned as `D`.
- In a name, a digit becomes its likeliest letter (0 becomes O), and a K in the padding becomes `<`,
  whatever the limit on guesses. Any other letter in the padding makes the name unreadable.
- In a name that's returned with no given names, a K that's directly before or after a filler or another
  K is a blind spot, whatever the limit on guesses. Only neighbours inside the name field count.
- The composite digit is one of the checks on the number, both dates and the optional data. If it
  fails, or one of those is unreadable, none of them is verified or repaired.
- A card's optional data has only the composite digit, and is guessed at when that can't otherwise pass,
  or would rule out one of a long number's candidates.
- If the composite digit passes only with such a guess, the number and both dates are unconfirmed. The
  optional data is repaired or ambiguous, and a look-alike in the composite digit is still repaired.
- Spaces, blank lines and a byte order mark at the very start are dropped, and aren't listed as repairs.
  A line of the wrong length is refused, even if only its padding seems to be off.
- A card's number that runs on into the optional data is returned whole. A filler inside a number is
  kept as `<`.
- A long number ends at the first filler that was scanned. If it fails its checks, and could pass its
  own digit by ending at a K, with up to the limit on guesses before that, it's unreadable. If it
  passes both with and without such a K as its end, that K is a blind spot.
- Today's year has to be from 100 to 9899.
