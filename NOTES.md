# Notes

## Rules that must always hold
1. A checked field is repaired only when exactly one allowed candidate passes its checks.
2. A field is called verified only if it's unchanged, and passes every check digit that covers it.
3. Every character that's changed is listed as a repair, and is only ever swapped for a look-alike.
4. A name is never reported as verified, and a warning never changes it.
5. A name that fills its field is marked as possibly cut short.
6. No scan, however garbled, crashes the reader or makes it search without bound.
7. A card's number or date is verified or repaired only if the composite digit passes with the optional
   data just as it was scanned. That data has no other check, so it's guessed at when the digit can't
   otherwise pass, or would rule out one of a long number's candidates. Such a guess doesn't keep a
   look-alike in the composite digit from being repaired.
8. Where forms apply, a verified or repaired number fits one of them.
9. Reordering or repeating forms never changes an answer.
10. Where no form applies, every field, repair and blind spot is as it is without forms.
11. Only fillers are ever added or dropped, only at the end of the name's line, and the answer always says
    how many. Lines of the right length get none, a K is never dropped as one, and neither forms nor the
    limit on guesses has any say. The name is read from the line that results, so an added filler counts
    as a K's neighbour, and is in the text of an unreadable name. Only the mark for a name that may be cut
    short ignores it.
12. The code's second character never decides whether a form applies.
13. The answer warns that the name and issuer may be shifted exactly when a scan of two lines had fillers
    added or dropped, unless the issuer needed no repair and is the same as the nationality, each
    returned as one settled value.
14. Every scan in a crew list gets one row, in order, and its bytes change no other scan's row.

## Other rules
**Scans and fields**
- The library drops a scan's spaces and blank lines, and a byte order mark at its very start. They aren't
  listed as repairs.
- A character that doesn't belong in its field and has no look-alike that does, such as a lower-case
  letter, makes that field unreadable.
- The composite digit is one of the checks on the number, both dates and the optional data. If it
  fails, or one of those is unreadable, none of them is verified or repaired.
- A state or a nationality has to be a code of ISO 3166 or Doc 9303, which reader/states.stet lists.
  Germany's is returned as `D`.

**Dates**
- Today's year has to be from 100 to 9899.
- A birth date is in the latest century that doesn't put it after today, so a holder who is 100 or
  older is read as a child. Any part of it may be unknown (`<<`, or `00` for a month or a day).
- An expiry date has to be whole. A document that has expired is read like any other.

**Names**
- In a name, a digit becomes its likeliest letter (0 becomes O), and a K in the padding becomes `<`,
  whatever the limit on guesses. Any other letter in the padding makes the name unreadable.
- A name's blind spots don't depend on the limit on guesses either. Only a K's neighbours inside the
  name field count.

**Numbers**
- A filler inside a number is kept as `<`.
- A long number is returned whole, and ends at the first filler that was scanned. If it fails its checks,
  and could pass its own digit by ending at a K, with up to the limit on guesses before that, it's
  unreadable. If it passes both with and without such a K as its end, that K is a blind spot.

**Forms**
- `D<<` is a bad issuer in a form, and a form for D doesn't apply to DEU.
- Repeats count toward the limit of 1,000 forms. A longer list fails the call before any form is looked at.
- Where forms apply, each of a number's candidates counts once, however many of them it fits. Guesses
  are counted for each form by itself.
- Where forms apply, a blind spot at a repaired character is a swap from the repair: G to 6, and then 6 to G.

**The crew list**
- The note "read as a visa" or "read as a card" goes by the layout, and not by the document code. So
  a passport whose lines are cut to a card's length is read as a card.
- Among the scans, a line that has only spaces and byte order marks is blank, however many.
- Among the scans, each byte that isn't UTF-8 counts as one character, even in a run of them.
- In the file of forms, any white space separates the parts, and a byte order mark at the start is
  dropped. A line without three parts is a bad form, and the file is checked even with no scans.
