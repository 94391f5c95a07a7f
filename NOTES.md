# Notes

## Open questions
- Should a shift that turns the issuer into the holder's nationality be warned of? Under rule 14 it isn't.
  So an American's `V<AUSANDERSON` that loses its filler is NDERSON, issued by USA, and its only notes are
  the visa's and the miscount's.

The owner has decided these, and README.md gives the limit that each one sets:
- The caller allows 0, 1 or 2 guesses in each field, and a swap that a position's type forces is free.
- A repaired field is never called verified. The service decides whether a person looks.
- A long number whose ending filler was read as K isn't repaired.
- Two look-alikes that cancel out aren't a blind spot.
- No issuer's departure from Doc 9303 gets a special case until there are real scans of it. That covers
  C1 and C2, Belgian long numbers, 991231 and 000000.
- A sound number from a series that the list of forms lacks can be repaired into a listed form.
- A blind spot is one swap, even where two would make a number fit another form.
- A miscount on the name's line is taken to be at its end, and isn't looked for elsewhere.
- A name is marked as possibly cut short if its line is too short, and ends in a letter.

## Rules that must always hold
1. A checked field is repaired only when exactly one allowed candidate passes its checks.
2. A field is called verified only if it's unchanged, and passes every check digit that covers it.
3. Every character that's changed is listed as a repair, and is only ever swapped for a look-alike.
4. A name is never reported as verified, and a warning never changes it.
5. A name that fills its field is marked as possibly cut short.
6. No scan, however garbled, crashes the reader or makes it search without bound.
7. A card's number or date is verified or repaired only if the composite digit passes with the optional
   data just as it was scanned.
8. Where forms apply, a verified or repaired number fits one of them.
9. Reordering or repeating forms never changes an answer.
10. Where no form applies, every field, repair and blind spot is as it is without forms.
11. Forgiving a miscount changes no field, repair, blind spot or crew list row of a scan whose lines
    all have the right length.
12. Only fillers are ever added or dropped, only at the end of the name's line, and the answer always
    says how many.
13. The code's second character never decides whether a form applies.
14. The answer warns that the name and issuer may be shifted exactly when a scan of two lines had fillers
    added or dropped, unless the issuer needed no repair and is the same as the nationality, each
    returned as one settled value. The warning changes no field, repair or blind spot.
15. Every scan in a crew list gets one row, in order, and its bytes change no other scan's row.

## Other rules
- A birth date is in the latest century that doesn't put it after today, so a holder who is 100 or
  older is read as a child. Any part of it may be unknown (`<<`, or `00` for a month or a day).
- An expiry date has to be whole, and its year is from 49 years ago to 50 years ahead. A document
  that has expired is read like any other.
- The look-alikes are 0, O, D and Q; 1 and I; 2 and Z; 5 and S; 6 and G; 8 and B; and K read for `<`.
  Any other character that doesn't belong, such as a lower-case letter, makes its field unreadable.
- A field that passes its checks as scanned is never changed. Where forms apply, fitting one of them
  is among the number's checks.
- A state or a nationality has to be a code of ISO 3166 or Doc 9303, which reader/states.stet lists.
  Germany's is returned as `D`.
- In a name, a digit becomes its likeliest letter (0 becomes O), and a K in the padding becomes `<`,
  whatever the limit on guesses. Any other letter in the padding makes the name unreadable.
- In a name that's returned with no given names, a K that's directly before or after a filler or another
  K is a blind spot, whatever the limit on guesses. Only neighbours inside the name field count.
- The composite digit is one of the checks on the number, both dates and the optional data. If it
  fails, or one of those is unreadable, none of them is verified or repaired.
- A card's optional data has only the composite digit, and is guessed at when that can't otherwise pass,
  or would rule out one of a long number's candidates.
- If the composite digit passes only with such a guess, the number and both dates are unconfirmed. The
  optional data is repaired or ambiguous, and a look-alike in the composite digit is still repaired.
- The library drops a scan's spaces and blank lines, and a byte order mark at its very start. They aren't
  listed as repairs.
- The name's line is the first of two, or the last of three. The other lines have to be exactly right,
  and give its length. If it's up to 5 short, fillers are added at its end. If it's up to 5 long, the
  extra characters are dropped from its end, so long as they're all fillers, which a K isn't. These
  aren't repairs, and don't depend on forms or the limit on guesses.
- Any other scan of the wrong lengths is refused, with its lengths as they were scanned.
- A row's note "read as a visa" or "read as a card" goes by the layout, and not by the document code. So
  a passport whose lines are cut to a card's length is read as a card.
- Added or dropped fillers are the last note in a crew list's row, as in "name line lengthened by 2" or
  "name line shortened by 1".
- A name is read with its fillers added or dropped, so an added one counts as a K's neighbour, and is in
  the text of an unreadable name. Only the mark for a name that may be cut short ignores added fillers.
- A card's number that runs on into the optional data is returned whole. A filler inside a number is
  kept as `<`.
- A long number ends at the first filler that was scanned. If it fails its checks, and could pass its
  own digit by ending at a K, with up to the limit on guesses before that, it's unreadable. If it
  passes both with and without such a K as its end, that K is a blind spot.
- Today's year has to be from 100 to 9899.
- A form is a document letter (P, V, I, A or C), an issuer as the reader returns it, and a pattern of
  1 to 9 characters. So `D<<` is a bad issuer, and a form for D doesn't apply to DEU.
- A list of more than 1,000 forms, counting repeats, fails the call before any form is looked at.
  Otherwise its first bad form does, before the scan is looked at.
- A form applies if its letter is the code's first scanned character, with 1 counting as I, and its
  issuer is the issuing state after repairs. The code may be ambiguous or unreadable. None applies if
  the issuing state is, or to a long number.
- Where forms apply, a number that fits one and passes its digit as scanned is the only candidate.
  Otherwise the candidates are the look-alikes that fit one and pass, each counted once. Guesses are
  counted for each form by itself, and a swap is free if that form leaves only one choice.
- A number with no such candidate is out of form. It's unconfirmed, with the candidates that it has
  without forms, or else unreadable. Every other field is read as it is without forms.
- Where forms apply, a blind spot in the number is listed only if the number would still fit one after
  that swap. If it's at a repaired character, it's a swap from the repair: G to 6, and then 6 to G.
- Among the crew list's scans, a line that has only spaces and byte order marks is blank, however many.
- Among the crew list's scans, each byte that isn't UTF-8 counts as one character, even in a run of them.
- In the crew list's file of forms, any white space separates the parts, and a byte order mark at the
  start is dropped. A line without three parts is a bad form, and the file is checked even with no scans.
