# Reviews

## 2027-01-09, at fe65652
I found no bug in the library, and one small one in the crew list.

### What I tried
All of it went through the built Rust crate or the crew list, with today as 2027-01-09.
- 200,000 documents built from a known answer, in all five layouts, with long numbers and forms, and
  with look-alikes up to the limit on guesses. No date came out wrong, and no number was wrongly
  repaired. A wrong verified number had a blind spot, unless it had two look-alikes that cancel out.
- Every length of name in each layout, with its line from 7 short to 7 long, at 0, 1 and 2 guesses.
- 60,000 garbled scans in one crew list. Each got a well-formed row, and a note if its composite digit failed.
- The edges of both centuries, 29 February, unknown birth dates, bad arguments and bad files of forms.
- CR LF, form feeds, Unicode spaces, NUL, byte order marks, and the same scan twice.
- Scans of 50 MB (under 1 s), the widest search by 1,000 forms (0.13 s), and 300,000 calls (no growth in memory).

### Bugs
1. **A byte order mark before blank lines makes a row for a scan that isn't there.** It's minor.
   - Input: a crew list's scans that start with a byte order mark and two line breaks, and then have one
     sound passport. `{ printf '\357\273\277\n\n'; head -2 hosts/rust/crew.txt; }` makes such a file.
   - Right answer: one row, numbered 1, as there is without the mark. NOTES.md says that blank lines and
     a byte order mark at the very start are dropped.
   - What it did: row 1 is empty, with the note "expected 3 lines of 30 characters, or 2 of 36 or 44, but
     their lengths are []". The passport is row 2, so its number no longer matches its image. A file
     that holds only the mark gets that empty row too.

### For the owner to decide
Each of these follows a written rule, so it isn't a bug, but it puts a wrong value in the crew list. Each
was seen with one guess allowed. Name lines are filled with `<`, and the rest of each scan is sound.

1. **A character lost before the name can give another real issuer.** `P<AUSANDERSON<<JOHN` without its
   first `<`, at 43 characters, is NDERSON, JOHN, issued by USA. `P<RUSALEKSEEV` goes the same way. The only note
   is "name line lengthened by 1", which a harmless miscount gets too. USA's forms are then applied.
   Should such a row say that the name and the issuer need a look?
2. **A second K hides the warning for given names that join the surname.** `SMITH<KJOHN` is warned of.
   `SMITH<KJOHN<<K` is the surname SMITH KJOHN with the given name K, and has no note. Nor does
   `SMITH<<JOHNKKKK`, or the documented `SMITH<<JOHNK<PAUL`. Should given names that are only Ks count as none?
3. **One misread character can be verified, with no blind spot.** The check digits can't tell apart any two
   characters whose values differ by 10, 20 or 30, and only G for 6 and K for `<` are listed. With no note,
   583401372 read as 5S3401372 is verified, as are LM1234577 read as 1M1234577 or LW1234577, and PA1234577
   read as FA1234577. The form `@@#######` doesn't catch the last two. Should more pairs be blind spots?
4. **A doubtful document code turns the forms off, and the crew list doesn't say so.** Take the form
   `P CHN E@#######`, and EA1002345 read as EA1OO2345. With the code `PO` it's repaired. With `P0`, which
   may be PO, PD or PQ, the wrong number is verified and the row has no note. Should a form apply when
   every candidate has its letter, or the row get a note?
5. **A short line can hide that a name filled its field.** A card's `PAPANDROPOULOUS<<JONATHON<ALEC` that
   loses ALEC is read as JONATHON. It's noted as lengthened by 4, but isn't marked as possibly cut short.
   This is the other side of the open question in NOTES.md.
6. **Wrong repairs are common when the error isn't a look-alike.** Of 20,000 nine-digit numbers with one
   digit changed at random, and no forms, 29% were repaired to a wrong number. For example, 533401372 read as
   593401372 becomes 5934O1372. The crew list fills the cell, and notes it like any other repair. The owner
   has accepted that a repair can be wrong, but may not know the rate.

Three limits that the owner has already decided are as README.md gives them: two look-alikes that cancel
out, 66 for GG under two forms, and G34401672 repaired into a listed form.
