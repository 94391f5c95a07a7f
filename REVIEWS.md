# Reviews

## 2027-01-09, at fe65652
I found no bug in the library, and one small one in the crew list.

### What I tried
All of it went through the built Rust crate or the crew list, with today as 2027-01-09.
- 200,000 documents built from a known answer, in all five layouts, with long numbers and forms, and
  with look-alikes up to the limit on guesses. No date came out wrong, and no number was wrongly
  repaired. A wrong verified number had a blind spot, unless it had two look-alikes that cancel out.
- Every length of name in each layout, with its line from 7 short to 7 long, at 0, 1 and 2 guesses.
- 60,000 garbled scans in one crew list. Each got a well-formed row, and a note if its composite digit failed.
- The edges of both centuries, 29 February, unknown birth dates, bad arguments and bad files of forms.
- CR LF, form feeds, Unicode spaces, NUL, byte order marks, and the same scan twice.
- Scans of 50 MB (under 1 s), the widest search by 1,000 forms (0.13 s), and 300,000 calls (no growth in memory).

### Bugs
1. **A byte order mark before blank lines makes a row for a scan that isn't there.** It's minor.
   - Input: a crew list's scans that start with a byte order mark and two line breaks, and then have one
     sound passport. `{ printf '\357\273\277\n\n'; head -2 hosts/rust/crew.txt; }` makes such a file.
   - Right answer: one row, numbered 1, as there is without the mark. NOTES.md says that blank lines and
     a byte order mark at the very start are dropped.
   - What it did: row 1 is empty, with the note "expected 3 lines of 30 characters, or 2 of 36 or 44, but
     their lengths are []". The passport is row 2, so its number no longer matches its image. A file
     that holds only the mark gets that empty row too.

### For the owner to decide
Each of these follows a written rule, so it isn't a bug, but it puts a wrong value in the crew list. Each
was seen with one guess allowed. Name lines are filled with `<`, and the rest of each scan is sound.

1. **A character lost before the name can give another real issuer.** `P<AUSANDERSON<<JOHN` without its
   first `<`, at 43 characters, is NDERSON, JOHN, issued by USA. `P<RUSALEKSEEV` goes the same way. The only note
   is "name line lengthened by 1", which a harmless miscount gets too. USA's forms are then applied.
   Should such a row say that the name and the issuer need a look?
2. **A second K hides the warning for given names that join the surname.** `SMITH<KJOHN` is warned of.
   `SMITH<KJOHN<<K` is the surname SMITH KJOHN with the given name K, and has no note. Nor does
   `SMITH<<JOHNKKKK`, or the documented `SMITH<<JOHNK<PAUL`. Should given names that are only Ks count as none?
3. **One misread character can be verified, with no blind spot.** The check digits can't tell apart any two
   characters whose values differ by 10, 20 or 30, and only G for 6 and K for `<` are listed. With no note,
   583401372 read as 5S3401372 is verified, as are LM1234577 read as 1M1234577 or LW1234577, and PA1234577
   read as FA1234577. The form `@@#######` doesn't catch the last two. Should more pairs be blind spots?
4. **A doubtful document code turns the forms off, and the crew list doesn't say so.** Take the form
   `P CHN E@#######`, and EA1002345 read as EA1OO2345. With the code `PO` it's repaired. With `P0`, which
   may be PO, PD or PQ, the wrong number is verified and the row has no note. Should a form apply when
   every candidate has its letter, or the row get a note?
5. **A short line can hide that a name filled its field.** A card's `PAPANDROPOULOUS<<JONATHON<ALEC` that
   loses ALEC is read as JONATHON. It's noted as lengthened by 4, but isn't marked as possibly cut short.
   This is the other side of the open question in NOTES.md.
6. **Wrong repairs are common when the error isn't a look-alike.** Of 20,000 nine-digit numbers with one
   digit changed at random, and no forms, 29% were repaired to a wrong number. For example, 533401372 read as
   593401372 becomes 5934O1372. The crew list fills the cell, and notes it like any other repair. The owner
   has accepted that a repair can be wrong, but may not know the rate.

Three limits that the owner has already decided are as README.md gives them: two look-alikes that cancel
out, 66 for GG under two forms, and G34401672 repaired into a listed form.

## 2027-01-09, at 496184f
I found no new bug. The bug above is still there, since no code has changed.

### What I tried
I looked where the first review didn't, through the crate that `stet release` builds and the crew list.
- 143,000 damaged copies of 40 known documents: each look-alike, each other character in a data line, one
  character lost and another doubled, the scan cut short at either end, and its lines in another order.
- Every look-alike of all 280 state codes, and every day of a century as both dates, on seven values of today.
- 20,000 misread documents at 0, 1 and 2 guesses, with and without forms. A value changed to another only
  when the limit turned the forms on or off (gap 3). A number that was out of form changed no other field.
- Spaces and tabs anywhere, which changed no answer. The release and the plain build gave the same crew list.
- Specimens from six countries, written from memory, and each issuer's departure that README.md names.
- README.md's first example, small stacks, memory limits, and 19,200 short-lived threads with good and bad forms.
- The crew list piped into itself, and a file of forms that's cut short, a link or a folder.

### For the owner to decide
None of these breaks a written rule. Each was seen with one guess allowed, and name lines are filled with `<`.

1. **A visa's row looks just like a passport's.** The crew list doesn't show the kind of document. `VNUSASMITH<<JOHN`
   over `5334013720GBR8803115M3601017<<<<<<<<<<<<<<<<` gets the issuer USA, the expiry 2036-01-01 and no note.
   If crew send the wrong page, the visa's details go to the port as the passport's. Should a visa or a card get a note?
2. **A name that's cut just after a word isn't marked.** If an issuer simply cuts a card's name at 30 characters,
   FERNANDEZ GARCIA, MARIA LUISA ISABEL is `FERNANDEZ<GARCIA<<MARIA<LUISA<`, which has no note. Nor does
   `WOLFESCHLEGELSTEINHAUSENBERG<<`, which has lost every given name. Should a name be marked when there's
   no room for another word?
3. **Allowing a guess can turn the forms off.** This is gap 4 above, but it also happens when a card's `ID` is read
   as `1D`, though the D is right. Take the form `I UTO @@#######`, and XY1002345 read as XY1OO2345. With no
   guesses the code is ID, and the number is repaired. With one, the code may be ID, IO or IQ, so the wrong
   number is verified, and the row has no note.
4. **A German name can lose its first letter.** This is gap 1 above, for a real miscount of fillers.
   `P<D<<KLEIN<<HANS` with one filler lost after the D, at 43 characters, is LEIN, HANS, issued by D. The notes are
   "K at 1:5 repaired to <; name line lengthened by 1". In the same way, a stray mark before `P<GBRSMITH` gives
   RSMITH, and the notes doubt only the issuer. Should the name be in doubt when such a line's issuer is?
5. **Portugal's cards may fail as Belgium's do,** though README.md names only Belgium. The specimen that I
   remember, `I<PRT000024759<ZZ72<<<<<<<<<<<` over `8010100F2006017PRT<<<<<<<<<<<8`, passes every digit if the
   number's counts the filler. Its number and dates are unconfirmed, and the three numbers that the note offers
   are all wrong. Of 5,000 made-up Belgian cards, 79% got no number, and none got a wrong one.
6. **GBD and GBO are one look-alike apart.** They're two classes of British national, and either one misread as
   the other has no note. No other state code has this problem. Should it be a blind spot?
7. **A passport whose second line lost exactly 8 fillers is read as a TD2 card,** if its first line has 31 to 41
   characters. With `5334013720GBR8803115M3106028<<<<<<04`, the number and dates are right, but the blank
   personal number is verified as "0". Should a code that starts with P be refused at that width?
8. **One scan can upset the rest of a crew list.** A byte that isn't UTF-8, such as Latin-1's `«`, means that no list
   is printed, and the message doesn't say which scan has it. A blank line inside a scan, which the library would
   drop, makes two refused rows, so each later scan's number is one too high. README.md doesn't say that blank
   lines separate the scans.

These limits are as README.md and NOTES.md give them, and none gets a note: an expiry of 991231 is 1999-12-31,
a birth date of 000000 is 2000-XX-XX, and a holder who was born on 1926-03-11 is read as born in 2026.
