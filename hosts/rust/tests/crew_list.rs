use stet_passport_lines::{read_document, stet, ReadingText, TimeDate};

const TODAY: TimeDate = TimeDate {
    year: 2027,
    month: 1,
    day: 8,
};
const PASSPORT: &str = "P<UTOERIKSSON<<ANNA<MARIA<<<<<<<<<<<<<<<<<<<\n\
                        L898902C36UTO7408122F1204159ZE184226B<<<<<10";
const CARD: &str = "I<UTOD231458907<<<<<<<<<<<<<<<\n\
                    7408122F3204153UTO740812002158\n\
                    ERIKSSON<<ANNA<MARIA<<<<<<<<<<";

fn only_row(scan: &str) -> String {
    let csv = crew_list::to_csv(scan, &TODAY).unwrap();
    csv.lines().skip(1).collect()
}

#[test]
fn the_sample_crew_is_listed() {
    let csv = crew_list::to_csv(include_str!("../crew.txt"), &TODAY).unwrap();
    assert_eq!(csv, include_str!("../crew.csv"));
}

#[test]
fn doubtful_values_stay_out_of_their_cells() {
    assert_eq!(
        only_row(
            &PASSPORT
                .replace("7408122", "74\",122")
                .replace("ANNA", "ANN4")
        ),
        "1,,,UTO,,F,,UTO,,\"name is unreadable; birth date is unreadable; \
         number is unconfirmed as L898902C3; expiry date is unconfirmed as 2012-04-15\""
    );
}

#[test]
fn a_card_that_fails_its_composite_digit_has_a_note() {
    // The wrong date passes its own digit, and a guess at the optional data would hide it.
    assert_eq!(
        only_row(&CARD.replace("7408122F", "9008102F")),
        "1,ERIKSSON,ANNA MARIA,UTO,,F,,UTO,,\"read as a card; \
         birth date is unconfirmed as 1990-08-10; number is unconfirmed as D23145890; \
         expiry date is unconfirmed as 2032-04-15; \
         a check digit fails, perhaps in the optional data\""
    );
}

#[test]
fn a_guess_at_the_optional_data_leaves_the_number_and_dates_out() {
    let card = "I<UTO533401372059150070270<<<<\n\
                0003115M3106028UTO<<<<<<<<<<<6\n\
                SMITH<<JOHN<<<<<<<<<<<<<<<<<<<";
    assert_eq!(
        only_row(card),
        "1,SMITH,JOHN,UTO,,M,,UTO,,\"read as a card; birth date is unconfirmed as 2000-03-11; \
         number is unconfirmed as 533401372; expiry date is unconfirmed as 2031-06-02; \
         0 at 1:21 repaired to Q\""
    );
}

/// A check digit notices any one digit that's read as another. These have digits only in checked
/// fields, and no note but their kind when they're clean.
#[test]
fn every_misread_digit_gets_a_note() {
    let larger_card = "I<UTOERIKSSON<<ANNA<MARIA<<<<<<<<<<<\nD231458907UTO7408122F12041591020<<<5";
    let card = "read as a card";
    for (scan, kind) in [(PASSPORT, ""), (CARD, card), (larger_card, card)] {
        let has_note = |scan: &str| !only_row(scan).ends_with(&format!(",\"{kind}\""));
        assert!(!has_note(scan), "{scan}");
        for (at, digit) in scan.match_indices(|char: char| char.is_ascii_digit()) {
            for other in ('0'..='9').filter(|other| !digit.starts_with(*other)) {
                let misread = format!("{}{other}{}", &scan[..at], &scan[at + 1..]);
                assert!(has_note(&misread), "no note for\n{misread}");
            }
        }
    }
}

#[test]
fn unknown_parts_of_a_birth_date_and_blind_spots_are_shown() {
    let visa = "V<UTOERIKSSON<<ANNA<MARIA<<<<<<<<<<<\n600000000 2 D<< 74<<<<1 < 1204159 <<<<<<<<";
    assert_eq!(
        only_row(visa),
        "1,ERIKSSON,ANNA MARIA,D,1974-XX-XX,X,600000000,UTO,2012-04-15,\
         \"read as a visa; 6 at 2:1 could be G\""
    );
}

#[test]
fn a_name_that_may_have_run_together_has_a_note() {
    let row = |first_line: &str| {
        only_row(&format!(
            "{first_line:<<44}\n5334013720UTO8803115M3106028<<<<<<<<<<<<<<04"
        ))
    };
    assert_eq!(
        row("P<UTOSMITH<KJOHN<PAUL"),
        "1,SMITH KJOHN PAUL,,UTO,1988-03-11,M,533401372,UTO,2031-06-02,\"K at 1:12 could be <\""
    );
    assert!(row("P<UTOSMITHKKJOHN").ends_with(",\"K at 1:11 could be <; K at 1:12 could be <\""));
    for sound in ["P<UTOSUKARNO", "P<D<<KRAUS", "P<UTOCLARK<<KATE"] {
        assert!(row(sound).ends_with(",\"\""), "{sound}");
    }
}

#[test]
fn a_miscount_of_the_fillers_is_the_last_note() {
    let row = |length: usize| {
        only_row(&format!(
            "{:<<length$}\n5364013723GBR8803115M3106028<<<<<<<<<<<<<<08",
            "P<GBRSMITH<<JOHN"
        ))
    };
    let start = "1,SMITH,JOHN,GBR,1988-03-11,M,536401372,GBR,2031-06-02,\"6 at 2:3 could be G";
    for (length, end) in [
        (39, "; name line lengthened by 5"),
        (43, "; name line lengthened by 1"),
        (44, ""),
        (45, "; name line shortened by 1"),
        (49, "; name line shortened by 5"),
    ] {
        assert_eq!(row(length), format!("{start}{end}\""));
    }
    for length in [38, 50] {
        assert!(row(length).ends_with(&format!("their lengths are [{length}, 44]\"")));
    }
}

fn passport_row(start: &str, length: usize, nationality: &str) -> String {
    only_row(&format!(
        "{start:<<length$}\n5334013720{nationality}8803115M3106028<<<<<<<<<<<<<<04"
    ))
}

#[test]
fn a_name_and_issuer_that_may_be_shifted_have_a_note() {
    assert_eq!(
        passport_row("PAUSANDERSON<<JOHN", 43, "AUS"),
        "1,NDERSON,JOHN,AUS,1988-03-11,M,533401372,USA,2031-06-02,\
         \"name and issuer may be shifted; name line lengthened by 1\""
    );
    assert_eq!(
        passport_row("P<D<KLEIN<<HANS", 43, "D<<"),
        "1,LEIN,HANS,D,1988-03-11,M,533401372,D,2031-06-02,\
         \"K at 1:5 repaired to <; name and issuer may be shifted; name line lengthened by 1\""
    );
    assert_eq!(
        passport_row("P<<GBRSMITH<<JOHN", 45, "GBR"),
        "1,RSMITH,JOHN,GBR,1988-03-11,M,533401372,,2031-06-02,\
         \"issuer is unreadable; name and issuer may be shifted; name line shortened by 1\""
    );
}

#[test]
fn a_shift_takes_both_a_miscount_and_a_doubt_about_the_issuer() {
    for (length, nationality, cell, notes) in [
        (43, "GBR", "GBR", "name line lengthened by 1"),
        (
            43,
            "6BR",
            "GBR",
            "6 at 2:11 repaired to G; name line lengthened by 1",
        ),
        (44, "AUS", "AUS", ""),
    ] {
        assert_eq!(
            passport_row("P<GBRSMITH<<JOHN", length, nationality),
            format!("1,SMITH,JOHN,{cell},1988-03-11,M,533401372,GBR,2031-06-02,\"{notes}\"")
        );
    }
}

#[test]
fn a_repair_arrives_as_rust_values() {
    let passport = read_document(&PASSPORT.replace("902C3", "9O2C3"), &TODAY, 1).unwrap();
    assert_eq!(passport.number, ReadingText::Repaired("L898902C3".into()));
    let [repair] = passport.repairs.as_slice() else {
        panic!("expected one repair")
    };
    assert_eq!((repair.line, repair.column), (2, 6));
    assert_eq!((repair.scanned, repair.replacement), ('O', '0'));
}

#[test]
fn arguments_out_of_range_are_rejected() {
    let no_such_day = TimeDate {
        month: 2,
        day: 30,
        ..TODAY
    };
    let too_late = TimeDate {
        year: 9999,
        ..TODAY
    };
    for (today, guesses) in [(TODAY, 3), (TODAY, -1), (no_such_day, 1), (too_late, 1)] {
        let result = read_document(PASSPORT, &today, guesses);
        assert!(matches!(result, Err(stet::Error::Call(_))));
    }
}
