//! Checks the cells and the notes of a crew list's rows.
mod common;

use common::{
    row, row_with_forms, specimens, two_lines, CREW, CREW_LIST, PASSPORT_DATA, PASSPORT_START,
    TODAY,
};

const CARD_WITH_OPTIONAL_DATA: &str = "I<UTOD231458907<<<<<<<<<<<<<<<\n\
                                       7408122F3204153UTO740812002158\n\
                                       ERIKSSON<<ANNA<MARIA<<<<<<<<<<";

#[test]
fn the_sample_crew_is_listed() {
    let csv = crew_list::to_csv_with_forms(CREW, &TODAY, &[]).unwrap();
    assert_eq!(csv, CREW_LIST);
}

#[test]
fn doubtful_values_stay_out_of_their_cells() {
    assert_eq!(
        row(&specimens::TD3
            .replace("7408122", "74\",122")
            .replace("ANNA", "ANN4")),
        "1,,,UTO,,F,,UTO,,\"name is unreadable; birth date is unreadable; \
         number is unconfirmed as L898902C3; expiry date is unconfirmed as 2012-04-15\""
    );
}

#[test]
fn a_card_that_fails_its_composite_digit_has_a_note() {
    // The wrong date passes its own digit, and a guess at the optional data would hide it.
    assert_eq!(
        row(&CARD_WITH_OPTIONAL_DATA.replace("7408122F", "9008102F")),
        "1,ERIKSSON,ANNA MARIA,UTO,,F,,UTO,,\"read as a card; \
         birth date is unconfirmed as 1990-08-10; number is unconfirmed as D23145890; \
         expiry date is unconfirmed as 2032-04-15; \
         a check digit fails, perhaps in the optional data\""
    );
}

#[test]
fn a_guess_at_the_optional_data_leaves_the_number_and_dates_out() {
    let card = "I<UTO533401372059150070270<<<<\n\
                0003115M3106028UTO<<<<<<<<<<<6\n\
                SMITH<<JOHN<<<<<<<<<<<<<<<<<<<";
    assert_eq!(
        row(card),
        "1,SMITH,JOHN,UTO,,M,,UTO,,\"read as a card; birth date is unconfirmed as 2000-03-11; \
         number is unconfirmed as 533401372; expiry date is unconfirmed as 2031-06-02; \
         0 at 1:21 repaired to Q\""
    );
}

/// A check digit notices any one digit that's read as another. These have digits only in checked
/// fields, and no note but their kind when they're clean.
#[test]
fn every_misread_digit_gets_a_note() {
    let larger_card = "I<UTOERIKSSON<<ANNA<MARIA<<<<<<<<<<<\nD231458907UTO7408122F12041591020<<<5";
    let card = "read as a card";
    for (scan, kind) in [
        (specimens::TD3, ""),
        (CARD_WITH_OPTIONAL_DATA, card),
        (larger_card, card),
    ] {
        let has_note = |scan: &str| !row(scan).ends_with(&format!(",\"{kind}\""));
        assert!(!has_note(scan), "{scan}");
        for (at, digit) in scan.match_indices(|char: char| char.is_ascii_digit()) {
            for other in ('0'..='9').filter(|other| !digit.starts_with(*other)) {
                let misread = format!("{}{other}{}", &scan[..at], &scan[at + 1..]);
                assert!(has_note(&misread), "no note for\n{misread}");
            }
        }
    }
}

#[test]
fn unknown_parts_of_a_birth_date_and_blind_spots_are_shown() {
    let visa = "V<UTOERIKSSON<<ANNA<MARIA<<<<<<<<<<<\n600000000 2 D<< 74<<<<1 < 1204159 <<<<<<<<";
    assert_eq!(
        row(visa),
        "1,ERIKSSON,ANNA MARIA,D,1974-XX-XX,X,600000000,UTO,2012-04-15,\
         \"read as a visa; 6 at 2:1 could be G\""
    );
}

#[test]
fn an_unknown_year_of_birth_is_shown_without_a_note() {
    for (data, born) in [
        ("5334013720GBR<<03115M3106028<<<<<<<<<<<<<<02", "XXXX-03-11"),
        ("5334013720GBR<<<<<<0M3106028<<<<<<<<<<<<<<00", "XXXX-XX-XX"),
    ] {
        assert_eq!(
            row(&two_lines(PASSPORT_START, 44, data)),
            format!("1,SMITH,JOHN,GBR,{born},M,533401372,GBR,2031-06-02,\"\"")
        );
    }
}

#[test]
fn a_filler_inside_a_number_is_kept_and_fits_no_form() {
    let card = "I<UTOAB12<34571<<<<<<<<<<<<<<<\n\
                8803115M3106028UTO<<<<<<<<<<<2\n\
                SMITH<<JOHN<<<<<<<<<<<<<<<<<<<";
    assert_eq!(
        row(card),
        "1,SMITH,JOHN,UTO,1988-03-11,M,AB12<3457,UTO,2031-06-02,\"read as a card\""
    );
    assert_eq!(
        row_with_forms(card, "I UTO ?????????"),
        "1,SMITH,JOHN,UTO,1988-03-11,M,,UTO,2031-06-02,\"read as a card; \
         number fits none of its issuer's forms; number is unconfirmed as AB12<3457\""
    );
}

#[test]
fn a_larger_card_with_a_long_number_comes_under_no_form() {
    let data = "D23145890<GBR8803115M31060287349<<<6";
    assert_eq!(
        row_with_forms(&two_lines("I<UTOSMITH<<JOHN", 38, data), "I UTO #########"),
        "1,SMITH,JOHN,GBR,1988-03-11,M,D23145890734,UTO,2031-06-02,\
         \"read as a card; name and issuer may be shifted; name line shortened by 2\""
    );
}

#[test]
fn the_notes_on_empty_cells_are_in_the_order_of_the_columns() {
    let data = "5334013720GB?8803115N3106028<<<<<<<<<<<<<<04";
    assert_eq!(
        row(&two_lines("P<GB0SMITH<<JOHN", 44, data)),
        "1,SMITH,JOHN,,1988-03-11,,533401372,,2031-06-02,\
         \"nationality is unreadable; sex is unreadable; issuer could be GBO or GBD\""
    );
}

#[test]
fn each_kind_of_note_has_its_place() {
    let data = "5334013720GB08803115M36O1017<<<<<<<<";
    assert_eq!(
        row_with_forms(&two_lines("VNU5ASM1TH<KJOHN", 34, data), "V USA ########"),
        "1,SMITH KJOHN,,,1988-03-11,M,,USA,2036-01-01,\"read as a visa; \
         number fits none of its issuer's forms; \
         nationality could be GBO or GBD; number is unconfirmed as 533401372; \
         5 at 1:4 repaired to S; 1 at 1:8 repaired to I; O at 2:24 repaired to 0; \
         K at 1:12 could be <; name and issuer may be shifted; name line lengthened by 2\""
    );
}

#[test]
fn a_name_that_may_have_run_together_has_a_note() {
    let data = PASSPORT_DATA.replace("GBR", "UTO");
    let scan = |start| two_lines(start, 44, &data);
    assert_eq!(
        row(&scan("P<UTOSMITH<KJOHN<PAUL")),
        "1,SMITH KJOHN PAUL,,UTO,1988-03-11,M,533401372,UTO,2031-06-02,\"K at 1:12 could be <\""
    );
    assert!(
        row(&scan("P<UTOSMITHKKJOHN")).ends_with(",\"K at 1:11 could be <; K at 1:12 could be <\"")
    );
    for sound in ["P<UTOSUKARNO", "P<D<<KRAUS", "P<UTOCLARK<<KATE"] {
        assert!(row(&scan(sound)).ends_with(",\"\""), "{sound}");
    }
}

#[test]
fn a_miscount_of_the_fillers_is_the_last_note() {
    let data = "5364013723GBR8803115M3106028<<<<<<<<<<<<<<08";
    let scan = |length| two_lines(PASSPORT_START, length, data);
    let start = "1,SMITH,JOHN,GBR,1988-03-11,M,536401372,GBR,2031-06-02,\"6 at 2:3 could be G";
    for (length, end) in [
        (39, "; name line lengthened by 5"),
        (43, "; name line lengthened by 1"),
        (44, ""),
        (45, "; name line shortened by 1"),
        (49, "; name line shortened by 5"),
    ] {
        assert_eq!(row(&scan(length)), format!("{start}{end}\""));
    }
    for length in [38, 50] {
        assert!(row(&scan(length)).ends_with(&format!("their lengths are [{length}, 44]\"")));
    }
}

#[test]
fn a_name_and_issuer_that_may_be_shifted_have_a_note() {
    let data = |nationality| PASSPORT_DATA.replace("GBR", nationality);
    assert_eq!(
        row(&two_lines("PAUSANDERSON<<JOHN", 43, &data("AUS"))),
        "1,NDERSON,JOHN,AUS,1988-03-11,M,533401372,USA,2031-06-02,\
         \"name and issuer may be shifted; name line lengthened by 1\""
    );
    assert_eq!(
        row(&two_lines("P<D<KLEIN<<HANS", 43, &data("D<<"))),
        "1,LEIN,HANS,D,1988-03-11,M,533401372,D,2031-06-02,\
         \"K at 1:5 repaired to <; name and issuer may be shifted; name line lengthened by 1\""
    );
    assert_eq!(
        row(&two_lines("P<<GBRSMITH<<JOHN", 45, &data("GBR"))),
        "1,RSMITH,JOHN,GBR,1988-03-11,M,533401372,,2031-06-02,\
         \"issuer is unreadable; name and issuer may be shifted; name line shortened by 1\""
    );
}

#[test]
fn a_shift_takes_both_a_miscount_and_a_doubt_about_the_issuer() {
    for (length, nationality, cell, notes) in [
        (43, "GBR", "GBR", "name line lengthened by 1"),
        (
            43,
            "6BR",
            "GBR",
            "6 at 2:11 repaired to G; name line lengthened by 1",
        ),
        (44, "AUS", "AUS", ""),
    ] {
        let data = PASSPORT_DATA.replace("GBR", nationality);
        assert_eq!(
            row(&two_lines(PASSPORT_START, length, &data)),
            format!("1,SMITH,JOHN,{cell},1988-03-11,M,533401372,GBR,2031-06-02,\"{notes}\"")
        );
    }
}
