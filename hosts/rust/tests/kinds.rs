//! Checks that the row of a visa or a card can't be taken for a passport's.
mod common;

use common::{row, row_with_forms, specimens, two_lines, TODAY};
use stet_passport_lines::{read_document, Layout};

#[test]
fn a_visa_has_a_note_before_every_other() {
    let data = "5334013720GBR8803115M3601017<<<<<<<<<<<<<<<<";
    let visa = |length| two_lines("VNUSASMITH<<JOHN", length, data);
    assert_eq!(
        row(&visa(44)),
        "1,SMITH,JOHN,GBR,1988-03-11,M,533401372,USA,2036-01-01,\"read as a visa\""
    );
    assert_eq!(
        row(&visa(43)),
        "1,SMITH,JOHN,GBR,1988-03-11,M,533401372,USA,2036-01-01,\
         \"read as a visa; name and issuer may be shifted; name line lengthened by 1\""
    );
    assert_eq!(
        row_with_forms(&visa(44), "V USA ########"),
        "1,SMITH,JOHN,GBR,1988-03-11,M,,USA,2036-01-01,\"read as a visa; \
         number fits none of its issuer's forms; number is unconfirmed as 533401372\""
    );
}

#[test]
fn a_card_has_a_note_before_every_other() {
    let misread = "1DUTOXY1OO23454<<<<<<<<<<<<<<<\n\
                   9003141M3106028UTO<<<<<<<<<<<0\n\
                   SMITH<<JOHN<<<<<<<<<<<<<<<<<<<";
    assert_eq!(
        row_with_forms(misread, "I UTO @@#######"),
        "1,SMITH,JOHN,UTO,1990-03-14,M,XY1002345,UTO,2031-06-02,\
         \"read as a card; O at 1:9 repaired to 0; O at 1:10 repaired to 0\""
    );
    let short = "I<UTO5334013720<<<<<<<<<<<<<<<\n\
                 8803115M3106028GBR<<<<<<<<<<<4\n\
                 SMITH<<JOHN<<<<<<<<<<<<<<<<";
    assert_eq!(
        row(short),
        "1,SMITH,JOHN,GBR,1988-03-11,M,533401372,UTO,2031-06-02,\
         \"read as a card; name line lengthened by 3\""
    );
}

/// What a scan's row has to say first. This names every layout, so a new one has to be decided.
fn kind_note(scan: &str) -> Option<&str> {
    match read_document(scan, &TODAY, 1).ok()?.layout {
        Layout::Td3 => None,
        Layout::Td1 | Layout::Td2 => Some("read as a card"),
        Layout::MrvA | Layout::MrvB => Some("read as a visa"),
    }
}

/// Each character is lost or misread in turn, which brings out the other notes, and refusals too.
#[test]
fn any_row_but_a_passports_starts_its_notes_with_its_kind() {
    for specimen in specimens::ALL {
        for at in 0..specimen.len() {
            for misread in ["", "<", "<<", "K", "0", "O", "6", "?", "P", "V"] {
                let scan = format!("{}{misread}{}", &specimen[..at], &specimen[at + 1..]);
                for forms in ["", "P UTO #\nV UTO #\nI UTO #"] {
                    let row = row_with_forms(&scan, forms);
                    let notes = row.split('"').nth(1).unwrap().split("; ");
                    let kinds = notes
                        .enumerate()
                        .filter(|(_, note)| note.starts_with("read as"));
                    let expected = kind_note(&scan).map(|note| (0, note));
                    assert_eq!(Vec::from_iter(kinds), Vec::from_iter(expected), "{scan}");
                }
            }
        }
    }
}
