//! Checks that the row of a visa or a card can't be taken for a passport's.
use stet_passport_lines::{read_document, Layout, TimeDate};

const TODAY: TimeDate = TimeDate {
    year: 2027,
    month: 1,
    day: 9,
};

fn row(scan: &str, forms: &str) -> String {
    let forms = crew_list::parse_forms(forms).unwrap();
    let csv = crew_list::to_csv_with_forms(scan, &TODAY, &forms).unwrap();
    csv.lines().skip(1).collect()
}

#[test]
fn a_visa_has_a_note_before_every_other() {
    let visa = |length: usize| {
        format!(
            "{:<<length$}\n5334013720GBR8803115M3601017<<<<<<<<<<<<<<<<",
            "VNUSASMITH<<JOHN"
        )
    };
    assert_eq!(
        row(&visa(44), ""),
        "1,SMITH,JOHN,GBR,1988-03-11,M,533401372,USA,2036-01-01,\"read as a visa\""
    );
    assert_eq!(
        row(&visa(43), ""),
        "1,SMITH,JOHN,GBR,1988-03-11,M,533401372,USA,2036-01-01,\
         \"read as a visa; name and issuer may be shifted; name line lengthened by 1\""
    );
    assert_eq!(
        row(&visa(44), "V USA ########"),
        "1,SMITH,JOHN,GBR,1988-03-11,M,,USA,2036-01-01,\"read as a visa; \
         number fits none of its issuer's forms; number is unconfirmed as 533401372\""
    );
}

#[test]
fn a_card_has_a_note_before_every_other() {
    let misread = "1DUTOXY1OO23454<<<<<<<<<<<<<<<\n\
                   9003141M3106028UTO<<<<<<<<<<<0\n\
                   SMITH<<JOHN<<<<<<<<<<<<<<<<<<<";
    assert_eq!(
        row(misread, "I UTO @@#######"),
        "1,SMITH,JOHN,UTO,1990-03-14,M,XY1002345,UTO,2031-06-02,\
         \"read as a card; O at 1:9 repaired to 0; O at 1:10 repaired to 0\""
    );
    let short = "I<UTO5334013720<<<<<<<<<<<<<<<\n\
                 8803115M3106028GBR<<<<<<<<<<<4\n\
                 SMITH<<JOHN<<<<<<<<<<<<<<<<";
    assert_eq!(
        row(short, ""),
        "1,SMITH,JOHN,GBR,1988-03-11,M,533401372,UTO,2031-06-02,\
         \"read as a card; name line lengthened by 3\""
    );
}

/// Doc 9303's specimen of each layout.
const SPECIMENS: [&str; 5] = [
    "I<UTOD231458907<<<<<<<<<<<<<<<\n7408122F1204159UTO<<<<<<<<<<<6\nERIKSSON<<ANNA<MARIA<<<<<<<<<<",
    "I<UTOERIKSSON<<ANNA<MARIA<<<<<<<<<<<\nD231458907UTO7408122F1204159<<<<<<<6",
    "P<UTOERIKSSON<<ANNA<MARIA<<<<<<<<<<<<<<<<<<<\nL898902C36UTO7408122F1204159ZE184226B<<<<<10",
    "V<UTOERIKSSON<<ANNA<MARIA<<<<<<<<<<<<<<<<<<<\nL8988901C4XXX4009078F96121096ZE184226B<<<<<<",
    "V<UTOERIKSSON<<ANNA<MARIA<<<<<<<<<<<\nL8988901C4XXX4009078F9612109<<<<<<<<",
];

/// What a scan's row has to say first. This names every layout, so a new one has to be decided.
fn kind_note(scan: &str) -> Option<&str> {
    match read_document(scan, &TODAY, 1).ok()?.layout {
        Layout::Td3 => None,
        Layout::Td1 | Layout::Td2 => Some("read as a card"),
        Layout::MrvA | Layout::MrvB => Some("read as a visa"),
    }
}

/// Each character is lost or misread in turn, which brings out the other notes, and refusals too.
#[test]
fn any_row_but_a_passports_starts_its_notes_with_its_kind() {
    for specimen in SPECIMENS {
        for at in 0..specimen.len() {
            for misread in ["", "<", "<<", "K", "0", "O", "6", "?", "P", "V"] {
                let scan = format!("{}{misread}{}", &specimen[..at], &specimen[at + 1..]);
                for forms in ["", "P UTO #\nV UTO #\nI UTO #"] {
                    let row = row(&scan, forms);
                    let notes = row.split('"').nth(1).unwrap().split("; ");
                    let kinds = notes
                        .enumerate()
                        .filter(|(_, note)| note.starts_with("read as"));
                    let expected = kind_note(&scan).map(|note| (0, note));
                    assert_eq!(Vec::from_iter(kinds), Vec::from_iter(expected), "{scan}");
                }
            }
        }
    }
}
