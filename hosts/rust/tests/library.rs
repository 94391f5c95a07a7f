//! Calls the library as a service would, with no crew list.
mod common;

use common::{specimens, TODAY};
use stet_passport_lines::{read_document, stet, ReadingText, TimeDate};

#[test]
fn a_repair_arrives_as_rust_values() {
    let passport = read_document(&specimens::TD3.replace("902C3", "9O2C3"), &TODAY, 1).unwrap();
    assert_eq!(passport.number, ReadingText::Repaired("L898902C3".into()));
    let [repair] = passport.repairs.as_slice() else {
        panic!("expected one repair")
    };
    assert_eq!((repair.line, repair.column), (2, 6));
    assert_eq!((repair.scanned, repair.replacement), ('O', '0'));
}

#[test]
fn arguments_out_of_range_are_rejected() {
    let no_such_day = TimeDate {
        month: 2,
        day: 30,
        ..TODAY
    };
    let too_late = TimeDate {
        year: 9999,
        ..TODAY
    };
    for (today, guesses) in [(TODAY, 3), (TODAY, -1), (no_such_day, 1), (too_late, 1)] {
        let result = read_document(specimens::TD3, &today, guesses);
        assert!(matches!(result, Err(stet::Error::Call(_))));
    }
}
