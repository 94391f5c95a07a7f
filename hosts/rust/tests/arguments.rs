//! Runs the built crew list with good and bad arguments.
mod common;

use common::{complaint, list, run, two_lines, PASSPORT, PASSPORT_START};

#[test]
fn the_wrong_arguments_get_the_usage_line() {
    for arguments in [&[][..], &["tomorrow"], &["2027-01-09", "forms", "more"]] {
        assert_eq!(
            complaint(run(arguments, PASSPORT.as_bytes()), 2),
            "usage: crew_list YYYY-MM-DD [FORMS] < SCANS, where the date is today's\n"
        );
    }
}

#[test]
fn a_date_that_the_library_rejects_is_an_error() {
    for date in ["2027-02-30", "9900-01-01"] {
        let message = complaint(run(&[date], PASSPORT.as_bytes()), 1);
        assert!(message.starts_with("crew_list: "), "{message}");
        assert!(message.contains("today"), "{message}");
    }
}

#[test]
fn the_date_that_is_given_decides_the_centuries() {
    let data = "5334013720GBR2701105M7801011<<<<<<<<<<<<<<00";
    let scan = two_lines(PASSPORT_START, 44, data);
    for (today, born, expires) in [
        ("2027-01-09", "1927-01-10", "1978-01-01"),
        ("2027-01-10", "2027-01-10", "1978-01-01"),
        ("2028-01-01", "2027-01-10", "2078-01-01"),
    ] {
        let expected = format!("1,SMITH,JOHN,GBR,{born},M,533401372,GBR,{expires},\"\"");
        let csv = list(run(&[today], scan.as_bytes()));
        assert_eq!(Vec::from_iter(csv.lines().skip(1)), [expected]);
    }
}
