//! The date, the documents and the helpers that the tests share.
#![allow(dead_code)] // Each file of tests is built alone, and uses only some of these.

use std::io::{ErrorKind, Write};
use std::process::{Command, Output, Stdio};
use stet_passport_lines::TimeDate;

pub const TODAY: TimeDate = TimeDate {
    year: 2027,
    month: 1,
    day: 9,
};

/// The sample crew's scans, and their list.
pub const CREW: &str = include_str!("../../crew.txt");
pub const CREW_LIST: &str = include_str!("../../crew.csv");

/// Doc 9303's specimen of each layout.
pub mod specimens {
    pub const TD1: &str = "I<UTOD231458907<<<<<<<<<<<<<<<\n\
                           7408122F1204159UTO<<<<<<<<<<<6\n\
                           ERIKSSON<<ANNA<MARIA<<<<<<<<<<";
    pub const TD2: &str = "I<UTOERIKSSON<<ANNA<MARIA<<<<<<<<<<<\n\
                           D231458907UTO7408122F1204159<<<<<<<6";
    pub const TD3: &str = "P<UTOERIKSSON<<ANNA<MARIA<<<<<<<<<<<<<<<<<<<\n\
                           L898902C36UTO7408122F1204159ZE184226B<<<<<10";
    pub const MRV_A: &str = "V<UTOERIKSSON<<ANNA<MARIA<<<<<<<<<<<<<<<<<<<\n\
                             L8988901C4XXX4009078F96121096ZE184226B<<<<<<";
    pub const MRV_B: &str = "V<UTOERIKSSON<<ANNA<MARIA<<<<<<<<<<<\n\
                             L8988901C4XXX4009078F9612109<<<<<<<<";
    pub const ALL: [&str; 5] = [TD1, TD2, TD3, MRV_A, MRV_B];
}

/// A sound passport, and then the start of its first line and its whole second line.
pub const PASSPORT: &str = "P<GBRSMITH<<JOHN<<<<<<<<<<<<<<<<<<<<<<<<<<<<\n\
                            5334013720GBR8803115M3106028<<<<<<<<<<<<<<04";
pub const PASSPORT_START: &str = "P<GBRSMITH<<JOHN";
pub const PASSPORT_DATA: &str = "5334013720GBR8803115M3106028<<<<<<<<<<<<<<04";

/// A scan whose first line is its start, and then fillers up to this length.
pub fn two_lines(start: &str, length: usize, second_line: &str) -> String {
    format!("{start:<<length$}\n{second_line}")
}

/// The one row that a scan gets. This doesn't start the program, so a test can ask for thousands.
pub fn row(scan: &str) -> String {
    row_with_forms(scan, "")
}

/// The same, given the text of a file of forms.
pub fn row_with_forms(scan: &str, forms: &str) -> String {
    let forms = crew_list::parse_forms(forms).unwrap();
    let csv = crew_list::to_csv_with_forms(scan, &TODAY, &forms).unwrap();
    let [_header, row] = Vec::from_iter(csv.lines())[..] else {
        panic!("expected one row in\n{csv}")
    };
    row.to_string()
}

/// Runs the built program.
pub fn run(arguments: &[&str], input: &[u8]) -> Output {
    let mut child = Command::new(env!("CARGO_BIN_EXE_crew_list"))
        .args(arguments)
        .stdin(Stdio::piped())
        .stdout(Stdio::piped())
        .stderr(Stdio::piped())
        .spawn()
        .unwrap();
    // It doesn't read its input if it refuses its arguments.
    if let Err(error) = child.stdin.take().unwrap().write_all(input) {
        assert_eq!(error.kind(), ErrorKind::BrokenPipe);
    }
    child.wait_with_output().unwrap()
}

/// The list that a run printed. It has to have succeeded.
pub fn list(output: Output) -> String {
    assert_eq!(output.status.code(), Some(0));
    String::from_utf8(output.stdout).unwrap()
}

/// What a run said on standard error. It has to have ended with this code, and printed no list.
pub fn complaint(output: Output, code: i32) -> String {
    assert_eq!((output.status.code(), output.stdout), (Some(code), vec![]));
    String::from_utf8(output.stderr).unwrap()
}
