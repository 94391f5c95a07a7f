//! Runs the built crew list with a file of forms.
mod common;

use common::{complaint, list, run, two_lines, CREW, CREW_LIST, PASSPORT_START, TODAY};
use std::fs;

/// Returns the file's path. Tests run at the same time, so each has its own files.
fn file(name: &str, contents: &[u8]) -> String {
    let path = format!("{}/{name}", env!("CARGO_TARGET_TMPDIR"));
    fs::write(&path, contents).unwrap();
    path
}

fn list_with(forms: &str, scans: &str) -> String {
    list(run(&[&TODAY.to_string(), forms], scans.as_bytes()))
}

/// Returns what follows the file's name. It has to be the same with no scans.
fn refusal(forms: &str) -> String {
    let arguments = [&TODAY.to_string(), forms];
    let output = run(&arguments, CREW.as_bytes());
    assert_eq!(output, run(&arguments, b""));
    let message = complaint(output, 2);
    let start = format!("crew_list: {forms}: ");
    message.strip_prefix(&start).unwrap().trim_end().to_string()
}

#[test]
fn only_a_number_that_is_out_of_form_has_the_note_ahead_of_the_notes_on_fields() {
    let forms = file(
        "british",
        b"\xef\xbb\xbfP USA @########\r\n \r\n P  GBR\t######### \r\n",
    );
    let in_form = "5364013723GBR8803115M3106028<<<<<<<<<<<<<<08";
    let out_of_form = "AB12345671GBR8803115M3106028<<<<<<<<<<<<<<02";
    let scans = [
        two_lines(PASSPORT_START, 44, in_form),
        two_lines(PASSPORT_START, 44, &in_form.replace("536", "53G")),
        two_lines(PASSPORT_START, 44, out_of_form),
        two_lines("P<GBRSM3TH<<JOHN", 44, out_of_form),
    ];
    assert_eq!(
        Vec::from_iter(list_with(&forms, &scans.join("\n\n")).lines().skip(1)),
        [
            "1,SMITH,JOHN,GBR,1988-03-11,M,536401372,GBR,2031-06-02,\"\"",
            "2,SMITH,JOHN,GBR,1988-03-11,M,536401372,GBR,2031-06-02,\"G at 2:3 repaired to 6\"",
            "3,SMITH,JOHN,GBR,1988-03-11,M,,GBR,2031-06-02,\
             \"number fits none of its issuer's forms; number is unconfirmed as AB1234567\"",
            "4,,,GBR,1988-03-11,M,,GBR,2031-06-02,\"number fits none of its issuer's forms; \
             name is unreadable; number is unconfirmed as AB1234567\"",
        ]
    );
}

#[test]
fn an_empty_file_gives_the_same_list_as_no_file() {
    assert_eq!(list_with(&file("empty", b""), CREW), CREW_LIST);
}

#[test]
fn the_first_bad_line_is_named() {
    let why = |text: &str| refusal(&file("bad", text.as_bytes()));
    let pattern = "the pattern has to be 1 to 9 capital letters, digits, #, @ or ?";
    assert_eq!(
        why("P GBR #########\n\nP GBR\n"),
        format!("line 3: {pattern}")
    );
    assert_eq!(why("P GBR ### ###"), format!("line 1: {pattern}"));
    assert_eq!(
        why("\nP GB ###\nP GBR"),
        "line 2: the issuer has to be a known state, such as GBR or D"
    );
    assert_eq!(
        why("PO GBR ###"),
        "line 1: the document letter has to be P, V, I, A or C"
    );
}

#[test]
fn a_file_may_have_a_thousand_forms() {
    let forms = |count| file("long", "P GBR ###\n\n".repeat(count).as_bytes());
    assert_eq!(list_with(&forms(1000), CREW), CREW_LIST);
    assert_eq!(
        refusal(&forms(1001)),
        "expected at most 1000 forms, but there are 1001"
    );
}

#[test]
fn an_unreadable_file_is_refused() {
    let path = file("unreadable", b"P GBR \xff");
    assert!(refusal(&path).contains("UTF-8"));
    fs::remove_file(&path).unwrap();
    assert!(refusal(&path).contains("No such file"));
}
