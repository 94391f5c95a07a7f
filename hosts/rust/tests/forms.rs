//! Runs the built crew list with a file of forms.
use std::fs::{self, File};
use std::path::{Path, PathBuf};
use std::process::{Command, Output};

const CREW: &str = include_str!("../crew.txt");

/// Tests run at the same time, so each has its own files.
fn file(name: &str, contents: &[u8]) -> PathBuf {
    let path = Path::new(env!("CARGO_TARGET_TMPDIR")).join(name);
    fs::write(&path, contents).unwrap();
    path
}

fn run(forms: &Path, scans: &str) -> Output {
    let scans_path = forms.with_extension("scans");
    fs::write(&scans_path, scans).unwrap();
    Command::new(env!("CARGO_BIN_EXE_crew_list"))
        .arg("2027-01-08")
        .arg(forms)
        .stdin(File::open(scans_path).unwrap())
        .output()
        .unwrap()
}

fn list(forms: &Path, scans: &str) -> String {
    let output = run(forms, scans);
    assert_eq!(output.status.code(), Some(0));
    String::from_utf8(output.stdout).unwrap()
}

/// Returns what follows the file's name. It has to be the same with no scans.
fn refusal(forms: &Path) -> String {
    let output = run(forms, CREW);
    assert_eq!(output, run(forms, ""));
    assert_eq!((output.status.code(), output.stdout), (Some(2), vec![]));
    let message = String::from_utf8(output.stderr).unwrap();
    let start = format!("crew_list: {}: ", forms.display());
    message.strip_prefix(&start).unwrap().trim_end().to_string()
}

fn british(name: &str, number: &str, composite_digit: char) -> String {
    format!("P<GBR{name:<<39}\n{number}GBR8803115M3106028<<<<<<<<<<<<<<0{composite_digit}\n\n")
}

#[test]
fn only_a_number_that_is_out_of_form_has_the_note_and_it_comes_first() {
    let forms = file(
        "british",
        b"\xef\xbb\xbfP USA @########\r\n \r\n P  GBR\t######### \r\n",
    );
    let scans = [
        british("SMITH<<JOHN", "5364013723", '8'),
        british("SMITH<<JOHN", "53G4013723", '8'),
        british("SMITH<<JOHN", "AB12345671", '2'),
        british("SM3TH<<JOHN", "AB12345671", '2'),
    ];
    assert_eq!(
        Vec::from_iter(list(&forms, &scans.concat()).lines().skip(1)),
        [
            "1,SMITH,JOHN,GBR,1988-03-11,M,536401372,GBR,2031-06-02,\"\"",
            "2,SMITH,JOHN,GBR,1988-03-11,M,536401372,GBR,2031-06-02,\"G at 2:3 repaired to 6\"",
            "3,SMITH,JOHN,GBR,1988-03-11,M,,GBR,2031-06-02,\
             \"number fits none of its issuer's forms; number is unconfirmed as AB1234567\"",
            "4,,,GBR,1988-03-11,M,,GBR,2031-06-02,\"number fits none of its issuer's forms; \
             name is unreadable; number is unconfirmed as AB1234567\"",
        ]
    );
}

#[test]
fn an_empty_file_gives_the_same_list_as_no_file() {
    assert_eq!(list(&file("empty", b""), CREW), include_str!("../crew.csv"));
}

#[test]
fn the_first_bad_line_is_named() {
    let why = |text: &str| refusal(&file("bad", text.as_bytes()));
    let pattern = "the pattern has to be 1 to 9 capital letters, digits, #, @ or ?";
    assert_eq!(
        why("P GBR #########\n\nP GBR\n"),
        format!("line 3: {pattern}")
    );
    assert_eq!(why("P GBR ### ###"), format!("line 1: {pattern}"));
    assert_eq!(
        why("\nP GB ###\nP GBR"),
        "line 2: the issuer has to be a known state, such as GBR or D"
    );
    assert_eq!(
        why("PO GBR ###"),
        "line 1: the document letter has to be P, V, I, A or C"
    );
}

#[test]
fn a_file_may_have_a_thousand_forms() {
    let forms = |count| file("long", "P GBR ###\n\n".repeat(count).as_bytes());
    assert_eq!(list(&forms(1000), CREW), include_str!("../crew.csv"));
    assert_eq!(
        refusal(&forms(1001)),
        "expected at most 1000 forms, but there are 1001"
    );
}

#[test]
fn an_unreadable_file_is_refused() {
    let path = file("unreadable", b"P GBR \xff");
    assert!(refusal(&path).contains("UTF-8"));
    fs::remove_file(&path).unwrap();
    assert!(refusal(&path).contains("No such file"));
}
