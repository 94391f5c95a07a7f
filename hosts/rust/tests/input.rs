//! Runs the built crew list on untidy input, in which each scan has to get its own row.
mod common;

use common::{list, run, PASSPORT, PASSPORT_START, TODAY};

/// The passport gets this row, after its number.
const SOUND: &str = "SMITH,JOHN,GBR,1988-03-11,M,533401372,GBR,2031-06-02,\"\"";

/// Returns the rows without their numbers, which have to count from 1.
fn rows(input: &[u8]) -> Vec<String> {
    let csv = list(run(&[&TODAY.to_string()], input));
    assert!(csv.starts_with("scan,surname,"));
    (1..)
        .zip(csv.lines().skip(1))
        .map(|(number, row)| row.strip_prefix(&format!("{number},")).unwrap().to_string())
        .collect()
}

#[test]
fn a_byte_that_is_not_utf8_spoils_only_its_field() {
    let mut stray = Vec::from(PASSPORT);
    stray[PASSPORT_START.len()] = 0xab;
    let scans = [PASSPORT.as_bytes(), &stray, PASSPORT.as_bytes()];
    let nameless = ",,GBR,1988-03-11,M,533401372,GBR,2031-06-02,\"name is unreadable\"";
    assert_eq!(rows(&scans.join(&b"\n\n"[..])), [SOUND, nameless, SOUND]);
}

/// Every byte that's not ASCII, and then cut-off characters, an overlong one and a surrogate.
fn stray_bytes() -> Vec<Vec<u8>> {
    let runs: [&[u8]; 6] = [
        b"\xe9\xab",
        b"\xef\xbb",
        b"\xf0\x9f\x98",
        b"\xab\xab\xab",
        b"\xc0\x8a",
        b"\xed\xa0\x80",
    ];
    let singles = (0x80..=0xff).map(|byte| vec![byte]);
    singles.chain(runs.map(Vec::from)).collect()
}

#[test]
fn stray_bytes_anywhere_count_as_characters_and_change_no_other_row() {
    // Its mark and its space would spoil it if the whole input were taken for Latin-1.
    let neighbor = format!("\u{feff}{PASSPORT}\u{a0}");
    for stray in stray_bytes() {
        let (mut scans, mut twins) = (Vec::new(), Vec::new());
        for at in 0..=PASSPORT.len() {
            let (before, after) = (
                &PASSPORT[..at],
                PASSPORT.get(at + stray.len()..).unwrap_or(""),
            );
            scans.push(Vec::from(&*neighbor));
            scans.push([before.as_bytes(), &stray, after.as_bytes()].concat());
            twins.push([before, &"«".repeat(stray.len()), after].concat());
        }
        let twin_rows = rows(twins.join("\n\n").as_bytes());
        assert_eq!(twin_rows.len(), twins.len());
        let expected = Vec::from_iter(twin_rows.iter().flat_map(|row| [SOUND, row]));
        assert_eq!(rows(&scans.join(&b"\n\n"[..])), expected, "{stray:x?}");
    }
}

#[test]
fn a_scan_of_any_two_bytes_gets_one_row() {
    let mut input = Vec::new();
    for [first, second] in (0..=u16::MAX).map(u16::to_be_bytes) {
        input.extend([b'P', first, second, b'<', b'\n', b'\n']);
    }
    input.extend(PASSPORT.bytes());

    // Just one pair is two line breaks, and so makes two scans.
    let rows = rows(&input);
    assert_eq!(rows.len(), 256 * 256 + 2);
    assert_eq!(rows.last().unwrap(), SOUND);
}

#[test]
fn a_byte_order_mark_on_its_own_line_gets_no_row() {
    let file = format!("\u{feff}\n\n{PASSPORT}\n");
    assert_eq!(rows(file.as_bytes()), [SOUND]);
    assert_eq!(rows(file.repeat(2).as_bytes()), [SOUND, SOUND]);
    assert!(rows("\u{feff}".as_bytes()).is_empty());
}

/// Every line of up to three characters that show nothing.
fn invisible_lines() -> Vec<String> {
    let parts = ["", " ", "\t", "\r", "\u{a0}", "\u{3000}", "\u{feff}"];
    let longer = |line: String| parts.map(|part| format!("{line}{part}"));
    Vec::from_iter(
        longer(String::new())
            .into_iter()
            .flat_map(longer)
            .flat_map(longer),
    )
}

#[test]
fn a_line_that_shows_nothing_only_separates_scans_wherever_it_is() {
    let (top, bottom) = PASSPORT.split_once('\n').unwrap();
    let refusal = ",,,,,,,,\"expected 3 lines of 30 characters, or 2 of 36 or 44, \
                   but their lengths are [44]\"";
    for blank in invisible_lines() {
        let lines = [
            &blank, PASSPORT, &blank, top, &blank, bottom, "", &blank, "", PASSPORT, &blank,
        ];
        for ending in ["\n", "\r\n"] {
            let input = lines.join(ending);
            assert_eq!(
                rows(input.as_bytes()),
                [SOUND, refusal, refusal, SOUND],
                "{input:?}"
            );
        }
    }
}

#[test]
fn a_line_that_shows_anything_is_a_scan() {
    let input = b"\xef\xbb\xbf<\n\n \xab \n\n\xa0\n\n\xef\xbb\n\n\0";
    assert_eq!(rows(input).len(), 5);
}
