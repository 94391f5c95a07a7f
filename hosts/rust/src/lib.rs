//! Makes a crew list from scanned documents. A cell is left empty unless the reader settled on its
//! value, and the last column says what a person should compare with the image.
use std::error::Error;
use stet_passport_lines::{
    check_forms, read_document_with_forms, stet, BirthDate, Document, Field, Form, FormFit, Layout,
    NameLine, NameReading, ReadDocumentWithFormsFailure as Failure, ReadingBirthDate, ReadingDate,
    ReadingListText, ReadingSex, ReadingText, RefusedForms, Sex, Swap, TimeDate,
};

const HEADER: &str = "scan,surname,given names,nationality,born,sex,number,issuer,expires,notes\n";
const MAX_GUESSES: i64 = 1;

/// Reads a form from each line that isn't blank, or says why the list is refused.
pub fn parse_forms(text: &str) -> Result<Vec<Form>, String> {
    let (line_numbers, forms): (Vec<usize>, Vec<Form>) = (1..)
        .zip(text.strip_prefix('\u{feff}').unwrap_or(text).lines())
        .filter(|(_, line)| !line.trim().is_empty())
        .map(|(number, line)| (number, form(line)))
        .unzip();
    match check_forms(&forms) {
        Ok(()) => Ok(forms),
        Err(stet::Error::Failed(RefusedForms::BadForm(bad))) => Err(format!(
            "line {}: {}",
            line_numbers[bad.position - 1],
            bad.flaw
        )),
        Err(error) => Err(error.to_string()),
    }
}

/// A line with too few or too many parts gets a bad pattern, so the library finds the first bad
/// line, whatever is wrong with it.
fn form(line: &str) -> Form {
    let mut parts = line.split_whitespace();
    Form {
        letter: parts.next().unwrap_or_default().to_string(),
        issuer: parts.next().unwrap_or_default().to_string(),
        pattern: parts.collect::<Vec<_>>().join(" "),
    }
}

/// Makes a row for each scan in the input, with each number read by its issuer's forms, if any are
/// listed. Scans are separated by blank lines.
pub fn to_csv_with_forms(
    input: &str,
    today: &TimeDate,
    forms: &[Form],
) -> Result<String, Box<dyn Error>> {
    let lines: Vec<&str> = input.lines().collect();
    let scans = lines
        .split(|line| is_blank(line))
        .filter(|scan| !scan.is_empty());
    let mut csv = String::from(HEADER);
    for (index, scan) in scans.enumerate() {
        let read = read_document_with_forms(&scan.join("\n"), today, MAX_GUESSES, forms);
        let (cells, notes) = match read {
            Ok(document) => row(&document),
            Err(stet::Error::Failed(Failure::UnknownLayout(layout))) => {
                (Default::default(), vec![layout.to_string()])
            }
            Err(error) => return Err(error.into()),
        };
        // The notes hold no scanned text that could have a quote in it.
        csv += &format!(
            "{},{},\"{}\"\n",
            index + 1,
            cells.join(","),
            notes.join("; ")
        );
    }
    Ok(csv)
}

/// Files that are joined end to end can leave a byte order mark on any line.
fn is_blank(line: &str) -> bool {
    line.chars()
        .all(|char| char.is_whitespace() || char == '\u{feff}')
}

fn row(document: &Document) -> ([String; 8], Vec<String>) {
    let cells = cells(document);
    let notes = notes(document, &cells);
    (cells.map(|cell| cell.text), notes)
}

/// A cell's text, and any note on its value.
#[derive(Default)]
struct Cell {
    text: String,
    note: Option<String>,
}

impl Cell {
    fn filled(text: String) -> Cell {
        Cell { text, note: None }
    }

    fn empty(note: String) -> Cell {
        Cell {
            text: String::new(),
            note: Some(note),
        }
    }
}

/// Each type of value has its own enum of readings, and they all have the same cases.
macro_rules! cell {
    ($label:literal, $Reading:ident, $reading:expr, $show:expr) => {{
        let list = |values: &[_]| values.iter().map($show).collect::<Vec<_>>().join(" or ");
        match &$reading {
            $Reading::Verified(value) | $Reading::Repaired(value) | $Reading::Unchecked(value) => {
                Cell::filled($show(value))
            }
            $Reading::Ambiguous(values) => {
                Cell::empty(format!("{} could be {}", $label, list(values)))
            }
            $Reading::Unconfirmed(values) => {
                Cell::empty(format!("{} is unconfirmed as {}", $label, list(values)))
            }
            $Reading::Unreadable(_) => Cell::empty(format!("{} is unreadable", $label)),
        }
    }};
}

/// The cells between the scan's number and the notes, in the header's order.
#[rustfmt::skip]
fn cells(document: &Document) -> [Cell; 8] {
    let (surname, given_names) = name_cells(&document.name);
    [
        surname,
        given_names,
        cell!("nationality", ReadingText, document.nationality, String::clone),
        cell!("birth date", ReadingBirthDate, document.birth_date, birth_date),
        cell!("sex", ReadingSex, document.sex, sex),
        cell!("number", ReadingText, document.number, String::clone),
        cell!("issuer", ReadingText, document.issuing_state, String::clone),
        cell!("expiry date", ReadingDate, document.expiry_date, TimeDate::to_string),
    ]
}

/// The surname's cell has the note for the whole name.
fn name_cells(reading: &NameReading) -> (Cell, Cell) {
    let NameReading::Unchecked(name) = reading else {
        return (Cell::empty("name is unreadable".into()), Cell::default());
    };
    let surname = Cell {
        text: name.surname.clone(),
        note: note_if(name.may_be_cut_short, "name may be cut short"),
    };
    (surname, Cell::filled(name.given_names.clone()))
}

/// A row's notes, in the order in which they're printed.
fn notes(document: &Document, cells: &[Cell]) -> Vec<String> {
    let mut notes = Vec::new();
    notes.extend(kind_note(document.layout));
    notes.extend(form_note(document.number_form));
    notes.extend(cells.iter().filter_map(|cell| cell.note.clone()));
    notes.extend(optional_data_note(&document.optional_data));
    notes.extend(document.repairs.iter().map(repair_note));
    notes.extend(document.blind_spots.iter().filter_map(blind_spot_note));
    notes.extend(shift_note(document.may_be_shifted));
    notes.extend(miscount_note(&document.name_line));
    notes
}

fn kind_note(layout: Layout) -> Option<String> {
    match layout {
        Layout::Td3 => None,
        Layout::Td1 | Layout::Td2 => Some("read as a card".into()),
        Layout::MrvA | Layout::MrvB => Some("read as a visa".into()),
    }
}

fn form_note(fit: FormFit) -> Option<String> {
    note_if(
        fit == FormFit::OutOfForm,
        "number fits none of its issuer's forms",
    )
}

/// The optional data has no cell, but a doubt about it may be why other cells are empty.
fn optional_data_note(reading: &ReadingListText) -> Option<String> {
    let is_ambiguous = matches!(reading, ReadingListText::Ambiguous(_));
    note_if(
        is_ambiguous,
        "a check digit fails, perhaps in the optional data",
    )
}

fn repair_note(repair: &Swap) -> String {
    describe(repair, "repaired to")
}

/// Only a blind spot that could change a cell gets a note.
fn blind_spot_note(spot: &Swap) -> Option<String> {
    matches!(spot.field, Field::Name | Field::Number).then(|| describe(spot, "could be"))
}

fn shift_note(may_be_shifted: bool) -> Option<String> {
    note_if(may_be_shifted, "name and issuer may be shifted")
}

fn miscount_note(name_line: &NameLine) -> Option<String> {
    match name_line {
        NameLine::AsScanned => None,
        NameLine::Lengthened(count) => Some(format!("name line lengthened by {count}")),
        NameLine::Shortened(count) => Some(format!("name line shortened by {count}")),
    }
}

fn note_if(applies: bool, note: &str) -> Option<String> {
    applies.then(|| note.to_string())
}

fn describe(swap: &Swap, verb: &str) -> String {
    let Swap {
        line,
        column,
        scanned,
        replacement,
        ..
    } = swap;
    format!("{scanned} at {line}:{column} {verb} {replacement}")
}

fn birth_date(date: &BirthDate) -> String {
    let part = |number: Option<i64>, width| match number {
        Some(number) => format!("{number:0width$}"),
        None => "X".repeat(width),
    };
    [part(date.year, 4), part(date.month, 2), part(date.day, 2)].join("-")
}

fn sex(sex: &Sex) -> String {
    match sex {
        Sex::Female => "F",
        Sex::Male => "M",
        Sex::Unspecified => "X",
    }
    .to_string()
}
