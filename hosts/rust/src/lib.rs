//! Makes a crew list from scanned documents. A cell is left empty unless the reader settled on its
//! value, and the last column says what a person should compare with the image.
use std::error::Error;
use stet_passport_lines::{
    check_forms, read_document_with_forms, stet, BirthDate, Document, Field, Form, FormFit, Layout,
    NameLine, NameReading, ReadDocumentWithFormsFailure as Failure, ReadingBirthDate, ReadingDate,
    ReadingListText, ReadingSex, ReadingText, RefusedForms, Sex, Swap, TimeDate,
};

const HEADER: &str = "scan,surname,given names,nationality,born,sex,number,issuer,expires,notes\n";
const MAX_GUESSES: i64 = 1;

/// Reads a form from each line that isn't blank, or says why the list is refused.
pub fn parse_forms(text: &str) -> Result<Vec<Form>, String> {
    let (line_numbers, forms): (Vec<usize>, Vec<Form>) = (1..)
        .zip(text.strip_prefix('\u{feff}').unwrap_or(text).lines())
        .filter(|(_, line)| !line.trim().is_empty())
        .map(|(number, line)| (number, form(line)))
        .unzip();
    match check_forms(&forms) {
        Ok(()) => Ok(forms),
        Err(stet::Error::Failed(RefusedForms::BadForm(bad))) => Err(format!(
            "line {}: {}",
            line_numbers[bad.position - 1],
            bad.flaw
        )),
        Err(error) => Err(error.to_string()),
    }
}

/// A line with too few or too many parts gets a bad pattern, so the library finds the first bad
/// line, whatever is wrong with it.
fn form(line: &str) -> Form {
    let mut parts = line.split_whitespace();
    Form {
        letter: parts.next().unwrap_or_default().to_string(),
        issuer: parts.next().unwrap_or_default().to_string(),
        pattern: parts.collect::<Vec<_>>().join(" "),
    }
}

/// Makes a row for each scan in the input. Scans are separated by blank lines.
pub fn to_csv(input: &str, today: &TimeDate) -> Result<String, Box<dyn Error>> {
    to_csv_with_forms(input, today, &[])
}

/// The same, with each number read by its issuer's forms.
pub fn to_csv_with_forms(
    input: &str,
    today: &TimeDate,
    forms: &[Form],
) -> Result<String, Box<dyn Error>> {
    let lines: Vec<&str> = input.lines().collect();
    let scans = lines
        .split(|line| is_blank(line))
        .filter(|scan| !scan.is_empty());
    let mut csv = String::from(HEADER);
    for (index, scan) in scans.enumerate() {
        let read = read_document_with_forms(&scan.join("\n"), today, MAX_GUESSES, forms);
        let (cells, notes) = match read {
            Ok(document) => row(&document),
            Err(stet::Error::Failed(Failure::UnknownLayout(layout))) => {
                (Default::default(), vec![layout.to_string()])
            }
            Err(error) => return Err(error.into()),
        };
        // The notes hold no scanned text that could have a quote in it.
        csv += &format!(
            "{},{},\"{}\"\n",
            index + 1,
            cells.join(","),
            notes.join("; ")
        );
    }
    Ok(csv)
}

/// Files that are joined end to end can leave a byte order mark on any line.
fn is_blank(line: &str) -> bool {
    line.chars()
        .all(|char| char.is_whitespace() || char == '\u{feff}')
}

/// Each type of value has its own enum of readings, and they all have the same cases.
macro_rules! cell {
    ($notes:ident, $label:literal, $Reading:ident, $reading:expr, $show:expr) => {{
        let list = |values: &[_]| values.iter().map($show).collect::<Vec<_>>().join(" or ");
        let settled = match &$reading {
            $Reading::Verified(value) | $Reading::Repaired(value) | $Reading::Unchecked(value) => {
                Ok($show(value))
            }
            $Reading::Ambiguous(values) => Err(format!("could be {}", list(values))),
            $Reading::Unconfirmed(values) => Err(format!("is unconfirmed as {}", list(values))),
            $Reading::Unreadable(_) => Err("is unreadable".to_string()),
        };
        settled.unwrap_or_else(|doubt| {
            $notes.push(format!("{} {doubt}", $label));
            String::new()
        })
    }};
}

fn row(document: &Document) -> ([String; 8], Vec<String>) {
    let mut notes = Vec::new();
    match document.layout {
        Layout::Td3 => {}
        Layout::Td1 | Layout::Td2 => notes.push("read as a card".to_string()),
        Layout::MrvA | Layout::MrvB => notes.push("read as a visa".to_string()),
    }
    if document.number_form == FormFit::OutOfForm {
        notes.push("number fits none of its issuer's forms".to_string());
    }
    let (surname, given_names) = match &document.name {
        NameReading::Unchecked(name) => {
            if name.may_be_cut_short {
                notes.push("name may be cut short".to_string());
            }
            (name.surname.clone(), name.given_names.clone())
        }
        NameReading::Unreadable(_) => {
            notes.push("name is unreadable".to_string());
            Default::default()
        }
    };
    let cells = [
        surname,
        given_names,
        cell!(
            notes,
            "nationality",
            ReadingText,
            document.nationality,
            String::clone
        ),
        cell!(
            notes,
            "birth date",
            ReadingBirthDate,
            document.birth_date,
            birth_date
        ),
        cell!(notes, "sex", ReadingSex, document.sex, sex),
        cell!(notes, "number", ReadingText, document.number, String::clone),
        cell!(
            notes,
            "issuer",
            ReadingText,
            document.issuing_state,
            String::clone
        ),
        cell!(
            notes,
            "expiry date",
            ReadingDate,
            document.expiry_date,
            TimeDate::to_string
        ),
    ];
    // The optional data has no cell, but a doubt about it may be why other cells are empty.
    if let ReadingListText::Ambiguous(_) = document.optional_data {
        notes.push("a check digit fails, perhaps in the optional data".to_string());
    }
    notes.extend(
        document
            .repairs
            .iter()
            .map(|swap| describe(swap, "repaired to")),
    );
    let in_cells = document
        .blind_spots
        .iter()
        .filter(|swap| matches!(swap.field, Field::Name | Field::Number));
    notes.extend(in_cells.map(|swap| describe(swap, "could be")));
    if document.may_be_shifted {
        notes.push("name and issuer may be shifted".to_string());
    }
    match document.name_line {
        NameLine::AsScanned => {}
        NameLine::Lengthened(count) => notes.push(format!("name line lengthened by {count}")),
        NameLine::Shortened(count) => notes.push(format!("name line shortened by {count}")),
    }
    (cells, notes)
}

fn describe(swap: &Swap, verb: &str) -> String {
    let Swap {
        line,
        column,
        scanned,
        replacement,
        ..
    } = swap;
    format!("{scanned} at {line}:{column} {verb} {replacement}")
}

fn birth_date(date: &BirthDate) -> String {
    let part = |number: Option<i64>, width| match number {
        Some(number) => format!("{number:0width$}"),
        None => "X".repeat(width),
    };
    [part(date.year, 4), part(date.month, 2), part(date.day, 2)].join("-")
}

fn sex(sex: &Sex) -> String {
    match sex {
        Sex::Female => "F",
        Sex::Male => "M",
        Sex::Unspecified => "X",
    }
    .to_string()
}
