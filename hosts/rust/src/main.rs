//! Prints a crew list as CSV, from scans on standard input that are separated by blank lines.
use std::error::Error;
use std::fs;
use std::io::{self, Read, Write};
use std::path::Path;
use std::process::ExitCode;
use stet_passport_lines::{Form, TimeDate};

fn main() -> ExitCode {
    let arguments: Vec<_> = std::env::args_os().skip(1).collect();
    let today = match arguments.as_slice() {
        [date] | [date, _] => date.to_str().and_then(parse_date),
        _ => None,
    };
    let Some(today) = today else {
        eprintln!("usage: crew_list YYYY-MM-DD [FORMS] < SCANS, where the date is today's");
        return ExitCode::from(2);
    };
    let forms = match arguments.get(1).map(Path::new) {
        None => Vec::new(),
        Some(path) => match load_forms(path) {
            Ok(forms) => forms,
            Err(error) => {
                eprintln!("crew_list: {}: {error}", path.display());
                return ExitCode::from(2);
            }
        },
    };
    match print_list(&today, &forms) {
        Ok(()) => ExitCode::SUCCESS,
        Err(error) => {
            eprintln!("crew_list: {error}");
            ExitCode::FAILURE
        }
    }
}

fn load_forms(path: &Path) -> Result<Vec<Form>, Box<dyn Error>> {
    Ok(crew_list::parse_forms(&fs::read_to_string(path)?)?)
}

fn print_list(today: &TimeDate, forms: &[Form]) -> Result<(), Box<dyn Error>> {
    let mut input = Vec::new();
    io::stdin().read_to_end(&mut input)?;
    let list = crew_list::to_csv_with_forms(&decode(&input), today, forms)?;
    Ok(io::stdout().write_all(list.as_bytes())?)
}

/// Each byte that isn't UTF-8 becomes a character that belongs in no field. `from_utf8_lossy` would
/// make one character of some pairs, such as Latin-1's é«, and so move the rest of their line.
fn decode(bytes: &[u8]) -> String {
    let mut text = String::with_capacity(bytes.len());
    for chunk in bytes.utf8_chunks() {
        text += chunk.valid();
        text.extend(chunk.invalid().iter().map(|_| char::REPLACEMENT_CHARACTER));
    }
    text
}

/// The library rejects a date that isn't in the calendar.
fn parse_date(text: &str) -> Option<TimeDate> {
    let mut parts = text.splitn(3, '-').map(|part| part.parse().ok());
    Some(TimeDate {
        year: parts.next()??,
        month: parts.next()??,
        day: parts.next()??,
    })
}
