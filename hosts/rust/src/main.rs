//! Prints a crew list as CSV, from scans on standard input that are separated by blank lines.
use std::error::Error;
use std::io::{self, Write};
use std::process::ExitCode;
use stet_passport_lines::TimeDate;

fn main() -> ExitCode {
    let arguments: Vec<String> = std::env::args().skip(1).collect();
    let today = match arguments.as_slice() {
        [date] => parse_date(date),
        _ => None,
    };
    let Some(today) = today else {
        eprintln!("usage: crew_list YYYY-MM-DD < SCANS, where the date is today's");
        return ExitCode::from(2);
    };
    match print_list(&today) {
        Ok(()) => ExitCode::SUCCESS,
        Err(error) => {
            eprintln!("crew_list: {error}");
            ExitCode::FAILURE
        }
    }
}

fn print_list(today: &TimeDate) -> Result<(), Box<dyn Error>> {
    let input = io::read_to_string(io::stdin())?;
    let list = crew_list::to_csv(&input, today)?;
    Ok(io::stdout().write_all(list.as_bytes())?)
}

/// The library rejects a date that isn't in the calendar.
fn parse_date(text: &str) -> Option<TimeDate> {
    let mut parts = text.splitn(3, '-').map(|part| part.parse().ok());
    Some(TimeDate {
        year: parts.next()??,
        month: parts.next()??,
        day: parts.next()??,
    })
}
