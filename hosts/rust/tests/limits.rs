//! Gives the library its hardest work, and calls it from several threads.
mod common;

use common::TODAY;
use stet_passport_lines::{
    read_document, read_document_with_forms, stet, Form, FormFit, ReadingListText, ReadingText,
};

/// Each zero has three look-alikes, and both the number's digit and the composite one fail.
const MOST_DOUBTFUL: &str = "I<UTO0000000001000000000000000\n\
                             7408122F1204159UTO000000000001\n\
                             ERIKSSON<<ANNA<MARIA<<<<<<<<<<";

#[test]
fn the_widest_search_fits_in_a_few_megabytes() {
    let limits = stet::Limits::new().memory(8 << 20);
    let card = limits
        .run(|| read_document(MOST_DOUBTFUL, &TODAY, 2))
        .unwrap();
    assert!(matches!(card.number, ReadingText::Unconfirmed(all) if all.len() > 1));
    assert!(matches!(card.optional_data, ReadingListText::Ambiguous(_)));
    assert_eq!(card.repairs, []);
}

#[test]
fn the_widest_search_by_a_thousand_forms_fits_in_a_few_megabytes() {
    // Each pattern forces its own swaps, and leaves at least four zeros to guess at.
    let forms = Vec::from_iter((0..1000).map(|index: usize| {
        let start = (0..5).map(|at| ['?', 'O', 'D', 'Q'][index >> (2 * at) & 3]);
        Form {
            letter: "I".into(),
            issuer: "UTO".into(),
            pattern: start.chain("????".chars()).collect(),
        }
    }));
    let limits = stet::Limits::new().memory(16 << 20);
    let card = limits
        .run(|| read_document_with_forms(MOST_DOUBTFUL, &TODAY, 2, &forms))
        .unwrap();
    assert_eq!(card.number_form, FormFit::InForm);
    assert!(matches!(card.number, ReadingText::Unconfirmed(all) if all.len() > 1000));
    assert_eq!(card.repairs, []);
}

#[test]
fn ten_megabytes_of_text_are_refused() {
    let text = format!("{}\n", "<".repeat(99)).repeat(100_000);
    let Err(stet::Error::Failed(layout)) = read_document(&text, &TODAY, 2) else {
        panic!("expected an unknown layout");
    };
    assert_eq!(layout.line_lengths, vec![99; 100_000]);
}

#[test]
fn threads_can_read_at_the_same_time() {
    let expected = read_document(MOST_DOUBTFUL, &TODAY, 2).unwrap();
    std::thread::scope(|scope| {
        for _ in 0..8 {
            scope.spawn(|| assert_eq!(read_document(MOST_DOUBTFUL, &TODAY, 2).unwrap(), expected));
        }
    });
}
