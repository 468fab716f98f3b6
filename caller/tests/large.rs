//! Files that are far longer, deeper or more broken than anyone would write.
use std::thread;
use stet_endings::{check, outline, to_indented, to_named, Form};

#[test]
fn a_long_file_comes_back_unchanged() {
    let source = include_str!("../../examples/indented.txt").repeat(30_000);
    assert!(to_indented(&to_named(&source).unwrap()).unwrap() == source);
}

#[test]
fn deep_nesting_needs_little_stack() {
    let depth = 2_000;
    let header = |level| format!("{}loop over the rows of table {level}:\n", " ".repeat(level));
    let source: String = (0..depth).map(header).collect();
    let convert = move || {
        let named = to_named(&source).unwrap();
        assert_eq!(outline(&named, Form::Named).unwrap().len(), depth);
        assert!(to_indented(&named).unwrap() == source);
    };
    thread::Builder::new().stack_size(256 << 10).spawn(convert).unwrap().join().unwrap();
}

#[test]
fn a_long_header_and_a_long_run_of_comments_come_back_unchanged() {
    let source = format!("{}:\n{}", "word ".repeat(200_000), "  # note\n".repeat(200_000));
    assert!(to_indented(&to_named(&source).unwrap()).unwrap() == source);
}

#[test]
fn a_file_with_no_endings_reports_every_block() {
    let source = "loop over rows:\nsay row\n".repeat(50_000);
    assert_eq!(check(&source, Form::Named).unwrap().len(), 50_000);
}

#[test]
fn many_reports_can_quote_one_long_header() {
    let source = format!("{}:\n{}end", "word ".repeat(10_000), "end other\n".repeat(5_000));
    let problems = check(&source, Form::Named).unwrap();
    assert_eq!(problems.len(), 5_000);
    assert!(problems.iter().all(|problem| problem.to_string().len() < 200));
}

#[test]
fn many_endings_can_sound_like_one_long_header() {
    let long = "wörd ".repeat(100_000);
    for header in [format!("{long} x"), format!("\"{long}\"")] {
        let source = format!("{header}:\n{}end", "end Wörd.\n".repeat(20_000));
        let problems = check(&source, Form::Named).unwrap();
        assert_eq!(problems.len(), 20_000);
        for sentence in problems.iter().map(|problem| problem.to_string()) {
            assert!(sentence.len() < 200 && sentence.ends_with("capitals and punctuation."));
        }
    }
}

#[test]
fn a_file_with_every_ending_misspelled_reports_each_twice() {
    let source = "loop over rows:\n  say row\nend loop over rws\n".repeat(2_000);
    assert_eq!(check(&source, Form::Named).unwrap().len(), 4_000);
}
