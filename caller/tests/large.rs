//! Files that are far longer, deeper or more broken than anyone would write.
use std::thread;
use stet_endings::{check, outline, to_indented, to_named, Form};
use stet_endings::{check_with, outline_with, to_indented_with, to_named_with};
use stet_endings::{BranchRule, BranchRules};

#[test]
fn a_long_file_comes_back_unchanged() {
    let source = include_str!("../../examples/indented.txt").repeat(30_000);
    assert!(to_indented(&to_named(&source).unwrap()).unwrap() == source);
}

#[test]
fn deep_nesting_needs_little_stack() {
    let depth = 2_000;
    let header = |level| format!("{}loop over the rows of table {level}:\n", " ".repeat(level));
    let source: String = (0..depth).map(header).collect();
    let convert = move || {
        let named = to_named(&source).unwrap();
        assert_eq!(outline(&named, Form::Named).unwrap().len(), depth);
        assert!(to_indented(&named).unwrap() == source);
    };
    thread::Builder::new().stack_size(256 << 10).spawn(convert).unwrap().join().unwrap();
}

#[test]
fn a_long_header_and_a_long_run_of_comments_come_back_unchanged() {
    let source = format!("{}:\n{}", "word ".repeat(200_000), "  # note\n".repeat(200_000));
    assert!(to_indented(&to_named(&source).unwrap()).unwrap() == source);
}

#[test]
fn a_long_label_with_many_stopping_places_is_cut_to_fit() {
    let source = format!("f{}:\n  x\n", "()".repeat(200_000));
    assert!(to_named(&source).unwrap() == format!("{source}end f{}\n", "()".repeat(17)));
}

#[test]
fn a_file_with_no_endings_reports_every_block() {
    let source = "loop over rows:\nsay row\n".repeat(50_000);
    assert_eq!(check(&source, Form::Named).unwrap().len(), 50_000);
}

#[test]
fn many_reports_can_quote_one_long_header() {
    let source = format!("{}:\n{}end", "word ".repeat(10_000), "end other\n".repeat(5_000));
    let problems = check(&source, Form::Named).unwrap();
    assert_eq!(problems.len(), 5_000);
    assert!(problems.iter().all(|problem| problem.to_string().len() < 200));
}

#[test]
fn many_endings_can_sound_like_one_long_header() {
    let long = "wörd ".repeat(100_000);
    for header in [format!("{long} x"), format!("\"{long}\"")] {
        let source = format!("{header}:\n{}end", "end Wörd.\n".repeat(20_000));
        let problems = check(&source, Form::Named).unwrap();
        assert_eq!(problems.len(), 20_000);
        for sentence in problems.iter().map(|problem| problem.to_string()) {
            assert!(sentence.len() < 200 && sentence.ends_with("capitals and punctuation."));
        }
    }
}

#[test]
fn a_file_with_every_ending_misspelled_reports_each_twice() {
    let source = "loop over rows:\n  say row\nend loop over rws\n".repeat(2_000);
    assert_eq!(check(&source, Form::Named).unwrap().len(), 4_000);
}

#[test]
fn many_endings_can_each_name_a_statement_far_before_them() {
    let count = 100_000;
    let lines = |start: &str| (0..count).map(|n| format!("{start} {n}\n")).collect::<String>();
    let problems = check(&(lines("if row") + &lines("end if row")), Form::Named).unwrap();
    assert_eq!(problems.len(), count);
    for (n, problem) in problems.iter().enumerate() {
        assert!(problem.to_string().contains(&format!("Line {} says \"if row {n}\"", n + 1)));
    }
}

#[test]
fn many_endings_can_name_one_long_statement() {
    let source = format!("{}\n{}", "word ".repeat(100_000), "end word\n".repeat(20_000));
    let problems = check(&source, Form::Named).unwrap();
    assert_eq!(problems.len(), 20_000);
    for sentence in problems.iter().map(|problem| problem.to_string()) {
        assert!(sentence.len() < 200 && sentence.ends_with("but has no colon."));
    }
}

fn if_and_else() -> BranchRules {
    BranchRules::new(&[BranchRule { opening: "if".into(), branch: "else".into() }]).unwrap()
}

#[test]
fn a_long_chain_with_a_long_first_header_comes_back_unchanged() {
    let rules = if_and_else();
    let source = format!("if {}:\n{}", "word ".repeat(100_000), "else:\n  x\n".repeat(100_000));
    let named = to_named_with(&source, &rules).unwrap();
    assert!(named == format!("{source}end if word word\n"));
    assert!(to_indented_with(&named, &rules).unwrap() == source);
    assert_eq!(outline_with(&named, Form::Named, &rules).unwrap().len(), 100_001);
    assert_eq!(check_with(&source, Form::Named, &rules).unwrap().len(), 1);
}

#[test]
fn a_file_of_chains_with_no_endings_reports_each_once() {
    let source = "if a:\n  x\nelse:\n  y\n".repeat(50_000);
    assert_eq!(check_with(&source, Form::Named, &if_and_else()).unwrap().len(), 50_000);
}
