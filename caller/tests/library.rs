//! Calls the library as an editor would.
use stet_endings::{check, stet, to_indented, to_named, Difference, Form, ProblemKind};
use stet_endings::{outline_with, to_named_with, BadRule, BranchRule, BranchRules};

#[test]
fn an_indented_buffer_gets_its_endings() {
    let named = to_named("loop over rows:\n  say row\n").unwrap();
    assert_eq!(named, "loop over rows:\n  say row\nend loop over rows\n");
}

#[test]
fn a_refusal_has_a_line_to_go_to_and_a_sentence_to_speak() {
    let Err(stet::Error::Failed(refusal)) = to_named("say 1\nsay (2\n") else {
        panic!("the bracket should be refused");
    };
    let problem = &refusal.problems[0];
    assert_eq!(problem.line, 2);
    assert_eq!(problem.kind, ProblemKind::UnclosedBracket);
    assert_eq!(problem.to_string(), "Line 2: This bracket is never closed.");
}

#[test]
fn an_editor_can_insert_the_forgotten_endings() {
    let source = "a:\n  b:\n    c:\n      x\n  y\nend a";
    let mut lines: Vec<String> = source.lines().map(String::from).collect();
    for problem in check(source, Form::Named).unwrap() {
        let ProblemKind::LeftOpen(block) = problem.kind else {
            panic!("{problem}");
        };
        lines[block.after_line - 1] += &format!("\nend {}", block.header);
    }
    assert_eq!(to_indented(&lines.join("\n")).unwrap(), "a:\n  b:\n    c:\n      x\n  y");
}

#[test]
fn an_editor_can_go_to_the_header_that_an_ending_sounds_like() {
    let problems = check("loop over rows:\nif ready:\nend Loop", Form::Named).unwrap();
    let ProblemKind::UnknownEnding(unknown) = &problems[0].kind else {
        panic!("{}", problems[0]);
    };
    let alike = unknown.sounds_like.as_ref().unwrap();
    assert_eq!((alike.header.line, alike.header.text.as_str()), (1, "loop over rows"));
    assert_eq!(alike.difference, Difference::Capitals);
    assert_eq!(unknown.innermost.as_ref().unwrap().line, 2);
}

#[test]
fn an_editor_can_go_to_the_header_that_has_lost_its_colon() {
    let problems = check("if paid:\nif late\nend if late\nend if paid", Form::Named).unwrap();
    let ProblemKind::UnknownEnding(unknown) = &problems[0].kind else {
        panic!("{}", problems[0]);
    };
    let statement = unknown.lost_colon.as_ref().unwrap();
    assert_eq!((problems[0].line, statement.line, statement.text.as_str()), (3, 2, "if late"));
    assert_eq!(unknown.innermost.as_ref().unwrap().line, 1);
}

#[test]
fn an_editor_can_give_its_branch_rules() {
    let rule = |branch: &str| BranchRule { opening: "if".into(), branch: branch.into() };
    let rules = BranchRules::new(&[rule("else")]).unwrap();
    let named = to_named_with("if a:\n  x\nelse:\n  y\n", &rules).unwrap();
    assert_eq!(named, "if a:\n  x\nelse:\n  y\nend if a\n");

    let branch = &outline_with(&named, Form::Named, &rules).unwrap()[1];
    assert_eq!((branch.label.as_str(), branch.branch_of), ("if a", Some(1)));

    let refused = BranchRules::new(&[rule("end")]);
    assert!(matches!(refused, Err(stet::Error::Failed(BadRule::ReservedWord))));
}
