//! Runs the built caller on the files in examples/, and on small ones of its own.
use std::{fs, process::Command};
use stet_endings::{check, Form};

const EXAMPLES: &str = concat!(env!("CARGO_MANIFEST_DIR"), "/../examples");
const INDENTED: &str = include_str!("../../examples/indented.txt");
const NAMED: &str = include_str!("../../examples/named.txt");
const BRANCHES: &str = include_str!("../../examples/branches.txt");
const USAGE: &str = "Usage: endings to-named|to-indented [--branch OPENING=BRANCH]... FILE
       endings check|outline [--named|--indented] [--branch OPENING=BRANCH]... FILE\n";

/// Returns the exit code, the output and the errors.
fn run(arguments: &[&str]) -> (i32, String, String) {
    run_in(EXAMPLES, arguments)
}

fn run_in(folder: &str, arguments: &[&str]) -> (i32, String, String) {
    let mut command = Command::new(env!("CARGO_BIN_EXE_endings"));
    let output = command.current_dir(folder).args(arguments).output().unwrap();
    let text = |bytes| String::from_utf8(bytes).unwrap();
    (output.status.code().unwrap(), text(output.stdout), text(output.stderr))
}

fn printed(text: &str) -> (i32, String, String) {
    (0, text.into(), String::new())
}

#[test]
fn it_converts_both_ways() {
    assert_eq!(run(&["to-named", "indented.txt"]), printed(NAMED));
    assert_eq!(run(&["to-indented", "named.txt"]), printed(INDENTED));
}

#[test]
fn it_checks_and_outlines_either_form() {
    assert_eq!(run(&["check", "indented.txt"]), printed("No problems in the indented form.\n"));
    assert_eq!(run(&["check", "named.txt"]), printed("No problems in the named form.\n"));
    let outline = "Lines 2 to 9, level 1: loop over rows.\n\
        Lines 3 to 5, level 2: for each cell in the visible columns of row.\n";
    assert_eq!(run(&["outline", "named.txt"]), printed(outline));
}

#[test]
fn a_forgotten_ending_is_explained_and_nothing_is_printed() {
    let report = "Line 2: \"loop over columns\" is still open when line 5 says \
        \"end loop over rows\". Its ending probably belongs after line 3.\n";
    for command in ["check", "to-indented", "outline"] {
        assert_eq!(run(&[command, "forgotten.txt"]), (1, String::new(), report.into()));
    }
}

#[test]
fn a_bad_command_or_a_missing_file_exits_with_2() {
    assert_eq!(run(&[]).0, 2);
    assert_eq!(run(&["sing", "named.txt"]).0, 2);
    assert_eq!(run(&["check", "missing.txt"]).0, 2);
}

#[test]
fn a_named_file_that_lost_its_only_ending_is_refused_if_the_form_is_given() {
    let report = "Line 1: \"loop over rows\" is still open when the file ends. \
        Its ending probably belongs after line 2.\n";
    for command in ["check", "outline"] {
        assert_eq!(run(&[command, "--named", "unended.txt"]), (1, String::new(), report.into()));
    }

    let no_problems = printed("No problems in the indented form.\n");
    assert_eq!(run(&["check", "unended.txt"]), no_problems);
    assert_eq!(run(&["check", "--indented", "unended.txt"]), no_problems);
}

#[test]
fn a_named_file_passes_as_named_and_not_as_indented() {
    let path = concat!(env!("CARGO_TARGET_TMPDIR"), "/ended.txt");
    fs::write(path, "loop over rows:\n    say row\nend loop over rows\n").unwrap();
    assert_eq!(run(&["check", "--named", path]), printed("No problems in the named form.\n"));
    let report = "Line 3: This line starts with end, which only the named form allows.\n";
    assert_eq!(run(&["check", "--indented", path]), (1, String::new(), report.into()));
}

#[test]
fn an_unknown_or_misplaced_option_gets_the_usage() {
    for line in [
        "to-indented --named named.txt",
        "to-named --indented indented.txt",
        "to-indented --named",
        "check --loud named.txt",
        "check --loud",
        "check --named",
        "outline named.txt --named",
        "outline --named --indented",
        "outline --named --named named.txt",
        "check --branch named.txt",
        "check --branch if=else",
        "check named.txt --branch if=else",
        "--branch if=else check named.txt",
        "to-named --branch if=else --indented indented.txt",
    ] {
        let arguments: Vec<_> = line.split(' ').collect();
        assert_eq!(run(&arguments), (2, String::new(), USAGE.into()), "{line}");
    }
}

#[test]
fn a_last_argument_with_a_dash_is_an_option_unless_a_file_has_that_name() {
    let folder = env!("CARGO_TARGET_TMPDIR");
    fs::write(format!("{folder}/-a.txt"), "a:\n    x\n").unwrap();
    assert_eq!(run_in(folder, &["to-named", "-a.txt"]), printed("a:\n    x\nend a\n"));
    assert_eq!(run_in(folder, &["to-named", "-b.txt"]), (2, String::new(), USAGE.into()));
}

/// The library's `check` is proved to find a problem just if the file has one in the given form.
#[test]
fn every_short_file_is_judged_in_the_form_that_is_given() {
    let path = concat!(env!("CARGO_TARGET_TMPDIR"), "/short.txt");
    let lines = ["", "a:\n", "  b\n", "end a\n", "(\n"];
    for source in lines.map(|a| lines.map(|b| lines.map(|c| [a, b, c].concat())).concat()).concat()
    {
        fs::write(path, &source).unwrap();
        for (name, form) in [("named", Form::Named), ("indented", Form::Indented)] {
            let problems = check(&source, form).unwrap();
            let report: String = problems.iter().map(|problem| format!("{problem}\n")).collect();
            let checked = run(&["check", &format!("--{name}"), path]);
            let outlined = run(&["outline", &format!("--{name}"), path]);
            if problems.is_empty() {
                assert_eq!(checked, printed(&format!("No problems in the {name} form.\n")));
                assert_eq!(
                    (outlined.0, outlined.1.lines().count()),
                    (0, source.matches(':').count())
                );
            } else {
                assert_eq!(checked, (1, String::new(), report), "{source}");
                assert_eq!(outlined, checked, "{source}");
            }
        }
    }
}

fn run_with_rules(command: &str, path: &str) -> (i32, String, String) {
    run(&[command, "--branch", "if=elif", "--branch", "if=else", "--branch", "try=except", path])
}

#[test]
fn all_four_commands_take_branch_rules() {
    let named = format!("{BRANCHES}end if order is paid\n");
    assert_eq!(run_with_rules("to-named", "branches.txt"), printed(&named));
    assert_eq!(run(&["to-named", "branches.txt"]).1.lines().count(), 9);

    let path = concat!(env!("CARGO_TARGET_TMPDIR"), "/chain.txt");
    fs::write(path, named).unwrap();
    assert_eq!(run_with_rules("to-indented", path), printed(BRANCHES));
    assert_eq!(run_with_rules("check", path), printed("No problems in the named form.\n"));
    let outline = "Lines 1 to 2, level 1: if order is paid.\n\
        Lines 3 to 4, level 1: elif order is late, a branch of line 1.\n\
        Lines 5 to 7, level 1: else, a branch of line 1.\n";
    assert_eq!(run_with_rules("outline", path), printed(outline));
}

#[test]
fn every_command_refuses_a_slip_with_the_same_sentence() {
    let path = concat!(env!("CARGO_TARGET_TMPDIR"), "/slip.txt");
    let capital =
        "Line 3: \"End if a\" sounds like an ending, but \"end\" must be in small letters.\n";
    let colonless = "Line 3: \"else\" starts with a branch word, but has no colon.\n";
    for (rest, report) in
        [("End if a", capital), ("else\nend", colonless), ("else\nEnd", colonless)]
    {
        fs::write(path, format!("if a:\n    x\n{rest}\n")).unwrap();
        for command in ["to-named", "to-indented", "check", "outline"] {
            assert_eq!(run_with_rules(command, path), (1, String::new(), report.into()));
        }
    }
}

#[test]
fn the_form_may_come_before_or_after_the_rules() {
    let report = "Line 1: \"if order is paid\" is still open when the file ends. \
        Its ending probably belongs after line 6.\n";
    for line in [
        "check --named --branch if=elif --branch if=else branches.txt",
        "check --branch if=elif --named --branch if=else branches.txt",
        "check --branch if=elif --branch if=else --named branches.txt",
    ] {
        let arguments: Vec<_> = line.split(' ').collect();
        assert_eq!(run(&arguments), (1, String::new(), report.into()), "{line}");
    }
}

#[test]
fn bad_rules_get_a_sentence_and_exit_with_2() {
    for (rules, sentence) in [
        ("if", "\"if\" is not a branch rule, since it has no equals sign between two words."),
        ("if=end", "\"end\" cannot be in a branch rule, since it starts an ending."),
        ("if=or else", "\"or else\" cannot be in a branch rule, since it is not one name."),
        ("if=a=b", "\"a=b\" cannot be in a branch rule, since it is not one name."),
        ("if=else;else=then", "\"else\" cannot be both an opening word and a branch word."),
    ] {
        for command in ["to-named", "to-indented", "check", "outline"] {
            let mut arguments = vec![command];
            arguments.extend(rules.split(';').flat_map(|rule| ["--branch", rule]));
            arguments.push("branches.txt");
            assert_eq!(run(&arguments), (2, String::new(), format!("{sentence}\n")));
        }
    }
}

#[test]
fn bad_rules_are_reported_before_the_file_is_read() {
    let sentence = "\"end\" cannot be in a branch rule, since it starts an ending.\n";
    let answer = run(&["check", "--branch", "if=end", "missing.txt"]);
    assert_eq!(answer, (2, String::new(), sentence.into()));
}
