//! A small stand-in for the editor. It owns the files and the speech, and the library does the rest.
use std::{env, error::Error, ffi::OsString, fs, io, io::Write, process::ExitCode};
use stet_endings::{self as endings, stet, BranchRule, BranchRules, Form, Refusal};

const USAGE: &str = "Usage: endings to-named|to-indented [--branch OPENING=BRANCH]... FILE
       endings check|outline [--named|--indented] [--branch OPENING=BRANCH]... FILE";

type Answer = Result<String, stet::Error<Refusal>>;

/// Exits with 1 if the program in the file has problems, and with 2 for any other trouble.
fn main() -> ExitCode {
    run().unwrap_or_else(|error| {
        eprintln!("{error}");
        ExitCode::from(2)
    })
}

fn run() -> Result<ExitCode, Box<dyn Error>> {
    let arguments: Vec<_> = env::args_os().skip(1).collect();
    let [command, options @ .., path] = arguments.as_slice() else {
        return Err(USAGE.into());
    };
    let (form, rules) = read_options(options)?;
    let action: &dyn Fn(&str) -> Answer = match (command.to_str(), form) {
        (Some("to-named"), None) => &|source| endings::to_named_with(source, &rules),
        (Some("to-indented"), None) => &|source| endings::to_indented_with(source, &rules),
        (Some("check"), _) => &|source| check(source, given_or_guessed(form, source)?, &rules),
        (Some("outline"), _) => &|source| outline(source, given_or_guessed(form, source)?, &rules),
        _ => return Err(USAGE.into()),
    };
    let source = fs::read_to_string(path).map_err(|error| match path.to_string_lossy() {
        // It's an option where the file should be, unless a file really has that name.
        name if name.starts_with('-') && error.kind() == io::ErrorKind::NotFound => USAGE.into(),
        name => format!("Cannot read {name}: {error}"),
    })?;

    match action(&source) {
        Ok(text) => {
            let mut output = io::stdout();
            output.write_all(text.as_bytes())?;
            output.flush()?;
            Ok(ExitCode::SUCCESS)
        }
        Err(stet::Error::Failed(refusal)) => {
            eprintln!("{refusal}");
            Ok(ExitCode::FAILURE)
        }
        Err(error) => Err(error.into()),
    }
}

fn read_options(options: &[OsString]) -> Result<(Option<Form>, BranchRules), Box<dyn Error>> {
    let (mut form, mut pairs) = (None, Vec::new());
    let mut rest = options.iter().map(|option| option.to_str());
    while let Some(option) = rest.next() {
        match (option, form) {
            (Some("--named"), None) => form = Some(Form::Named),
            (Some("--indented"), None) => form = Some(Form::Indented),
            (Some("--branch"), _) => pairs.push(read_rule(rest.next().flatten().ok_or(USAGE)?)?),
            _ => return Err(USAGE.into()),
        }
    }
    Ok((form, BranchRules::new(&pairs)?))
}

fn read_rule(text: &str) -> Result<BranchRule, String> {
    let (opening, branch) = text.split_once('=').ok_or_else(|| {
        format!("\"{text}\" is not a branch rule, since it has no equals sign between two words.")
    })?;
    Ok(BranchRule { opening: opening.into(), branch: branch.into() })
}

fn given_or_guessed(form: Option<Form>, source: &str) -> Result<Form, stet::Error<Refusal>> {
    match form.map_or_else(|| endings::guess_form(source), Ok) {
        // Both forms refuse such a file, and under the branch rules its first problem may be another.
        Err(stet::Error::Failed(_)) => Ok(Form::Indented),
        found => found,
    }
}

fn check(source: &str, form: Form, rules: &BranchRules) -> Answer {
    let problems = endings::check_with(source, form, rules)?;
    if !problems.is_empty() {
        return Err(stet::Error::Failed(Refusal { problems }));
    }
    Ok(match form {
        Form::Indented => "No problems in the indented form.\n".into(),
        Form::Named => "No problems in the named form.\n".into(),
    })
}

fn outline(source: &str, form: Form, rules: &BranchRules) -> Answer {
    let blocks = endings::outline_with(source, form, rules)?;
    let sentences = blocks.iter().map(|block| {
        let (first, last, level) = (block.first_line, block.last_line, block.depth + 1);
        let chain =
            block.branch_of.map_or(String::new(), |line| format!(", a branch of line {line}"));
        format!("Lines {first} to {last}, level {level}: {}{chain}.\n", block.header)
    });
    Ok(sentences.collect())
}
