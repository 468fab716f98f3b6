//! A small stand-in for the editor. It owns the files and the speech, and the library does the rest.
use std::{env, error::Error, fs, io, io::Write, process::ExitCode};
use stet_endings::{self as endings, stet, Form, Refusal};

const USAGE: &str = "Usage: endings to-named|to-indented|check|outline FILE";

type Answer = Result<String, stet::Error<Refusal>>;

/// Exits with 1 if the program in the file has problems, and with 2 for any other trouble.
fn main() -> ExitCode {
    run().unwrap_or_else(|error| {
        eprintln!("{error}");
        ExitCode::from(2)
    })
}

fn run() -> Result<ExitCode, Box<dyn Error>> {
    let arguments: Vec<_> = env::args_os().skip(1).collect();
    let [command, path] = arguments.as_slice() else {
        return Err(USAGE.into());
    };
    let action: fn(&str) -> Answer = match command.to_str() {
        Some("to-named") => endings::to_named,
        Some("to-indented") => endings::to_indented,
        Some("check") => check,
        Some("outline") => outline,
        _ => return Err(USAGE.into()),
    };
    let source = fs::read_to_string(path)
        .map_err(|error| format!("Cannot read {}: {error}", path.to_string_lossy()))?;

    match action(&source) {
        Ok(text) => {
            let mut output = io::stdout();
            output.write_all(text.as_bytes())?;
            output.flush()?;
            Ok(ExitCode::SUCCESS)
        }
        Err(stet::Error::Failed(refusal)) => {
            eprintln!("{refusal}");
            Ok(ExitCode::FAILURE)
        }
        Err(error) => Err(error.into()),
    }
}

fn check(source: &str) -> Answer {
    let form = endings::guess_form(source)?;
    let problems = endings::check(source, form)?;
    if !problems.is_empty() {
        return Err(stet::Error::Failed(Refusal { problems }));
    }
    Ok(match form {
        Form::Indented => "No problems in the indented form.\n".into(),
        Form::Named => "No problems in the named form.\n".into(),
    })
}

fn outline(source: &str) -> Answer {
    let blocks = endings::outline(source, endings::guess_form(source)?)?;
    let sentences = blocks.iter().map(|block| {
        let (first, last, level) = (block.first_line, block.last_line, block.depth + 1);
        format!("Lines {first} to {last}, level {level}: {}.\n", block.header)
    });
    Ok(sentences.collect())
}
