//! A small stand-in for the editor. It owns the files and the speech, and the library does the rest.
use std::{env, error::Error, fs, io, io::Write, process::ExitCode};
use stet_endings::{self as endings, stet, Form, Refusal};

const USAGE: &str = "Usage: endings to-named|to-indented FILE
       endings check|outline [--named|--indented] FILE";

type Answer = Result<String, stet::Error<Refusal>>;

/// Exits with 1 if the program in the file has problems, and with 2 for any other trouble.
fn main() -> ExitCode {
    run().unwrap_or_else(|error| {
        eprintln!("{error}");
        ExitCode::from(2)
    })
}

fn run() -> Result<ExitCode, Box<dyn Error>> {
    let arguments: Vec<_> = env::args_os().skip(1).collect();
    let (command, form, path) = match arguments.as_slice() {
        [command, path] => (command, None, path),
        [command, option, path] if option == "--named" => (command, Some(Form::Named), path),
        [command, option, path] if option == "--indented" => (command, Some(Form::Indented), path),
        _ => return Err(USAGE.into()),
    };
    let action: &dyn Fn(&str) -> Answer = match (command.to_str(), form) {
        (Some("to-named"), None) => &endings::to_named,
        (Some("to-indented"), None) => &endings::to_indented,
        (Some("check"), _) => &|source| check(source, given_or_guessed(form, source)?),
        (Some("outline"), _) => &|source| outline(source, given_or_guessed(form, source)?),
        _ => return Err(USAGE.into()),
    };
    let source = fs::read_to_string(path).map_err(|error| match path.to_string_lossy() {
        // It's an option where the file should be, unless a file really has that name.
        name if name.starts_with('-') && error.kind() == io::ErrorKind::NotFound => USAGE.into(),
        name => format!("Cannot read {name}: {error}"),
    })?;

    match action(&source) {
        Ok(text) => {
            let mut output = io::stdout();
            output.write_all(text.as_bytes())?;
            output.flush()?;
            Ok(ExitCode::SUCCESS)
        }
        Err(stet::Error::Failed(refusal)) => {
            eprintln!("{refusal}");
            Ok(ExitCode::FAILURE)
        }
        Err(error) => Err(error.into()),
    }
}

fn given_or_guessed(form: Option<Form>, source: &str) -> Result<Form, stet::Error<Refusal>> {
    form.map_or_else(|| endings::guess_form(source), Ok)
}

fn check(source: &str, form: Form) -> Answer {
    let problems = endings::check(source, form)?;
    if !problems.is_empty() {
        return Err(stet::Error::Failed(Refusal { problems }));
    }
    Ok(match form {
        Form::Indented => "No problems in the indented form.\n".into(),
        Form::Named => "No problems in the named form.\n".into(),
    })
}

fn outline(source: &str, form: Form) -> Answer {
    let blocks = endings::outline(source, form)?;
    let sentences = blocks.iter().map(|block| {
        let (first, last, level) = (block.first_line, block.last_line, block.depth + 1);
        format!("Lines {first} to {last}, level {level}: {}.\n", block.header)
    });
    Ok(sentences.collect())
}
