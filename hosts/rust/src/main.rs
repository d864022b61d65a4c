//! A small theme builder. It keeps the file and the names, and the library converts each value.

use std::{env, fs, process::ExitCode};
use stet_tint::{convert, BoxSize, Dialect, Options};

const USAGE: &str = "usage: theme FROM TO FILE [--box WIDTHxHEIGHT] [--max-stops COUNT]
FROM and TO are css, xaml, android or flutter. Each line of FILE is `name = value`.";

struct Job {
    from: Dialect,
    to: Dialect,
    path: String,
    options: Options,
}

fn parse_box(text: &str) -> Option<BoxSize> {
    let (width, height) = text.split_once('x')?;
    Some(BoxSize {
        width: width.parse().ok()?,
        height: height.parse().ok()?,
    })
}

fn parse_args(mut args: impl Iterator<Item = String>) -> Option<Job> {
    let mut job = Job {
        from: args.next()?.parse().ok()?,
        to: args.next()?.parse().ok()?,
        path: args.next()?,
        options: Options::default(),
    };
    while let Some(flag) = args.next() {
        let value = args.next()?;
        match flag.as_str() {
            "--box" => job.options.box_size = Some(parse_box(&value)?),
            "--max-stops" => job.options.max_stops = Some(value.parse().ok()?),
            _ => return None,
        }
    }
    Some(job)
}

/// Reports each loss and refusal, and returns the new theme only if nothing was refused.
fn build(source: &str, job: &Job) -> Option<String> {
    let mut theme = String::new();
    let mut is_complete = true;
    for (index, line) in source.lines().enumerate() {
        if line.trim().is_empty() {
            continue;
        }
        let Some((name, value)) = line.split_once('=') else {
            eprintln!("line {}: expected `name = value`", index + 1);
            is_complete = false;
            continue;
        };
        let name = name.trim();
        match convert(value, job.from, job.to, &job.options) {
            Ok(converted) => {
                for loss in &converted.losses {
                    eprintln!("{name}: {loss}");
                }
                theme += &format!("{name} = {}\n", converted.text);
            }
            Err(problem) => {
                eprintln!("{name}: refused: {problem}");
                is_complete = false;
            }
        }
    }
    is_complete.then_some(theme)
}

fn main() -> ExitCode {
    let Some(job) = parse_args(env::args().skip(1)) else {
        eprintln!("{USAGE}");
        return ExitCode::from(2);
    };
    let source = match fs::read_to_string(&job.path) {
        Ok(source) => source,
        Err(error) => {
            eprintln!("can't read {}: {error}", job.path);
            return ExitCode::FAILURE;
        }
    };
    let Some(theme) = build(&source, &job) else {
        return ExitCode::FAILURE;
    };
    print!("{theme}");
    ExitCode::SUCCESS
}
