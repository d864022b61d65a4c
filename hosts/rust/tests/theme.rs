//! Runs the built theme builder on small themes.

use std::{fs, path::Path, process::Command};

/// Saves `source` under `name`, and returns the builder's exit code, output and messages.
fn run(name: &str, source: &str, from: &str, to: &str, options: &[&str]) -> (i32, String, String) {
    let path = Path::new(env!("CARGO_TARGET_TMPDIR")).join(name);
    fs::write(&path, source).unwrap();
    let mut command = Command::new(env!("CARGO_BIN_EXE_theme"));
    let output = command.args([from, to]).arg(&path).args(options).output();
    let output = output.unwrap();
    let text = |bytes| String::from_utf8(bytes).unwrap();
    let code = output.status.code().unwrap();
    (code, text(output.stdout), text(output.stderr))
}

#[test]
fn names_are_kept_and_values_are_converted() {
    let source = "ação = #32BCAD\n\nsombra = #00000040\n";
    let theme = "ação = #32bcad\nsombra = #40000000\n";
    let ran = run("names", source, "css", "android", &[]);
    assert_eq!(ran, (0, theme.into(), "".into()));
}

#[test]
fn every_refusal_is_reported_and_no_theme_is_written() {
    let source = "a = #fff\nb = #12345\nc\n";
    let messages = "b: refused: `#12345` isn't a color in this dialect\n\
                    line 3: expected `name = value`\n";
    let ran = run("refusals", source, "css", "xaml", &[]);
    assert_eq!(ran, (1, "".into(), messages.into()));
}

#[test]
fn an_unknown_dialect_shows_the_usage() {
    let (code, _, messages) = run("usage", "", "css", "qt", &[]);
    assert_eq!(code, 2);
    assert!(messages.starts_with("usage:"));
}

#[test]
fn an_empty_box_is_rejected() {
    let (code, theme, _) = run("empty", "a = #fff", "css", "css", &["--box", "0x0"]);
    assert_eq!((code, theme), (1, "".into()));
}

#[test]
fn losses_are_reported_by_name() {
    let source = "faixa = linear-gradient(red 10px, blue)";
    let theme = "faixa = linear-gradient(to bottom, #ff0000 25%, #0000ff 100%)\n";
    let messages = "faixa: positions in pixels only match in a box of the given size\n";
    let ran = run("losses", source, "css", "css", &["--box", "360x40"]);
    assert_eq!(ran, (0, theme.into(), messages.into()));
}

#[test]
fn a_glow_is_converted_and_an_ellipse_with_a_ring_says_why_not() {
    let source = "brilho = radial-gradient(closest-side, red, blue)\n\
                  anel = radial-gradient(closest-side, red 50%, blue 50%)\n";
    let messages = "brilho: an ellipse became the circle of the same area and center\n\
                    brilho: the radii only match in a box of the given shape, or else a square\n\
                    anel: refused: the target draws only circles, \
                    and this ellipse has a hard edge or repeats\n";
    let ran = run("radial", source, "css", "android", &["--box", "400x100"]);
    assert_eq!(ran, (1, "".into(), messages.into()));
}

#[test]
fn a_gradient_over_the_limit_is_refused() {
    let source = "listras = repeating-linear-gradient(red, blue 25%)";
    let messages = "listras: refused: the gradient needs 8 stops, and the target allows 7\n";
    let ran = run("limit", source, "css", "css", &["--max-stops", "7"]);
    assert_eq!(ran, (1, "".into(), messages.into()));
}

#[test]
fn the_readme_shows_the_sample_theme_and_what_it_becomes() {
    let source = include_str!("../web.theme");
    let (code, theme, messages) = run("sample", source, "css", "android", &[]);
    assert_eq!(code, 0);
    for text in [source, &messages, &theme] {
        let block: String = text.lines().map(|line| format!("    {line}\n")).collect();
        assert!(include_str!("../../../README.md").contains(&format!("\n\n{block}\n")));
    }
}
