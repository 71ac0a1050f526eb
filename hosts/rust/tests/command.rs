//! What the small caller prints, when it's run as a command.

mod scene;

use lesson_review::parse_mark;
use scene::Scene;
use std::{fs, process::Command};
use stet_talktime::{ActivityKind, Mark};

const README: &str = include_str!("../../../README.md");
const FOLDER: &str = env!("CARGO_TARGET_TMPDIR");

/// Returns what the command printed, or its error. After an error it has to exit with 1, and have
/// nothing on standard output.
fn run(arguments: &[&str]) -> Result<String, String> {
    let mut command = Command::new(env!("CARGO_BIN_EXE_lesson_review"));
    let output = command.args(arguments).current_dir(FOLDER).output().unwrap();
    let text = |bytes| String::from_utf8(bytes).unwrap();
    if output.status.success() {
        return Ok(text(output.stdout));
    }
    assert_eq!((output.status.code(), &text(output.stdout)[..]), (Some(1), ""));
    Err(text(output.stderr))
}

#[test]
fn the_demo_prints_what_the_readme_shows() {
    let plain = run(&["demo"]).unwrap();
    assert!(README.contains(&format!("```text\n{plain}```")), "{plain}");

    let marks =
        ["0:conversation:6000=Your weekend", "18750:break=Listening", "27500:questions=Verbs"];
    let marked = run(&[&["demo"], &marks[..]].concat()).unwrap();
    let (_, activities) = marked.split_once("of the talking.\n\n").unwrap();
    assert!(README.contains(&format!("```text\n{activities}```")), "{marked}");
}

#[test]
fn two_recordings_can_have_marks() {
    let Scene { tutor, student, .. } = Scene::sample_lesson(8000, 1);
    fs::write(format!("{FOLDER}/tutor.pcm"), tutor.pcm()).unwrap();
    fs::write(format!("{FOLDER}/student.pcm"), student.pcm()).unwrap();
    let printed = run(&["8000", "tutor.pcm", "student.pcm", "5500:break=Tea", "50000:drill=Verbs"]);
    let lines: Vec<_> = printed.as_ref().unwrap().lines().collect();
    assert_eq!(
        lines[lines.len() - 12..],
        [
            "   0.00 s  Unnamed (conversation), 5.50 s: The student did 0% of the talking.",
            "   5.50 s  Tea (break), 34.50 s: The student did 64% of the talking.",
            "  50.00 s  Verbs (drill), 0.00 s: Nobody spoke.",
            "",
            "Teaching, 5.50 s: The student did 0% of the talking.",
            "",
            "length  tutor only  student only  shared  silent",
            "  0:06        0:04          0:00    0:00    0:02  Unnamed (conversation)",
            "  0:34        0:09          0:18    0:01    0:06  Tea (break)",
            "  0:00        0:00          0:00    0:00    0:00  Verbs (drill)",
            "  0:06        0:04          0:00    0:00    0:02  Teaching",
            "  0:40        0:13          0:18    0:01    0:08  Lesson",
        ]
    );
}

#[test]
fn a_row_of_the_card_keeps_to_one_line() {
    let printed = run(&["demo", "0:drill=être\r\nto\u{2028}be"]).unwrap();
    let row = "  0:40        0:13          0:18    0:01    0:08  être  to be (drill)";
    assert_eq!(printed.lines().nth_back(2), Some(row));
    assert!(printed.contains("   0.00 s  être\r\nto\u{2028}be (drill), 40.00 s: "));
}

#[test]
fn a_marks_name_may_be_any_text() {
    for name in ["", "être = to be: 1", "two\nlines"] {
        let kind = ActivityKind::Drill;
        let mark = Mark { start_ms: 5, name: name.into(), kind, longest_pause_ms: Some(900) };
        assert_eq!(parse_mark(&format!("5:drill:900={name}")), Some(mark));
    }
}

#[test]
fn bad_marks_are_reported() {
    for text in ["5:drill", "5=A", "1.5:drill=A", "5:chat=A", "5:drill:=A", "5:drill:9:9=A"] {
        assert!(run(&["demo", text]).unwrap_err().starts_with(&format!("{text:?} isn't a mark\n")));
    }
    assert_eq!(
        run(&["demo", "9:drill=A", "8:drill=B"]).unwrap_err(),
        "at 8 ms: the mark starts before the latest one\n"
    );
}

#[test]
fn two_empty_recordings_are_a_lesson_in_which_nobody_spoke() {
    fs::write(format!("{FOLDER}/empty.pcm"), []).unwrap();
    assert_eq!(
        run(&["8000", "empty.pcm", "empty.pcm"]).unwrap(),
        "
tutor only      0.00 s
student only    0.00 s
shared          0.00 s
silent          0.00 s
lesson          0.00 s

Tutor    turns: 0, hesitations: 0, murmurs: 0, mean delay: none
Student  turns: 0, hesitations: 0, murmurs: 0, mean delay: none
Nobody spoke.

length  tutor only  student only  shared  silent
  0:00        0:00          0:00    0:00    0:00  Unnamed (conversation)
  0:00        0:00          0:00    0:00    0:00  Teaching
  0:00        0:00          0:00    0:00    0:00  Lesson
"
    );
}

#[test]
fn bad_arguments_are_reported() {
    fs::write(format!("{FOLDER}/short.pcm"), [0; 2]).unwrap();
    let error = |arguments: &[&str]| run(arguments).unwrap_err();
    assert!(error(&[]).starts_with("usage: lesson_review "));
    assert_eq!(error(&["fast", "short.pcm", "short.pcm"]), error(&[]));
    assert!(error(&["8000", "short.pcm", "missing.pcm"]).starts_with("missing.pcm: "));

    let too_slow = error(&["7999", "short.pcm", "short.pcm"]);
    assert!(too_slow.contains("8000 <= it <= 384_000"), "{too_slow}");
}
