use lesson_review::synthetic::{sample_lesson, Leak, Rng};
use lesson_review::{parse_mark, review_with_marks, Review};
use std::{env, error::Error, fs::File, io::BufReader, process::ExitCode};
use stet_talktime::Mark;

const USAGE: &str = "\
usage: lesson_review SAMPLE_RATE TUTOR.pcm STUDENT.pcm [MARK...], or lesson_review demo [MARK...]
A mark is START_MS:KIND=NAME or START_MS:KIND:LONGEST_PAUSE_MS=NAME.
Its kind is conversation, questions, drill or break.";

fn open(path: &str) -> Result<BufReader<File>, String> {
    File::open(path).map(BufReader::new).map_err(|error| format!("{path}: {error}"))
}

fn parse_marks(texts: &[String]) -> Result<Vec<Mark>, String> {
    let parse = |text: &String| parse_mark(text).ok_or(format!("{text:?} isn't a mark\n{USAGE}"));
    texts.iter().map(parse).collect()
}

/// Reviews a made-up lesson in which the student's loudspeaker leaks into their microphone.
fn demo(marks: &[Mark]) -> Result<Review, Box<dyn Error>> {
    let (tutor, mut student) = sample_lesson(48_000, &mut Rng::new(1));
    student.add_echo(&tutor, 0.0..40.0, Leak { delay_s: 0.25, loss_db: 18.0, reverb_s: 0.3 });
    review_with_marks(48_000, &tutor.pcm()[..], &student.pcm()[..], marks)
}

fn run(arguments: &[String]) -> Result<Review, Box<dyn Error>> {
    match arguments {
        [word, marks @ ..] if word == "demo" => demo(&parse_marks(marks)?),
        [rate, tutor, student, marks @ ..] => {
            let rate = rate.parse().map_err(|_| USAGE)?;
            review_with_marks(rate, open(tutor)?, open(student)?, &parse_marks(marks)?)
        }
        _ => Err(USAGE.into()),
    }
}

fn main() -> ExitCode {
    match run(&env::args().skip(1).collect::<Vec<_>>()) {
        Ok(review) => {
            print!("{review}");
            ExitCode::SUCCESS
        }
        Err(error) => {
            eprintln!("{error}");
            ExitCode::FAILURE
        }
    }
}
