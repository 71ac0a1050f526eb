use lesson_review::synthetic::{review_of, sample_lesson, Leak, Rng};
use lesson_review::{review, Review};
use std::{env, error::Error, fs::File, io::BufReader, process::ExitCode};

const USAGE: &str = "usage: lesson_review SAMPLE_RATE TUTOR.pcm STUDENT.pcm, or lesson_review demo";

fn open(path: &str) -> Result<BufReader<File>, String> {
    File::open(path).map(BufReader::new).map_err(|error| format!("{path}: {error}"))
}

/// Reviews a made-up lesson in which the student's loudspeaker leaks into their microphone.
fn demo() -> Result<Review, Box<dyn Error>> {
    let (tutor, mut student) = sample_lesson(48_000, &mut Rng::new(1));
    student.add_echo(&tutor, 0.0..40.0, Leak { delay_s: 0.25, loss_db: 18.0, reverb_s: 0.3 });
    review_of(&tutor, &student)
}

fn run(arguments: &[String]) -> Result<Review, Box<dyn Error>> {
    match arguments {
        [word] if word == "demo" => demo(),
        [rate, tutor, student] => {
            review(rate.parse().map_err(|_| USAGE)?, open(tutor)?, open(student)?)
        }
        _ => Err(USAGE.into()),
    }
}

fn main() -> ExitCode {
    match run(&env::args().skip(1).collect::<Vec<_>>()) {
        Ok(review) => {
            print!("{review}");
            ExitCode::SUCCESS
        }
        Err(error) => {
            eprintln!("{error}");
            ExitCode::FAILURE
        }
    }
}
