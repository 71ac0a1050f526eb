use lesson_review::{review, synthetic, Review};
use std::{env, error::Error, fs::File, io::BufReader, process::ExitCode};

const USAGE: &str = "usage: lesson_review SAMPLE_RATE TUTOR.pcm STUDENT.pcm, or lesson_review demo";

fn open(path: &str) -> Result<BufReader<File>, String> {
    File::open(path).map(BufReader::new).map_err(|error| format!("{path}: {error}"))
}

fn run(arguments: &[String]) -> Result<Review, Box<dyn Error>> {
    match arguments {
        [word] if word == "demo" => {
            let (tutor, student) = synthetic::sample_lesson(48_000, &mut synthetic::Rng::new(1));
            synthetic::review_of(&tutor, &student)
        }
        [rate, tutor, student] => {
            review(rate.parse().map_err(|_| USAGE)?, open(tutor)?, open(student)?)
        }
        _ => Err(USAGE.into()),
    }
}

fn main() -> ExitCode {
    match run(&env::args().skip(1).collect::<Vec<_>>()) {
        Ok(review) => {
            print!("{review}");
            ExitCode::SUCCESS
        }
        Err(error) => {
            eprintln!("{error}");
            ExitCode::FAILURE
        }
    }
}
