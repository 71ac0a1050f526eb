//! A small caller of the talktime library, which reviews a lesson from its two audio streams.

pub mod synthetic;

use std::{error::Error, fmt, io::Read};
use stet_talktime::{
    Activity, ActivityKind, Card, CardActivity, CardTime, Lesson, Mark, Opening, Settings, Speaker,
    SpeakerTotals, Totals, Turn,
};

/// Runs the README's example as a test.
#[cfg(doctest)]
#[doc = include_str!("../../../README.md")]
struct Readme;

pub struct Review {
    /// In the order that they began.
    pub turns: Vec<Turn>,
    pub totals: Totals,
    /// This is empty if none were marked.
    pub activities: Vec<Activity>,
    pub teaching: Totals,
    pub card: Card,
}

const KINDS: [(&str, ActivityKind); 4] = [
    ("conversation", ActivityKind::Conversation),
    ("questions", ActivityKind::Questions),
    ("drill", ActivityKind::Drill),
    ("break", ActivityKind::Break),
];

/// Reads `START_MS:KIND=NAME` or `START_MS:KIND:LONGEST_PAUSE_MS=NAME`. The name may be any text.
pub fn parse_mark(text: &str) -> Option<Mark> {
    let (fields, name) = text.split_once('=')?;
    let mut fields = fields.splitn(3, ':');
    let (start, kind) = (fields.next()?, fields.next()?);
    Some(Mark {
        start_ms: start.parse().ok()?,
        name: name.to_string(),
        kind: KINDS.into_iter().find(|(word, _)| *word == kind)?.1,
        longest_pause_ms: fields.next().map(str::parse).transpose().ok()?,
    })
}

/// Reviews two streams of mono, 16-bit, little-endian samples, which have to be equally long.
pub fn review(
    sample_rate: i64,
    tutor: impl Read,
    student: impl Read,
) -> Result<Review, Box<dyn Error>> {
    review_with_marks(sample_rate, tutor, student, &[])
}

/// Does the same for a lesson whose activities begin at these marks, which have to be in order.
pub fn review_with_marks(
    sample_rate: i64,
    mut tutor: impl Read,
    mut student: impl Read,
    marks: &[Mark],
) -> Result<Review, Box<dyn Error>> {
    let mut lesson = Lesson::new(sample_rate, &Settings::with_defaults())?;
    for mark in marks {
        lesson.mark(mark).map_err(|error| format!("at {} ms: {error}", mark.start_ms))?;
    }

    let mut turns = Vec::new();
    loop {
        // A live call would push each packet as it arrives, and the sides needn't keep in step.
        let tutor_chunk = read_chunk(&mut tutor, 960)?;
        let student_chunk = read_chunk(&mut student, 1024)?;
        if tutor_chunk.is_empty() && student_chunk.is_empty() {
            break;
        }
        turns.extend(lesson.push(Speaker::Tutor, &tutor_chunk)?.turns);
        turns.extend(lesson.push(Speaker::Student, &student_chunk)?.turns);
    }

    let last = lesson.finish()?;
    turns.extend(last.turns);
    turns.sort_by_key(|turn| turn.span.start_ms);
    let activities = if marks.is_empty() { Vec::new() } else { lesson.activities()? };
    let (teaching, card) = (lesson.teaching_totals()?, lesson.card()?);
    Ok(Review { turns, totals: last.totals, activities, teaching, card })
}

fn read_chunk(stream: impl Read, samples: u64) -> Result<Vec<i16>, Box<dyn Error>> {
    let mut bytes = Vec::new();
    stream.take(2 * samples).read_to_end(&mut bytes)?;
    if bytes.len() % 2 != 0 {
        return Err("the audio ends in the middle of a sample".into());
    }
    Ok(bytes.chunks(2).map(|pair| i16::from_le_bytes([pair[0], pair[1]])).collect())
}

impl fmt::Display for Review {
    fn fmt(&self, out: &mut fmt::Formatter) -> fmt::Result {
        for turn in &self.turns {
            writeln!(out, "{}", describe_turn(turn))?;
        }

        let time = &self.totals.time;
        writeln!(out)?;
        for (name, ms) in [
            ("tutor only", time.tutor_only_ms),
            ("student only", time.student_only_ms),
            ("shared", time.shared_ms),
            ("silent", time.silent_ms),
            ("lesson", time.length_ms),
        ] {
            writeln!(out, "{name:<12} {:>9}", seconds(ms))?;
        }

        writeln!(out, "\nTutor    {}", describe_speaker(&self.totals.tutor))?;
        writeln!(out, "Student  {}", describe_speaker(&self.totals.student))?;
        writeln!(out, "{}", describe_balance(&self.totals))?;
        if !self.activities.is_empty() {
            writeln!(out)?;
            for activity in &self.activities {
                writeln!(out, "{}", describe_activity(activity))?;
            }
            let length = seconds(self.teaching.time.length_ms);
            writeln!(out, "\nTeaching, {length}: {}", describe_balance(&self.teaching))?;
        }

        writeln!(out, "\nlength  tutor only  student only  shared  silent")?;
        for CardActivity { name, kind, time } in &self.card.activities {
            writeln!(out, "{}", describe_card_row(time, &title(name, *kind)))?;
        }
        writeln!(out, "{}", describe_card_row(&self.card.teaching, "Teaching"))?;
        writeln!(out, "{}", describe_card_row(&self.card.lesson, "Lesson"))
    }
}

/// The title comes last, so that the times line up however wide it is.
fn describe_card_row(time: &CardTime, title: &str) -> String {
    let [length, tutor, student, shared, silent] =
        [time.length_s, time.tutor_only_s, time.student_only_s, time.shared_s, time.silent_s]
            .map(|seconds| format!("{}:{:02}", seconds / 60, seconds % 60));
    let title =
        title.replace(|c: char| c.is_control() || matches!(c, '\u{2028}' | '\u{2029}'), " ");
    format!("{length:>6}  {tutor:>10}  {student:>12}  {shared:>6}  {silent:>6}  {title}")
}

fn describe_balance(Totals { time, .. }: &Totals) -> String {
    let student_ms = time.student_only_ms + time.shared_ms;
    let both_ms = student_ms + time.tutor_only_ms + time.shared_ms;
    match (100 * student_ms).checked_div(both_ms) {
        Some(share) => format!("The student did {share}% of the talking."),
        None => "Nobody spoke.".to_string(),
    }
}

fn describe_activity(Activity { name, kind, start_ms, totals }: &Activity) -> String {
    let (start, length) = (seconds(*start_ms), seconds(totals.time.length_ms));
    format!("{start:>9}  {}, {length}: {}", title(name, *kind), describe_balance(totals))
}

fn title(name: &str, kind: ActivityKind) -> String {
    let name = if name.is_empty() { "Unnamed" } else { name };
    let kind = format!("{kind:?}").to_lowercase();
    format!("{name} ({kind})")
}

fn describe_turn(turn: &Turn) -> String {
    let mut notes = vec![match turn.opening {
        Opening::Unprompted => "speaks".to_string(),
        Opening::Reply(ms) if ms < 0 => format!("cuts in {} early", seconds(-ms)),
        Opening::Reply(ms) => format!("replies after {}", seconds(ms)),
        Opening::Interjection => "interjects".to_string(),
    }];
    for pause in &turn.hesitations {
        notes.push(format!("hesitates for {}", seconds(pause.end_ms - pause.start_ms)));
    }
    for murmur in &turn.murmurs {
        notes.push(format!("gets a murmur at {}", seconds(murmur.start_ms)));
    }

    let (start, end) = (seconds(turn.span.start_ms), seconds(turn.span.end_ms));
    format!("{start:>9} to {end:>9}  {:?} {}", turn.speaker, notes.join(", "))
}

fn describe_speaker(totals: &SpeakerTotals) -> String {
    let SpeakerTotals { turns, hesitations, murmurs, .. } = totals;
    let mean_delay = totals.reply_delay_ms.checked_div(totals.replies as i64);
    let delay = mean_delay.map_or("none".to_string(), seconds);
    format!("turns: {turns}, hesitations: {hesitations}, murmurs: {murmurs}, mean delay: {delay}")
}

fn seconds(ms: i64) -> String {
    format!("{:.2} s", ms as f64 / 1000.0)
}
