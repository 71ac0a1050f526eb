//! Lessons of synthetic speech whose activities are marked.

mod marked;

use lesson_review::synthetic::Microphone;
use lesson_review::Review;
use marked::{mark, record, review, Times, SEEDS};
use std::ops::Range;
use stet_talktime::ActivityKind::{Break, Conversation, Drill, Questions};
use stet_talktime::Speaker::{self, Student, Tutor};
use stet_talktime::{stet, Lesson, Mark, Opening, Refusal, Settings, Span, Totals};

/// A turn's speaker, time, reply delay, activity, hesitations and murmurs.
type Expected<'a> = (Speaker, Range<f64>, Option<f64>, usize, Times<'a>, Times<'a>);

/// Allows 60 ms for each stretch of speech that a time depends on.
#[track_caller]
fn assert_near(ms: i64, seconds: f64, stretches: i64) {
    let expected_ms = (1000.0 * seconds).round() as i64;
    assert!((ms - expected_ms).abs() <= 60 * stretches, "{ms} ms isn't near {seconds} s");
}

fn assert_spans(spans: &[Span], times: Times) {
    assert_eq!(spans.len(), times.len());
    for (span, time) in spans.iter().zip(times) {
        assert_near(span.start_ms, time.start, 1);
        assert_near(span.end_ms, time.end, 1);
    }
}

fn assert_turns(review: &Review, script: &[Expected]) {
    println!("{review}");
    assert_eq!(review.turns.len(), script.len());
    for (turn, expected) in review.turns.iter().zip(script) {
        let (speaker, time, delay_s, activity, hesitations, murmurs) = expected.clone();
        assert_eq!((turn.speaker, turn.activity), (speaker, activity));
        match (&turn.opening, delay_s) {
            (Opening::Reply(ms), Some(delay_s)) => assert_near(*ms, delay_s, 2),
            (opening, delay_s) => assert_eq!((opening, delay_s), (&Opening::Unprompted, None)),
        }
        assert_spans(&[turn.span.clone()], &[time]);
        assert_spans(&turn.hesitations, hesitations);
        assert_spans(&turn.murmurs, murmurs);
    }
}

fn lengths(review: &Review) -> Vec<i64> {
    review.activities.iter().map(|activity| activity.totals.time.length_ms).collect()
}

#[test]
fn twenty_one_word_answers_are_twenty_replies() {
    let starts = (0..20).map(|at| 1.0 + 4.2 * at as f64);
    let (asked, answered): (Vec<_>, Vec<_>) =
        starts.map(|s| (s..s + 2.0, s + 3.0..s + 3.6)).unzip();
    let mut script: Vec<Expected> = Vec::new();
    for (at, (question, answer)) in asked.iter().zip(&answered).enumerate() {
        script.push((Tutor, question.clone(), (at > 0).then_some(0.6), 0, &[], &[]));
        script.push((Student, answer.clone(), Some(1.0), 0, &[], &[]));
    }

    for seed in SEEDS {
        let sides = record(90.0, &asked, &answered, seed);
        let marked = review(&sides, &[mark(0, "Verbs", Questions)]);
        assert_turns(&marked, &script);
        assert_eq!(lengths(&marked), [90_000]);
        let Totals { tutor, student, .. } = &marked.activities[0].totals;
        assert_eq!((student.turns, student.replies, tutor.turns, tutor.replies), (20, 20, 20, 19));

        let Totals { tutor, student, .. } = review(&sides, &[]).totals;
        assert_eq!(
            (student.turns, student.murmurs, tutor.turns, tutor.hesitations),
            (1, 19, 1, 19)
        );
    }
}

fn quick_exchange(seed: u64) -> [Microphone; 2] {
    let tutor = [1.0..4.0, 5.8..6.2, 7.3..7.7, 9.5..12.0];
    record(14.0, &tutor, &[2.0..2.4, 5.0..5.5, 6.5..7.0, 8.0..8.5], seed)
}

#[test]
fn in_questions_the_tutors_brief_sounds_are_still_murmurs() {
    for seed in SEEDS {
        assert_turns(
            &review(&quick_exchange(seed), &[mark(0, "", Questions)]),
            &[
                (Tutor, 1.0..4.0, None, 0, &[], &[2.0..2.4]),
                (Student, 5.0..8.5, Some(1.0), 0, &[5.5..6.5, 7.0..8.0], &[5.8..6.2, 7.3..7.7]),
                (Tutor, 9.5..12.0, Some(1.0), 0, &[], &[]),
            ],
        );
    }
}

#[test]
fn in_a_drill_single_words_go_by_turns() {
    for seed in SEEDS {
        assert_turns(
            &review(&quick_exchange(seed), &[mark(0, "", Drill)]),
            &[
                (Tutor, 1.0..4.0, None, 0, &[], &[2.0..2.4]),
                (Student, 5.0..5.5, Some(1.0), 0, &[], &[]),
                (Tutor, 5.8..6.2, Some(0.3), 0, &[], &[]),
                (Student, 6.5..7.0, Some(0.3), 0, &[], &[]),
                (Tutor, 7.3..7.7, Some(0.3), 0, &[], &[]),
                (Student, 8.0..8.5, Some(0.3), 0, &[], &[]),
                (Tutor, 9.5..12.0, Some(1.0), 0, &[], &[]),
            ],
        );
    }
}

#[test]
fn a_story_allows_longer_pauses_even_into_the_next_activity() {
    let story = Mark { longest_pause_ms: Some(6000), ..mark(0, "Story", Conversation) };
    for seed in SEEDS {
        let sides = record(30.0, &[1.0..3.0], &[3.5..6.0, 9.5..16.0, 20.0..22.0, 26.0..28.0], seed);
        let review = review(&sides, &[story.clone(), mark(17_000, "Chat", Conversation)]);
        assert_turns(
            &review,
            &[
                (Tutor, 1.0..3.0, None, 0, &[], &[]),
                (Student, 3.5..22.0, Some(0.5), 0, &[6.0..9.5, 16.0..20.0], &[]),
                (Student, 26.0..28.0, None, 1, &[], &[]),
            ],
        );

        let [story, chat] = [0, 1].map(|at| &review.activities[at].totals);
        assert_eq!(lengths(&review), [17_000, 13_000]);
        assert_near(story.time.student_only_ms, 9.0, 2);
        assert_near(story.student.hesitation_ms, 7.5, 3);
        assert_near(chat.time.student_only_ms, 4.0, 2);
        assert_eq!(
            (story.student.hesitations, chat.student.hesitations, chat.student.turns),
            (2, 0, 1)
        );
    }
}

#[test]
fn a_recording_in_a_break_is_left_out_of_the_teaching() {
    for seed in SEEDS {
        let tutor = [1.0..5.0, 15.0..24.0, 25.0..35.0, 47.0..50.0];
        let sides = record(60.0, &tutor, &[6.0..9.0, 42.0..46.0], seed);
        let marks = [mark(10_000, "Listening", Break), mark(40_000, "Chat", Conversation)];
        let review = review(&sides, &marks);
        assert_turns(
            &review,
            &[
                (Tutor, 1.0..5.0, None, 0, &[], &[]),
                (Student, 6.0..9.0, Some(1.0), 0, &[], &[]),
                (Tutor, 15.0..35.0, None, 1, &[], &[]),
                (Student, 42.0..46.0, None, 2, &[], &[]),
                (Tutor, 47.0..50.0, Some(1.0), 2, &[], &[]),
            ],
        );
        assert_eq!(lengths(&review), [10_000, 30_000, 20_000]);

        let Totals { time, tutor, student } = &review.teaching;
        assert_eq!((time.length_ms, review.totals.time.length_ms), (30_000, 60_000));
        assert_near(time.tutor_only_ms, 7.0, 2);
        assert_near(time.student_only_ms, 7.0, 2);
        assert_near(time.silent_ms, 16.0, 4);
        assert_near(review.totals.time.tutor_only_ms, 26.0, 4);
        for person in [tutor, student] {
            assert_eq!((person.turns, person.replies), (2, 1));
            assert_near(person.reply_delay_ms, 1.0, 2);
        }
    }
}

fn marked_in_mid_speech(seed: u64) -> ([Microphone; 2], [Mark; 3]) {
    let sides = record(14.0, &[1.0..6.0, 7.5..9.0, 11.0..13.0], &[6.5..7.0, 9.5..10.0], seed);
    (sides, [mark(2013, "", Conversation), mark(4500, "", Conversation), mark(6700, "", Questions)])
}

#[test]
fn marks_divide_the_time_and_not_the_turns() {
    for seed in SEEDS {
        let (sides, marks) = marked_in_mid_speech(seed);
        let review = review(&sides, &marks);
        assert_turns(
            &review,
            &[
                (Tutor, 1.0..9.0, None, 0, &[6.0..7.5], &[6.5..7.0]),
                (Student, 9.5..10.0, Some(0.5), 3, &[], &[]),
                (Tutor, 11.0..13.0, Some(1.0), 3, &[], &[]),
            ],
        );

        let [second, third, fourth] = [1, 2, 3].map(|at| &review.activities[at].totals);
        assert_eq!((second.time.length_ms, second.time.tutor_only_ms), (2487, 2487));
        assert_eq!((second.tutor.turns, second.student.turns), (0, 0));
        assert_eq!((third.tutor.hesitations, third.student.murmurs), (1, 1));
        assert_near(third.time.student_only_ms, 0.2, 1);
        assert_near(fourth.time.student_only_ms, 0.8, 2);
    }
}

#[test]
fn a_refused_mark_says_why() {
    let refusal = |result| match result {
        Err(stet::Error::Failed(refusal)) => refusal,
        other => panic!("{other:?}"),
    };
    let [tutor, student] = record(20.0, &[], &[], 0).map(|side| side.quantized());
    let mut lesson = Lesson::new(8000, &Settings::with_defaults()).unwrap();
    lesson.push(Tutor, &tutor).unwrap();
    lesson.push(Student, &student[..80_000]).unwrap();

    assert_eq!(refusal(lesson.mark(&mark(7999, "", Drill))), Refusal::TooLate);
    for accepted in [mark(8000, "A", Drill), mark(8000, "B", Break), mark(100_000, "C", Drill)] {
        lesson.mark(&accepted).unwrap();
    }
    assert_eq!(refusal(lesson.mark(&mark(50_000, "", Drill))), Refusal::OutOfOrder);
    assert_eq!(refusal(lesson.mark(&mark(7000, "", Drill))), Refusal::TooLate);
    lesson.finish_at_shorter().unwrap();
    assert_eq!(refusal(lesson.mark(&mark(200_000, "", Drill))), Refusal::AlreadyFinished);

    let activities = lesson.activities().unwrap();
    let outline = activities.iter().map(|each| (&each.name[..], each.totals.time.length_ms));
    assert_eq!(outline.collect::<Vec<_>>(), [("", 8000), ("B", 2000), ("C", 0)]);
    assert_eq!(lesson.teaching_totals().unwrap().time.length_ms, 8000);
}

/// Every number in the totals.
fn figures(Totals { time, tutor, student }: &Totals) -> Vec<i64> {
    let mut all = vec![
        time.length_ms,
        time.tutor_only_ms,
        time.student_only_ms,
        time.shared_ms,
        time.silent_ms,
    ];
    for own in [tutor, student] {
        all.extend(
            [own.turns, own.hesitations, own.murmurs, own.replies].map(|count| count as i64),
        );
        all.extend([own.hesitation_ms, own.murmur_ms, own.reply_delay_ms]);
    }
    all
}

fn assert_adds_up(lesson: &Lesson) {
    let parts: Vec<_> =
        lesson.activities().unwrap().iter().map(|each| figures(&each.totals)).collect();
    for (at, figure) in figures(&lesson.totals().unwrap()).into_iter().enumerate() {
        assert_eq!(parts.iter().map(|part| part[at]).sum::<i64>(), figure);
    }
}

#[test]
fn marks_at_the_last_moment_give_the_same_review() {
    let (sides, marks) = marked_in_mid_speech(0);
    let samples = sides.each_ref().map(Microphone::quantized);
    let mut lesson = Lesson::new(8000, &Settings::with_defaults()).unwrap();
    let mut turns = Vec::new();
    for ms in 1..=14_000 {
        for (speaker, side) in [Tutor, Student].into_iter().zip(&samples) {
            turns.extend(lesson.push(speaker, &side[8 * ms - 8..8 * ms]).unwrap().turns);
            assert_adds_up(&lesson);
        }
        for mark in marks.iter().filter(|mark| mark.start_ms + 2000 == ms as i64) {
            lesson.mark(mark).unwrap();
            assert_adds_up(&lesson);
        }
    }

    let last = lesson.finish().unwrap();
    assert_adds_up(&lesson);
    let expected = review(&sides, &marks);
    assert_eq!([turns, last.turns].concat(), expected.turns);
    assert_eq!(last.totals, expected.totals);
    assert_eq!(lesson.activities().unwrap(), expected.activities);
    assert_eq!(lesson.teaching_totals().unwrap(), expected.teaching);
}

#[test]
fn an_hour_with_a_mark_in_every_frame() {
    let mut lesson = Lesson::new(8000, &Settings::with_defaults()).unwrap();
    for at in 0..180_000 {
        lesson.mark(&mark(20 * at + 7, "", [Drill, Break][at as usize % 2])).unwrap();
    }

    let samples = record(10.0, &[1.0..4.0], &[5.0..8.0], 0).map(|side| side.quantized());
    for at in (0..3600 * 8000).step_by(160) {
        for (speaker, side) in [Tutor, Student].into_iter().zip(&samples) {
            lesson.push(speaker, &side[at % 80_000..][..160]).unwrap();
        }
    }

    assert_eq!(lesson.finish().unwrap().totals.student.turns, 360);
    assert_eq!(lesson.teaching_totals().unwrap().time.length_ms, 1_800_007);
    assert_adds_up(&lesson);
}
