//! The report card, on lessons of synthetic speech.

mod scene;

use lesson_review::Review;
use scene::{mark, Scene};
use std::io::{self, Read};
use stet_talktime::ActivityKind::{self, Break, Conversation, Drill, Questions};
use stet_talktime::Speaker::{Student, Tutor};
use stet_talktime::{Card, CardActivity, CardTime, Lesson, Mark, Settings, TalkTime};

/// Length, tutor only, student only, shared and silent.
type Row = [i64; 5];

fn time([length_s, tutor_only_s, student_only_s, shared_s, silent_s]: Row) -> CardTime {
    CardTime { length_s, tutor_only_s, student_only_s, shared_s, silent_s }
}

fn card(activities: &[(&str, ActivityKind, Row)], teaching: Row, lesson: Row) -> Card {
    let activities = activities.iter().map(|&(name, kind, row)| CardActivity {
        name: name.into(),
        kind,
        time: time(row),
    });
    Card { activities: activities.collect(), teaching: time(teaching), lesson: time(lesson) }
}

fn unmarked_card(row: Row) -> Card {
    card(&[("", Conversation, row)], row, row)
}

fn assert_unmarked_ending(review: &Review, times: &str) {
    let ending = format!("\n{times}  Unnamed (conversation)\n{times}  Teaching\n{times}  Lesson\n");
    assert!(review.to_string().ends_with(&ending), "{review}");
}

/// Checks that the card adds up across and down, and is within a second of the totals.
fn assert_true_card(lesson: &Lesson) {
    let checked = |time: &CardTime, exact: &TalkTime| {
        let (row, exact_ms): (Vec<_>, Vec<_>) = [
            (time.length_s, exact.length_ms),
            (time.tutor_only_s, exact.tutor_only_ms),
            (time.student_only_s, exact.student_only_ms),
            (time.shared_s, exact.shared_ms),
            (time.silent_s, exact.silent_ms),
        ]
        .into_iter()
        .unzip();
        assert!(row.iter().zip(exact_ms).all(|(seconds, ms)| (1000 * seconds - ms).abs() < 1000));
        assert_eq!(row[1..].iter().sum::<i64>(), row[0]);
        row
    };

    let (card, activities) = (lesson.card().unwrap(), lesson.activities().unwrap());
    assert_eq!(card.activities.len(), activities.len());
    let (mut taught, mut all) = ([0; 5], [0; 5]);
    for (row, activity) in card.activities.iter().zip(&activities) {
        for (column, seconds) in checked(&row.time, &activity.totals.time).into_iter().enumerate() {
            all[column] += seconds;
            taught[column] += if activity.kind == Break { 0 } else { seconds };
        }
    }
    assert_eq!(checked(&card.teaching, &lesson.teaching_totals().unwrap().time), taught);
    assert_eq!(checked(&card.lesson, &lesson.totals().unwrap().time), all);
}

#[test]
fn a_lesson_without_marks_has_one_unnamed_conversation() {
    for seed in 0..5 {
        let scene = Scene::new(40.0, seed).with_dialogue(&[1.0..9.2, 30.0..35.0], &[10.0..31.1]);
        let review = scene.review(&[]);
        assert_eq!(review.card, unmarked_card([40, 12, 20, 1, 7]));
        assert_unmarked_ending(&review, "  0:40        0:12          0:20    0:01    0:07");
    }
}

fn three_activities(seed: u64) -> (Scene, [Mark; 3]) {
    let scene = Scene::new(60.0, seed)
        .with_dialogue(&[1.0..5.2, 22.0..41.8, 51.0..53.0], &[6.0..17.9, 54.0..58.1]);
    let marks = [
        mark(0, "Weekend", Conversation),
        mark(20_000, "Listening", Break),
        mark(50_000, "Verbs", Questions),
    ];
    (scene, marks)
}

#[test]
fn each_activity_has_a_row_and_the_teaching_leaves_out_breaks() {
    let activities = [
        ("Weekend", Conversation, [20, 4, 12, 0, 4]),
        ("Listening", Break, [30, 20, 0, 0, 10]),
        ("Verbs", Questions, [10, 2, 4, 0, 4]),
    ];
    for seed in 0..5 {
        let (scene, marks) = three_activities(seed);
        let expected = card(&activities, [30, 6, 16, 0, 8], [60, 26, 16, 0, 18]);
        assert_eq!(scene.review(&marks).card, expected);
    }
}

#[test]
fn asking_for_the_card_after_every_push_changes_nothing() {
    let (scene, marks) = three_activities(0);
    let samples = scene.samples();
    let mut lesson = Lesson::new(8000, &Settings::with_defaults()).unwrap();
    for mark in &marks {
        lesson.mark(mark).unwrap();
    }

    let mut turns = Vec::new();
    for second in 0..60 {
        for (speaker, side) in [Tutor, Student].into_iter().zip(&samples) {
            turns.extend(lesson.push(speaker, &side[8000 * second..][..8000]).unwrap().turns);
            assert_true_card(&lesson);
        }
    }

    let (last, expected) = (lesson.finish().unwrap(), scene.review(&marks));
    assert_eq!([turns, last.turns].concat(), expected.turns);
    assert_eq!(last.totals, expected.totals);
    assert_eq!(lesson.activities().unwrap(), expected.activities);
    assert_eq!(lesson.card().unwrap(), expected.card);
}

#[test]
fn a_finished_activitys_row_can_move_by_a_second_on_a_later_card() {
    let lengths = |lesson: &Lesson| {
        let card = lesson.card().unwrap();
        (card.activities.iter().map(|row| row.time.length_s).collect(), card.lesson.length_s)
    };
    let mut lesson = Lesson::new(8000, &Settings::with_defaults()).unwrap();
    lesson.mark(&mark(1450, "", Drill)).unwrap();
    for speaker in [Tutor, Student] {
        lesson.push(speaker, &[0; 48_640]).unwrap();
    }
    assert_eq!(lesson.totals().unwrap().time.length_ms, 2800);
    assert_eq!(lengths(&lesson), (vec![2, 1], 3));

    lesson.finish().unwrap();
    assert_eq!(lengths(&lesson), (vec![1, 5], 6));
}

#[test]
fn a_lesson_may_last_over_an_hour() {
    let zeros = || io::repeat(0).take(2 * 8000 * 3725);
    let review = lesson_review::review(8000, zeros(), zeros()).unwrap();
    assert_eq!(review.card, unmarked_card([3725, 0, 0, 0, 3725]));
    assert_unmarked_ending(&review, " 62:05        0:00          0:00    0:00   62:05");
}

#[test]
fn an_hour_of_activities_that_each_round_to_nothing_still_adds_up() {
    let mut lesson = Lesson::new(8000, &Settings::with_defaults()).unwrap();
    for at in 0..180_000 {
        lesson.mark(&mark(20 * at + 7, "", [Drill, Break][at as usize % 2])).unwrap();
    }

    let samples = Scene::new(10.0, 0).with_dialogue(&[1.0..4.3], &[3.6..8.0]).samples();
    for _ in 0..360 {
        lesson.push(Tutor, &samples[0]).unwrap();
        lesson.push(Student, &samples[1]).unwrap();
    }

    lesson.finish().unwrap();
    assert_true_card(&lesson);
}
