//! Lessons of synthetic speech whose activities are marked.

mod scene;

use lesson_review::Review;
use scene::expect::{assert_near, assert_turns, reply, unprompted, TOLERANCE_S};
use scene::{mark, Scene};
use stet_talktime::ActivityKind::{Break, Conversation, Drill, Questions};
use stet_talktime::Speaker::{Student, Tutor};
use stet_talktime::{stet, Lesson, Mark, Refusal, Settings, Totals};

/// Returns the tolerance for a time that depends on this many stretches of speech.
fn stretches(count: u32) -> f64 {
    TOLERANCE_S * f64::from(count)
}

fn lengths(review: &Review) -> Vec<i64> {
    review.activities.iter().map(|activity| activity.totals.time.length_ms).collect()
}

#[test]
fn twenty_one_word_answers_are_twenty_replies() {
    let starts = (0..20).map(|at| 1.0 + 4.2 * at as f64);
    let (asked, answered): (Vec<_>, Vec<_>) =
        starts.map(|s| (s..s + 2.0, s + 3.0..s + 3.6)).unzip();
    let mut script = Vec::new();
    for (at, (question, answer)) in asked.iter().cloned().zip(&answered).enumerate() {
        script.push(if at == 0 {
            unprompted(Tutor, question)
        } else {
            reply(Tutor, question, 0.6)
        });
        script.push(reply(Student, answer.clone(), 1.0));
    }

    for seed in 0..5 {
        let scene = Scene::new(90.0, seed).with_dialogue(&asked, &answered);
        let marked = scene.review(&[mark(0, "Verbs", Questions)]);
        assert_turns(&marked, &script, stretches(1), stretches(2));
        assert_eq!(lengths(&marked), [90_000]);
        let Totals { tutor, student, .. } = &marked.activities[0].totals;
        assert_eq!((student.turns, student.replies, tutor.turns, tutor.replies), (20, 20, 20, 19));

        let Totals { tutor, student, .. } = scene.review(&[]).totals;
        assert_eq!(
            (student.turns, student.murmurs, tutor.turns, tutor.hesitations),
            (1, 19, 1, 19)
        );
    }
}

fn quick_exchange(seed: u64) -> Scene {
    let tutor = [1.0..4.0, 5.8..6.2, 7.3..7.7, 9.5..12.0];
    Scene::new(14.0, seed).with_dialogue(&tutor, &[2.0..2.4, 5.0..5.5, 6.5..7.0, 8.0..8.5])
}

#[test]
fn in_questions_the_tutors_brief_sounds_are_still_murmurs() {
    for seed in 0..5 {
        let script = [
            unprompted(Tutor, 1.0..4.0).with_murmurs(&[2.0..2.4]),
            reply(Student, 5.0..8.5, 1.0)
                .with_hesitations(&[5.5..6.5, 7.0..8.0])
                .with_murmurs(&[5.8..6.2, 7.3..7.7]),
            reply(Tutor, 9.5..12.0, 1.0),
        ];
        assert_turns(
            &quick_exchange(seed).review_as(Questions),
            &script,
            stretches(1),
            stretches(2),
        );
    }
}

#[test]
fn in_a_drill_single_words_go_by_turns() {
    for seed in 0..5 {
        let script = [
            unprompted(Tutor, 1.0..4.0).with_murmurs(&[2.0..2.4]),
            reply(Student, 5.0..5.5, 1.0),
            reply(Tutor, 5.8..6.2, 0.3),
            reply(Student, 6.5..7.0, 0.3),
            reply(Tutor, 7.3..7.7, 0.3),
            reply(Student, 8.0..8.5, 0.3),
            reply(Tutor, 9.5..12.0, 1.0),
        ];
        assert_turns(&quick_exchange(seed).review_as(Drill), &script, stretches(1), stretches(2));
    }
}

#[test]
fn a_story_allows_longer_pauses_even_into_the_next_activity() {
    let story = Mark { longest_pause_ms: Some(6000), ..mark(0, "Story", Conversation) };
    for seed in 0..5 {
        let scene = Scene::new(30.0, seed)
            .with_dialogue(&[1.0..3.0], &[3.5..6.0, 9.5..16.0, 20.0..22.0, 26.0..28.0]);
        let review = scene.review(&[story.clone(), mark(17_000, "Chat", Conversation)]);
        let script = [
            unprompted(Tutor, 1.0..3.0),
            reply(Student, 3.5..22.0, 0.5).with_hesitations(&[6.0..9.5, 16.0..20.0]),
            unprompted(Student, 26.0..28.0).in_activity(1),
        ];
        assert_turns(&review, &script, stretches(1), stretches(2));

        let [story, chat] = [0, 1].map(|at| &review.activities[at].totals);
        assert_eq!(lengths(&review), [17_000, 13_000]);
        assert_near(story.time.student_only_ms, 9.0, stretches(2));
        assert_near(story.student.hesitation_ms, 7.5, stretches(3));
        assert_near(chat.time.student_only_ms, 4.0, stretches(2));
        assert_eq!(
            (story.student.hesitations, chat.student.hesitations, chat.student.turns),
            (2, 0, 1)
        );
    }
}

#[test]
fn a_recording_in_a_break_is_left_out_of_the_teaching() {
    for seed in 0..5 {
        let tutor = [1.0..5.0, 15.0..24.0, 25.0..35.0, 47.0..50.0];
        let scene = Scene::new(60.0, seed).with_dialogue(&tutor, &[6.0..9.0, 42.0..46.0]);
        let marks = [mark(10_000, "Listening", Break), mark(40_000, "Chat", Conversation)];
        let review = scene.review(&marks);
        let script = [
            unprompted(Tutor, 1.0..5.0),
            reply(Student, 6.0..9.0, 1.0),
            unprompted(Tutor, 15.0..35.0).in_activity(1),
            unprompted(Student, 42.0..46.0).in_activity(2),
            reply(Tutor, 47.0..50.0, 1.0).in_activity(2),
        ];
        assert_turns(&review, &script, stretches(1), stretches(2));
        assert_eq!(lengths(&review), [10_000, 30_000, 20_000]);

        let Totals { time, tutor, student } = &review.teaching;
        assert_eq!((time.length_ms, review.totals.time.length_ms), (30_000, 60_000));
        assert_near(time.tutor_only_ms, 7.0, stretches(2));
        assert_near(time.student_only_ms, 7.0, stretches(2));
        assert_near(time.silent_ms, 16.0, stretches(4));
        assert_near(review.totals.time.tutor_only_ms, 26.0, stretches(4));
        for person in [tutor, student] {
            assert_eq!((person.turns, person.replies), (2, 1));
            assert_near(person.reply_delay_ms, 1.0, stretches(2));
        }
    }
}

fn marked_in_mid_speech(seed: u64) -> (Scene, [Mark; 3]) {
    let scene = Scene::new(14.0, seed)
        .with_dialogue(&[1.0..6.0, 7.5..9.0, 11.0..13.0], &[6.5..7.0, 9.5..10.0]);
    (scene, [mark(2013, "", Conversation), mark(4500, "", Conversation), mark(6700, "", Questions)])
}

#[test]
fn marks_divide_the_time_and_not_the_turns() {
    for seed in 0..5 {
        let (scene, marks) = marked_in_mid_speech(seed);
        let review = scene.review(&marks);
        let script = [
            unprompted(Tutor, 1.0..9.0).with_hesitations(&[6.0..7.5]).with_murmurs(&[6.5..7.0]),
            reply(Student, 9.5..10.0, 0.5).in_activity(3),
            reply(Tutor, 11.0..13.0, 1.0).in_activity(3),
        ];
        assert_turns(&review, &script, stretches(1), stretches(2));

        let [second, third, fourth] = [1, 2, 3].map(|at| &review.activities[at].totals);
        assert_eq!((second.time.length_ms, second.time.tutor_only_ms), (2487, 2487));
        assert_eq!((second.tutor.turns, second.student.turns), (0, 0));
        assert_eq!((third.tutor.hesitations, third.student.murmurs), (1, 1));
        assert_near(third.time.student_only_ms, 0.2, stretches(1));
        assert_near(fourth.time.student_only_ms, 0.8, stretches(2));
    }
}

#[test]
fn a_refused_mark_says_why() {
    let refusal = |result| match result {
        Err(stet::Error::Failed(refusal)) => refusal,
        other => panic!("{other:?}"),
    };
    let [tutor, student] = Scene::new(20.0, 0).with_dialogue(&[], &[]).samples();
    let mut lesson = Lesson::new(8000, &Settings::with_defaults()).unwrap();
    lesson.push(Tutor, &tutor).unwrap();
    lesson.push(Student, &student[..80_000]).unwrap();

    assert_eq!(refusal(lesson.mark(&mark(7999, "", Drill))), Refusal::TooLate);
    for accepted in [mark(8000, "A", Drill), mark(8000, "B", Break), mark(100_000, "C", Drill)] {
        lesson.mark(&accepted).unwrap();
    }
    assert_eq!(refusal(lesson.mark(&mark(50_000, "", Drill))), Refusal::OutOfOrder);
    assert_eq!(refusal(lesson.mark(&mark(7000, "", Drill))), Refusal::TooLate);
    lesson.finish_at_shorter().unwrap();
    assert_eq!(refusal(lesson.mark(&mark(200_000, "", Drill))), Refusal::AlreadyFinished);

    let activities = lesson.activities().unwrap();
    let outline = activities.iter().map(|each| (&each.name[..], each.totals.time.length_ms));
    assert_eq!(outline.collect::<Vec<_>>(), [("", 8000), ("B", 2000), ("C", 0)]);
    assert_eq!(lesson.teaching_totals().unwrap().time.length_ms, 8000);
}

/// Every number in the totals.
fn figures(Totals { time, tutor, student }: &Totals) -> Vec<i64> {
    let mut all = vec![
        time.length_ms,
        time.tutor_only_ms,
        time.student_only_ms,
        time.shared_ms,
        time.silent_ms,
    ];
    for own in [tutor, student] {
        all.extend(
            [own.turns, own.hesitations, own.murmurs, own.replies].map(|count| count as i64),
        );
        all.extend([own.hesitation_ms, own.murmur_ms, own.reply_delay_ms]);
    }
    all
}

fn assert_adds_up(lesson: &Lesson) {
    let parts: Vec<_> =
        lesson.activities().unwrap().iter().map(|each| figures(&each.totals)).collect();
    for (at, figure) in figures(&lesson.totals().unwrap()).into_iter().enumerate() {
        assert_eq!(parts.iter().map(|part| part[at]).sum::<i64>(), figure);
    }
}

#[test]
fn marks_at_the_last_moment_give_the_same_review() {
    let (scene, marks) = marked_in_mid_speech(0);
    let samples = scene.samples();
    let mut lesson = Lesson::new(8000, &Settings::with_defaults()).unwrap();
    let mut turns = Vec::new();
    for ms in 1..=14_000 {
        for (speaker, side) in [Tutor, Student].into_iter().zip(&samples) {
            turns.extend(lesson.push(speaker, &side[8 * ms - 8..8 * ms]).unwrap().turns);
            assert_adds_up(&lesson);
        }
        for mark in marks.iter().filter(|mark| mark.start_ms + 2000 == ms as i64) {
            lesson.mark(mark).unwrap();
            assert_adds_up(&lesson);
        }
    }

    let last = lesson.finish().unwrap();
    assert_adds_up(&lesson);
    let expected = scene.review(&marks);
    assert_eq!([turns, last.turns].concat(), expected.turns);
    assert_eq!(last.totals, expected.totals);
    assert_eq!(lesson.activities().unwrap(), expected.activities);
    assert_eq!(lesson.teaching_totals().unwrap(), expected.teaching);
}

#[test]
fn an_hour_with_a_mark_in_every_frame() {
    let mut lesson = Lesson::new(8000, &Settings::with_defaults()).unwrap();
    for at in 0..180_000 {
        lesson.mark(&mark(20 * at + 7, "", [Drill, Break][at as usize % 2])).unwrap();
    }

    let samples = Scene::new(10.0, 0).with_dialogue(&[1.0..4.0], &[5.0..8.0]).samples();
    for at in (0..3600 * 8000).step_by(160) {
        for (speaker, side) in [Tutor, Student].into_iter().zip(&samples) {
            lesson.push(speaker, &side[at % 80_000..][..160]).unwrap();
        }
    }

    assert_eq!(lesson.finish().unwrap().totals.student.turns, 360);
    assert_eq!(lesson.teaching_totals().unwrap().time.length_ms, 1_800_007);
    assert_adds_up(&lesson);
}
