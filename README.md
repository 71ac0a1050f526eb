# Lesson Talk Time Tracker

This library shows an online language tutor who did the talking in a lesson. A Rust program pushes it the samples from the tutor's microphone and the student's. It returns their speaking turns, with running totals of the time in which only the tutor spoke, only the student, both or neither. Background noise, typing and each person's echo in the other's microphone are left out.

- A **turn** is one person's go at speaking. It ends when they pause for too long, or the other person takes over.
- A **murmur** is a brief sound from the listener, such as "mm-hm". It counts as talk time, but never ends the speaker's turn.
- A **hesitation** is a noticeable pause inside a turn.
- A **reply** is a turn that follows the other person's, and its **delay** is the wait between them.
- An **interjection** is longer than a murmur, but the other person talks on to its end. It counts as a turn, and doesn't end theirs.

## Try it

Build the library, and run the small caller that comes with it:

```sh
stet build --lib rust talktime.stet -o dist/rust   # `stet release` in place of `build`, to ship
cargo run --manifest-path hosts/rust/Cargo.toml -- demo
```

The demo reviews a made-up lesson in which the tutor's voice leaks into the student's microphone:

```text
   1.00 s to    5.00 s  Tutor speaks
   6.20 s to   18.50 s  Student replies after 1.20 s, hesitates for 1.50 s, gets a murmur at 10.00 s
  19.00 s to   27.00 s  Tutor replies after 0.50 s, gets a murmur at 22.02 s
  28.00 s to   35.98 s  Student replies after 1.00 s
  35.60 s to   38.00 s  Tutor cuts in 0.38 s early

tutor only     13.24 s
student only   18.00 s
shared          1.16 s
silent          7.60 s
lesson         40.00 s

Tutor    turns: 3, hesitations: 0, murmurs: 1, mean delay: 0.25 s
Student  turns: 2, hesitations: 1, murmurs: 1, mean delay: 1.10 s
The student did 57% of the talking.

length  tutor only  student only  shared  silent
  0:40        0:13          0:18    0:01    0:08  Unnamed (conversation)
  0:40        0:13          0:18    0:01    0:08  Teaching
  0:40        0:13          0:18    0:01    0:08  Lesson
```

For your own audio, replace `demo` with `48000 tutor.pcm student.pcm`. The files are raw, mono, 16-bit and little-endian.

To review activities, add marks after either, in order. Each is `START_MS:KIND=NAME`, or `START_MS:KIND:LONGEST_PAUSE_MS=NAME`:

```sh
cargo run --manifest-path hosts/rust/Cargo.toml -- demo \
    "0:conversation:6000=Your weekend" 18750:break=Listening 27500:questions=Verbs
```

The review then ends with each activity's start, length and balance, the teaching balance, which leaves out breaks, and the card:

```text
   0.00 s  Your weekend (conversation), 18.75 s: The student did 71% of the talking.
  18.75 s  Listening (break), 8.75 s: The student did 4% of the talking.
  27.50 s  Verbs (questions), 12.50 s: The student did 76% of the talking.

Teaching, 31.25 s: The student did 73% of the talking.

length  tutor only  student only  shared  silent
  0:19        0:04          0:10    0:01    0:04  Your weekend (conversation)
  0:09        0:07          0:00    0:00    0:02  Listening (break)
  0:12        0:02          0:08    0:00    0:02  Verbs (questions)
  0:31        0:06          0:18    0:01    0:06  Teaching
  0:40        0:13          0:18    0:01    0:08  Lesson
```

## Use it

Add `stet_talktime = { path = "dist/rust" }` to your dependencies.

```rust
use stet_talktime::{Lesson, Settings, Speaker};

fn main() -> Result<(), Box<dyn std::error::Error>> {
    let mut lesson = Lesson::new(48_000, &Settings::with_defaults())?;
    let mut turns = Vec::new();

    // Push each side's samples as they arrive, in chunks of any size. Each call returns the turns
    // that it has found to be over, and the totals so far.
    turns.extend(lesson.push(Speaker::Tutor, &[0; 960])?.turns);
    turns.extend(lesson.push(Speaker::Student, &[0; 400])?.turns);
    turns.extend(lesson.push(Speaker::Student, &[0; 560])?.turns);

    let last = lesson.finish()?;
    turns.extend(last.turns);
    assert_eq!(last.totals.time.silent_ms, 20);
    Ok(())
}
```

- Both sides use one sample rate, from 8 to 384 kHz, and start at the same moment.
- For a mute or a gap that you know was silent, push zeros, and not comfort noise. Push a bad line's audio as it is.
- Results wait for the slower side. The time totals trail it by about 3.3 seconds, and turns by more. `shortfall` says who's behind.
- `finish` is refused while one side is short. Push the rest, or call `finish_at_shorter` to end the lesson where that side's audio does. A finished lesson refuses more audio, marks and finishes, but still gives its results.

| Setting | Default | Meaning |
|-|-|-|
| `longest_murmur_ms` | 700 | Speech this short can't take the turn, unless it's an answer in questions or a drill. It's a murmur if the other person carries on within the longest pause, and otherwise a reply. |
| `shortest_hesitation_ms` | 500 | A pause this long inside a turn is a hesitation. |
| `longest_pause_ms` | 3000 | A longer pause ends the turn. An activity may have its own. |

A gap of up to 240 ms is part of the speech around it, whatever the settings.

### Time and memory

An hour at 48 kHz takes about 5 seconds to process. While the sides keep in step, a lesson takes under 0.5 MB however long it is, and the whole small caller about 4 MB. Samples aren't stored, only a few seconds of their loudness, and each activity's mark and totals.

One side may run ahead without limit, and the loudness of its lead is kept until the other catches up. That takes about 4 KB for each second of lead, or 15 MB for an hour. These figures were measured by hand.

## Activities

A **mark** begins an activity, such as a drill or a break. Each activity is reviewed by its own rules, and has its own totals.

```rust
use stet_talktime::{ActivityKind, Lesson, Mark, Settings, Speaker};

fn main() -> Result<(), Box<dyn std::error::Error>> {
    let mut lesson = Lesson::new(8000, &Settings::with_defaults())?;
    let name = "Listening".to_string();
    lesson.mark(&Mark { start_ms: 250, name, kind: ActivityKind::Break, longest_pause_ms: None })?;
    lesson.push(Speaker::Tutor, &[0; 8000])?;
    lesson.push(Speaker::Student, &[0; 8000])?;
    lesson.finish()?;

    // The first is the unnamed conversation that every lesson begins with.
    let activities = lesson.activities()?;
    assert_eq!(activities[1].totals.time.length_ms, 750);
    assert_eq!(lesson.teaching_totals()?.time.length_ms, 250);
    Ok(())
}
```

| Kind | How it's reviewed |
|-|-|
| `Conversation` | As a lesson without marks is. |
| `Questions` | The student's brief sound is an **answer**, and takes the turn. If the tutor talks on at least to its end, it's still a murmur. |
| `Drill` | Both people's brief sounds can be answers in that way. |
| `Break` | As conversation, but a wait that takes in any of it is no hesitation or reply's delay, so the turn after that wait is no reply. The teaching totals leave it out, and the lesson's don't. |

- An activity includes its start, and lasts until the next. A mark with the same start as the latest replaces it, so one at 0 replaces the unnamed conversation.
- A mark may be ahead of the audio, or up to two seconds behind what has arrived from both sides. It's refused with `AlreadyFinished`, else `TooLate`, else `OutOfOrder` if it starts before the latest.
- A sound or a pause is judged by the activity in which it begins. A mark itself never ends a turn. Each turn's `activity` is the position in `activities` of the one that it began in.
- Time is divided at each mark. A turn, hesitation or murmur counts whole in the activity where it begins, once its turn has been returned, and a reply counts with its turn.
- `activities` and `teaching_totals` can be called at any time. An activity that the totals haven't reached has all zeros.

## The report card

The card gives the totals' times in whole seconds, for the tutor and the student to look at together.

```rust
use stet_talktime::{Lesson, Settings, Speaker};

fn main() -> Result<(), Box<dyn std::error::Error>> {
    let mut lesson = Lesson::new(8000, &Settings::with_defaults())?;
    lesson.push(Speaker::Tutor, &[0; 20_000])?;
    lesson.push(Speaker::Student, &[0; 20_000])?;
    lesson.finish()?;

    // That was 2.5 seconds, and a half goes up.
    let card = lesson.card()?;
    assert_eq!(card.activities[0].time.silent_s, 3);
    assert_eq!((card.teaching.length_s, card.lesson.length_s), (3, 3));
    Ok(())
}
```

- The card has a row for each activity, with its name and kind, one for the teaching and one for the lesson. Each gives `length_s`, `tutor_only_s`, `student_only_s`, `shared_s` and `silent_s`.
- `card` can be called at any time, and covers just what the totals do. It changes nothing.
- Each time is the nearest second, with a half going up, unless the card then wouldn't add up across and down. In the demo, activities of 18.75, 8.75 and 12.5 seconds have to make 40, so Verbs gets 0:12. NOTES.md says which times give way. Two equal times can therefore differ by a second on the card.
- Each card is rounded afresh, so a finished activity's row can move by a second on a later card.

## How it hears a voice

You only need this to follow the proofs and the limits below. The library measures the loudness of each **frame**, which is 20 ms of one side's audio, and takes it for a voice if it stands out from that side's noise and echo.

- A side's **room** is its steady background noise. Once that has been heard for three seconds, it's remembered through mutes. A **noise gate**, which sends zeros in place of all but speech, may keep it from ever being heard.
- **Fluent speech** rises and falls in syllables for three seconds without a pause. It's measured against the room that was heard before it, so it's heard even where sound rings on for up to a second.
- A **lull** is up to 200 ms in which the sound falls below its room's noise, as on a bad line. It counts as zeros, as does a **fade** of up to 100 ms on each side of zeros.
- A **click** is a sound of up to 50 ms, with at least 70 ms of bare room or zeros on each side. It's never talk. A sound of 100 ms or more isn't a click.
- An **echo** is the other side's voice or room, coming back later and quieter. It's discounted once it's known. A sound that begins only after the other's word has ended may be that word said back. So it only shows a new echo, or changes a known one, once three words in a row have come back at the same delay, within 40 ms.

## What's proved

The proofs cover calls that return. Indexes and arithmetic are checked at run time where they aren't proved.

### Time and calls

- Tutor-only, student-only, shared and silent time add up exactly to the reported length. After finishing, that's the length of the audio that both sides pushed, rounded down to a millisecond.
- No time total, turn, hesitation or murmur goes past the audio that has arrived from both sides, and the time totals are less than 3.3 seconds behind it. A push by the side that's level or ahead returns no turn and changes no total.
- Each speaker's totals are exactly those of the turns that have been returned. How soon a turn is returned isn't proved.
- `shortfall` is exact. Pushes, marks and finishes are refused just when this page says, and a refused call changes nothing.
- Each side keeps at most six seconds of loudness and three more for its room, with a second copy of each. Only the side that's ahead has more waiting, just its lead, and nothing waits after the finish. That no samples are stored is plain from the types, so no claim says so.

### Activities and the card

- The activities are just the accepted marks that weren't replaced, after or in place of the unnamed conversation. The card lists the same ones.
- At every moment, the lesson's totals are exactly the sum of its activities', and the teaching's are that of all but the breaks. Each activity's four kinds of time add up to the part of it that has been reached. Which activity gets each kind of time, turn, hesitation and murmur is only tested.
- Making a mark changes none of the lesson's totals, no returned turn, and nothing that decides whose voice is heard.
- Each turn names the activity that it began in, and no hesitation or reply's delay takes in any of a break. Later marks can't make that false.
- The card adds up across and down, and each of its times is less than a second from the exact one. If the nearest seconds add up, it has just those. Otherwise it's only tested which times give way, on up to three activities, and that the lesson's length never does.

### Turns

These hold of the utterances that were found. An utterance is speech with no gap longer than those between words, and finding where each begins and ends is only tested.

- A murmur never ends a turn. A speaker who carries on within the longest pause keeps their turn, unless the other person first began an answer or something longer than a murmur, which lasted at least to that turn's end.
- Until a speaker has paused for too long, the other's answer or longer speech gets a turn of its own.
- Whatever is listed as a murmur was the listener's, and was brief.
- By the finish, every utterance is in one of its speaker's turns or is a murmur. Each person's `speech_ms` and murmurs add up exactly to their time alone plus the shared time.

### Voices and echoes

These say whether a frame is taken for a voice, given how loud each frame is. Measuring that loudness, passing it and what's decided from one step to the next, and finding every lull and fade are only tested. NOTES.md defines fluent and uneven speech, a held level and a pause's level in numbers.

- Steady noise isn't a voice. A frame is never one if it's less than 10 dB above the quietest sound of some three seconds around it, even if a third of them are zeros, unless they're fluent speech.
- Three seconds without zeros show a room, unless they're fluent speech. It's never forgotten, unless some of them turn out to have been a lull. From then on, a side that only ever sends zeros, and noise that varies by less than 6 dB, has no voice.
- Fluent speech never shows a room or makes one louder, and over a remembered room it never raises what a voice is measured against above that room. That speech in a ringing room or behind a gate counts as fluent is only tested, as is hearing the words after it.
- A frame of at least -60 dBFS is a voice if it's between two sounds that are 10 dB quieter and at most three seconds apart, and none of the three could be a lull. There are two exceptions. It may be taken for an echo if the other side was louder between 1.5 seconds before and 40 ms after, or for a click if it's one of at most four frames between quiet or what may be an echo. So hearing a quieter person's quick reply or overlapping speech is only tested, as are telling clicks from syllables and the rule that clicks are never talk.
- Only a dip of at most eleven frames, as many as 200 ms can touch, is taken for a lull or a fade. It has to be below the remembered room, or over 3 dB below a held level. The gaps of uneven speech aren't lulls if they go no lower than the remembered room or that side's last pause, and any louder level that it holds is at least 6 dB above that pause. Telling other gaps from lulls is only tested.
- While an echo is known, a frame is never a voice if it's quieter than the other side's sound one delay earlier, and less than 6 dB above the echo expected of that. For a sound of theirs that's audible for at most four frames, this is only tested.
- An echo is only learned or changed if something was audible at its delay while the other side was still making sounds up to 240 ms apart, or three words in a row came back at that delay. One audible frame is enough for the first, and finding words and their copies isn't proved, so it's only tested that one word said back shows no echo. It's also only tested that a real echo is recognized, how loud it's taken to be, when it's forgotten, and that an answer is told from an echo that runs into it.

## What's only tested

**The tests use synthetic voices, and no recordings of people,** so try the library on real lessons before relying on its thresholds.

Besides the jobs named above, these are only tested:

- Where a turn begins, its hesitations and reply delay, and how much talk is shared aren't proved. Turns and each activity's totals are compared with slow models, on random lessons.
- Random lessons with echoes and mutes test that chunk sizes and the timing of marks make no difference. Chunk sizes are tested with lulls too.
- Random drills, typing and syllables test that answers and fluent speech are heard, that a late echo is known by the fourth word, and that clicks change nobody's talk.
- Other tests cover a room that changes or is heard in pieces, noise in a lesson of under three seconds, an echo's ringing, and what the small caller prints.

## Limits

The library goes by loudness alone, which causes most of these. The groups, and the limits in each, begin with those that we think a real lesson is likeliest to meet.

### Turns aren't what you'd expect

- In questions and drills, an answer can't be told from an "mm-hm" or a cough. Those take the turn too, unless they're talked over.
- A halting student who says one brief word at a time gets murmurs and no turn if the tutor keeps murmuring too, though their talk time is right.
- A turn that's over isn't returned while the other side's sound goes on with no gap of over 240 ms, as a played recording's may. The final review isn't affected.

### Noise counts as talk

- A cough, music or a third person counts as speech, though a steady tone counts as noise. A drone that throbs by 10 dB counts as speech now and then, as do the pops of dropouts under 20 ms on a microphone with a large constant offset.
- A keystroke within 70 ms of other sound isn't a click, and may count as part of that sound. So typing while speaking can add about a tenth of a second to each end of a word.
- A keystroke that stays loud for over 60 ms counts as speech, and so does its ringing echo until that's known.
- A fan that starts during speech counts with it until the first pause of half a second. If it throbs by 6 dB or more, it counts until nobody on that side has spoken for three seconds.
- A dip of over 200 ms is a quieter room and not a lull. So the noise between two of them, or between one and a mute, counts as speech if it lasts under three seconds. A fade of over 100 ms may do the same, and now and then so may a lull in noise that wavers by 6 dB or more.
- Where a room hasn't been heard yet, or got louder while muted, its noise between zeros counts as speech unless it fills two seconds of some three. That ends once the new room has been heard for three seconds in all. The same rule applies for three seconds after a remembered room was briefly quieter.
- A room that hasn't been heard yet has to be steady for about half a second in three before its lulls are recognized. Its noise may count as speech for longer if it only comes in pieces of under 200 ms, as between keystrokes, or under 300 ms while someone is speaking or if it's louder than -34 dBFS. So may a new fan's, until nobody has spoken for three seconds, and for good if it's over 18 dB louder than the old room and its lulls fall to just that room's level.

### An echo counts as talk

- An echo that begins while its source is speaking takes about a sentence to recognize. Until then a lone word's echo may count as speech, or a few seconds of it if the listener talks over that sentence. So may up to two seconds of it when its delay or loudness changes in mid-sentence. Behind a noise gate that only passes its peaks, it may never be recognized.
- Slow, short words alone may never show such an echo, or a change in a known one, so every one of them may count for the listener until there's a sentence.
- With a loudspeaker on both sides, a voice that comes back to its own microphone can be counted twice, until the other person has spoken.
- One word said back can't be told from its echo. So the late echo of three lone words may count as speech, and more if they're distorted or talked over.
- Only one echo is followed on each side. A second at another delay, a room that rings for over 0.6 seconds, and the echo of sound that was pushed as zeros can each add murmurs or brief turns.
- Typing on top of a new echo can delay recognizing it, and prevent that for lone words if it's about as loud.
- An echo has to be about 4 dB quieter than its source, and at most a second late. One that's as loud as its source or later than that counts as speech, with no warning. So does one that's 40 ms early, as it may be if the two sides don't start together.
- A leak that's louder than its source, and at most 20 ms late, gives all of the speaker's talk to the listener.

### Speech is taken for an echo

- A known echo is discounted even while someone talks through it. So speech that's hardly louder than the echo that it overlaps is missed, and that includes the echo that's expected of the other's room. A student who repeats along with the tutor, more quietly and in the same rhythm, is taken for an echo.
- A student who keeps exact time for three words may be taken for an echo, even with other words of the same rise and fall. That easily happens if their waits differ by only 0.1 or 0.2 seconds. Their quick answers may then be missed, in whole or in part, until one comes much earlier or later, or the tutor says a sentence.
- A word lasts as long as its speaker's own room rings, so where that's half a second, a quick answer may begin during it and be taken for an echo.
- Behind a noise gate, murmurs during the other's long speech can now and then be taken for an echo, and lost for minutes.
- Once a room has been heard, even in the gaps of speech, zeros don't show that an echo has stopped. So if that side puts on headphones and only sends audio while they speak, speech that's hardly louder than their old echo may be missed.

### Speech is taken for noise

- A sound of 50 to 100 ms is taken for a click if its loud part is over within 60 ms. So a very short syllable with a gap on each side can be missed, as can a soft one that a noise gate cuts down to that.
- Until a room has been heard, as behind a noise gate, fluent speech may lose a quarter or more if the room rings for 0.6 seconds or longer. A room that has only been in the gaps of speech hasn't been heard, though its noise is usually recognized where it lasts for 200 ms.
- Ringing speech can't always be told from a new fan. A sound is noise if it varies by less than 10 dB for three seconds, apart from lulls, or rests near its quietest for half a second. Three even seconds with brief dips are a fan with lulls, so very even speech in a room that rings can now and then lose a few seconds, and behind a noise gate be remembered as the room.
- If a fan stops in the middle of soft speech, that speech may be missed until its first pause of over 200 ms. So may soft speech from the very moment of an unmute, if the fan stopped during the mute.
- Until a room has been heard in a pause, speech below -34 dBFS can be taken for a room with lulls, and missed until its next pause. That happens if its syllables are flat and equally loud, or it holds a flat sound for about a second.

### The small caller stops

- It hangs on two named pipes that one program fills in step.
- It panics on a file name that isn't UTF-8.

## Layout

- `talktime.stet` has the calls, and NOTES.md has the finer rules.
- `audio/` decides whose voice is in each frame. `audio/levels.stet` gives the order to read it in.
- `conversation/` makes turns, totals and the card of that.
- The `_rules.stet` files define the terms that the claims use, the `_proofs.stet` files have lemmas, and `proofs/` has saved proofs.
- `hosts/rust/` is the small caller. Its tests build their lessons with `tests/scene/`.

`stet prove` checks the claims, and `stet test --scripts` runs the Stet tests and the Rust ones, including this page's examples.
