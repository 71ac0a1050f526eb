# Lesson Talk Time Tracker

A library for Rust programs that turns a tutor's and a student's microphone samples into speaking turns, with hesitations, reply delays and running totals. It follows each side's background noise, discounts echoes of the other side, and tells a real reply from an "mm-hm". If the lesson's activities are marked, it reviews each by its own rules. It also gives a report card in whole seconds.

## Try it

```sh
stet build --lib rust talktime.stet -o dist/rust   # `stet release` in place of `build`, to ship
cargo run --manifest-path hosts/rust/Cargo.toml -- demo
```

The demo reviews a made-up lesson in which the tutor's voice leaks into the student's microphone:

```text
   1.00 s to    5.00 s  Tutor speaks
   6.20 s to   18.50 s  Student replies after 1.20 s, hesitates for 1.50 s, gets a murmur at 10.00 s
  19.00 s to   27.00 s  Tutor replies after 0.50 s, gets a murmur at 22.02 s
  28.00 s to   35.98 s  Student replies after 1.00 s
  35.60 s to   38.00 s  Tutor cuts in 0.38 s early

tutor only     13.24 s
student only   18.00 s
shared          1.16 s
silent          7.60 s
lesson         40.00 s

Tutor    turns: 3, hesitations: 0, murmurs: 1, mean delay: 0.25 s
Student  turns: 2, hesitations: 1, murmurs: 1, mean delay: 1.10 s
The student did 57% of the talking.

length  tutor only  student only  shared  silent
  0:40        0:13          0:18    0:01    0:08  Unnamed (conversation)
  0:40        0:13          0:18    0:01    0:08  Teaching
  0:40        0:13          0:18    0:01    0:08  Lesson
```

For your own audio, replace `demo` with `48000 tutor.pcm student.pcm`. The files are raw, mono, 16-bit and little-endian.

To review activities, add marks after either, in order. Each is `START_MS:KIND=NAME`, or `START_MS:KIND:LONGEST_PAUSE_MS=NAME`:

```sh
cargo run --manifest-path hosts/rust/Cargo.toml -- demo \
    "0:conversation:6000=Your weekend" 18750:break=Listening 27500:questions=Verbs
```

The review then ends with each activity's start, length and balance, the teaching balance, which leaves out breaks, and the card:

```text
   0.00 s  Your weekend (conversation), 18.75 s: The student did 71% of the talking.
  18.75 s  Listening (break), 8.75 s: The student did 4% of the talking.
  27.50 s  Verbs (questions), 12.50 s: The student did 76% of the talking.

Teaching, 31.25 s: The student did 73% of the talking.

length  tutor only  student only  shared  silent
  0:19        0:04          0:10    0:01    0:04  Your weekend (conversation)
  0:09        0:07          0:00    0:00    0:02  Listening (break)
  0:12        0:02          0:08    0:00    0:02  Verbs (questions)
  0:31        0:06          0:18    0:01    0:06  Teaching
  0:40        0:13          0:18    0:01    0:08  Lesson
```

## Use it

Add `stet_talktime = { path = "dist/rust" }` to your dependencies.

```rust
use stet_talktime::{Lesson, Settings, Speaker};

fn main() -> Result<(), Box<dyn std::error::Error>> {
    let mut lesson = Lesson::new(48_000, &Settings::with_defaults())?;
    let mut turns = Vec::new();

    // Push each side's samples as they arrive, in chunks of any size. Each call returns the turns
    // that it has found to be over, and the totals so far.
    turns.extend(lesson.push(Speaker::Tutor, &[0; 960])?.turns);
    turns.extend(lesson.push(Speaker::Student, &[0; 400])?.turns);
    turns.extend(lesson.push(Speaker::Student, &[0; 560])?.turns);

    let last = lesson.finish()?;
    turns.extend(last.turns);
    assert_eq!(last.totals.time.silent_ms, 20);
    Ok(())
}
```

- Both sides use one sample rate, from 8 to 384 kHz, and start at the same moment. For a mute or a gap that you know was silent, push zeros, and not comfort noise. A room that has been heard for three seconds is remembered through them, so its noise isn't speech when it comes back, even if the sender fades out and in around them.
- Push a bad line's audio as it is. A lull, in which the sound falls below its room's noise for up to 200 ms, counts as zeros, as does a fade of up to 100 ms beside zeros.
- A click is a sound of up to 50 ms, with at least 70 ms of bare room or zeros on each side. It's never talk, a murmur or a turn, and has no part in recognizing an echo. A sound of 100 ms or more isn't a click.
- Fluent speech is measured against the room that was heard before it, so it's heard in a room that rings for up to a second. It's never remembered as a room, even behind a noise gate.
- A known echo is discounted, whether it's of the other person's voice or of their room's noise.
- A sound that begins only after the other person's word has ended is its speaker's own, unless an echo that's already known accounts for it. Such sounds show a new echo, or change a known one, only once three words in a row have come back at the same delay, within 40 ms. That goes for both people, in every activity.
- Results wait for the slower side. The time totals trail it by about 3.3 seconds, and turns by more. `shortfall` says who's behind.
- `finish` is refused while one side is short. Push the rest, or call `finish_at_shorter` to end the lesson where that side's audio does.

| Setting | Default | Meaning |
|-|-|-|
| `longest_murmur_ms` | 700 | Speech this short can't take the turn, unless it's an answer in questions or a drill. It's a murmur if the other person carries on, and otherwise a reply. |
| `shortest_hesitation_ms` | 500 | A pause this long inside a turn is a hesitation. |
| `longest_pause_ms` | 3000 | A longer pause ends the turn. An activity may have its own. |

A gap of up to 240 ms is never a pause, whatever the settings.

Samples aren't stored. Each 20 ms becomes five loudness numbers, for the whole and its quarters, and the last six seconds of those are kept, along with three seconds' worth from before a mute, and any that are waiting for the other side. Each activity's mark and totals are kept too. An hour at 48 kHz takes about 5 seconds to process, in about 3 MB.

## Activities

```rust
use stet_talktime::{ActivityKind, Lesson, Mark, Settings, Speaker};

fn main() -> Result<(), Box<dyn std::error::Error>> {
    let mut lesson = Lesson::new(8000, &Settings::with_defaults())?;
    let name = "Listening".to_string();
    lesson.mark(&Mark { start_ms: 250, name, kind: ActivityKind::Break, longest_pause_ms: None })?;
    lesson.push(Speaker::Tutor, &[0; 8000])?;
    lesson.push(Speaker::Student, &[0; 8000])?;
    lesson.finish()?;

    // The first is the unnamed conversation that every lesson begins with.
    let activities = lesson.activities()?;
    assert_eq!(activities[1].totals.time.length_ms, 750);
    assert_eq!(lesson.teaching_totals()?.time.length_ms, 250);
    Ok(())
}
```

| Kind | How it's reviewed |
|-|-|
| `Conversation` | As a lesson without marks is. |
| `Questions` | The student's brief sound is an answer, and takes the turn. If the tutor talks on at least to its end, it's still a murmur. |
| `Drill` | Both people's brief sounds can be answers in that way. |
| `Break` | As conversation, but a wait that takes in any of it is no hesitation or reply's delay, so the turn after that wait is no reply. The teaching totals leave it out, and the lesson's don't. |

- An activity includes its start, and lasts until the next. A mark with the same start as the latest replaces it, so one at 0 replaces the unnamed conversation.
- A mark may be ahead of the audio, or up to two seconds behind what has arrived from both sides. It's refused with `AlreadyFinished`, else `TooLate`, else `OutOfOrder` if it starts before the latest.
- A sound or a pause is judged by the activity in which it begins. A mark itself never ends a turn. Each turn's `activity` is the position in `activities` of the one that it began in.
- Time is divided at each mark. A turn, hesitation or murmur counts whole in the activity where it begins, once its turn has been returned, and a reply counts with its turn.
- `activities` and `teaching_totals` can be called at any time. An activity that the totals haven't reached has all zeros.

## The report card

```rust
use stet_talktime::{Lesson, Settings, Speaker};

fn main() -> Result<(), Box<dyn std::error::Error>> {
    let mut lesson = Lesson::new(8000, &Settings::with_defaults())?;
    lesson.push(Speaker::Tutor, &[0; 20_000])?;
    lesson.push(Speaker::Student, &[0; 20_000])?;
    lesson.finish()?;

    // That was 2.5 seconds, and a half goes up.
    let card = lesson.card()?;
    assert_eq!(card.activities[0].time.silent_s, 3);
    assert_eq!((card.teaching.length_s, card.lesson.length_s), (3, 3));
    Ok(())
}
```

- The card has a row for each activity, with its name and kind, one for the teaching and one for the lesson. Each gives `length_s`, `tutor_only_s`, `student_only_s`, `shared_s` and `silent_s`.
- `card` can be called at any time, and covers just what the totals do. It changes nothing.
- The card adds up across and down, as the totals do, and each time is less than a second from the exact one.
- Each time is the nearest second, with a half going up, unless the card then wouldn't add up. Above, activities of 18.75, 8.75 and 12.5 seconds have to make 40, so Verbs gets 0:12. NOTES.md says which times give way. Two equal times can therefore differ by a second on the card.
- Each card is rounded afresh, so a finished activity's row can move by a second on a later card.

## What's proved

The proofs cover calls that return. Indexes and arithmetic are checked at run time where they aren't proved.

**Time and calls**

- Tutor-only, student-only, shared and silent time add up exactly to the length that's reported. After finishing, that's the length of the audio that both sides pushed, rounded down to a millisecond.
- The time totals never go past the audio that has arrived from both sides, and are less than 3.3 seconds behind it. No turn, hesitation or murmur goes past it either. A push by the side that's level or ahead returns no turn and changes no total.
- Each speaker's totals are exactly those of the turns that have been returned. How soon a turn is returned isn't proved, so until the finish these can be much further behind than the time totals.
- `shortfall` says which side is behind, and by exactly how many samples. `finish` is refused exactly when a side is short or the lesson has already finished, and says which. After either kind of finish, further pushes and finishes are refused. A refused call changes nothing.

**Activities**

- At every moment, each of the lesson's totals is exactly the sum of its activities'. Each activity's four kinds of time add up to its length, which is exactly the part of it that the lesson's totals have reached. The teaching totals are exactly the sum of all but the breaks'. Which activity gets each kind of time, turn, hesitation and murmur is only tested.
- A mark is refused exactly when the lesson has finished, it's too late or it's out of order, and says the first of those that applies. The activities are just the accepted marks that weren't replaced, after or in place of the unnamed conversation.
- A mark is only accepted before anything from its start on has been reviewed. Making it changes none of the lesson's totals, no returned turn, and nothing that decides whose voice is heard.
- Each turn names the activity that it began in, and no hesitation or reply's delay takes in any of a break. Later marks can't make that false.

**The card**

- At every moment, it lists just the lesson's activities, in order, with their names and kinds. Each of its times is less than a second from the exact one in the totals.
- Each row's four kinds of time add up exactly to its length. The lesson's row is exactly the sum of the activities', and the teaching's is that of all but the breaks.
- If the nearest seconds add up in all those ways, the card has just those, with a half going up. Otherwise some times go to the second on their other side. It's only tested which do, on up to three activities, and that the lesson's length never does.
- That `card` can't be refused or change the lesson is plain from its type, so no claim says so.

**Turns.** These hold of the utterances that were found. An utterance is speech with no gap longer than those between words, and finding where each begins and ends is only tested. An answer is a brief sound that outlasts the other's speech, and is either person's in a drill or the student's in questions. The longest pause is that of the activity in which the pause begins.

- A murmur never ends a turn, in any activity. A speaker who carries on within the longest pause still has the same turn, unless the other person first began an answer or something longer than a murmur, and it lasted at least to that turn's end. Later audio can't make that false of a turn that was already returned.
- Until a speaker has paused for too long, the other's answer or longer speech gets a turn of its own. Other brief words needn't: in conversation, a reply made only of those is listed as murmurs if the asker keeps murmuring too.
- Whatever is listed as a murmur was the listener's, and was brief.
- By the finish, every utterance is inside one of its speaker's turns or is listed as a murmur. Each person's `speech_ms` and murmurs add up exactly to their time alone plus the shared time, which is the length of their utterances.

**Voices.** These are about whether a frame, which is 20 ms of one side's audio, is taken for a voice, given how loud each frame is. Measuring that loudness is only tested, as is passing each side's loudness, room and decisions from one step to the next. So is finding every lull and fade. Those that were found count as zeros here. Three seconds are fluent speech if they range over 10 dB, swell and fall like a syllable, and never pause near their quietest. NOTES.md has the numbers.

- Steady noise isn't a voice. A frame is never one if it's less than 10 dB above the quietest sound of some three seconds around it, even if a third of them are zeros, unless they're fluent speech. That also holds with the lulls left as they were.
- A room has been heard after three seconds without zeros that aren't fluent speech, and is never forgotten, unless some of those seconds turn out to have been a lull.
- Fluent speech never makes the remembered room louder, or shows one where none was heard. Over a room that has been heard, it never raises the level that a voice is measured against above that room's. That speech in a ringing room or behind a gate is fluent in this sense is only tested, as is hearing the words after it.
- Zeros don't make a remembered room's noise a voice, wherever they fall. A frame is never one if it's less than 10 dB above the quietest sound within three seconds of it, provided that the remembered room stays at that level or less than 6 dB above it. So a side that only ever sends zeros, and noise that varies by less than 6 dB, has no voice once its room has been heard.
- A sound that stands out is heard, unless it's very brief or the other side was just louder. A frame of at least -60 dBFS is always a voice if it's between two moments of sound that are 10 dB quieter and at most three seconds apart, and none of the three could be a lull. But if the other side was louder between 1.5 seconds before and 40 ms after, it may be taken for an echo. So hearing a quieter person's quick reply, or their speech over the other's voice or loud room, is only tested. And a sound of at most four frames, between quiet or what may be an echo, may be taken for a click. Telling clicks from syllables as brief as that is only tested, and so is the rule that clicks are never talk.
- Only a brief dip below a room's noise is taken for a lull or a fade. It has to be below the remembered room, or over 3 dB below a level that was steady for at least 300 ms of some three seconds around it. And in those seconds the sound never stays that low for over eleven frames, which is as many as 200 ms can touch.
- Gaps in uneven speech aren't lulls if they only come down to the known room, which is the level that the side last held in a pause. Three seconds count as such speech if they never go over 3 dB below that room, and any louder level that they hold is at least 6 dB above it. The sound also has to rise over 4 dB above the held level, or fall right to the room from over 18 dB above. Telling other gaps from lulls, such as those that go below the remembered room, is only tested.

**Echoes.** These are about frames too, and rely on the same tested steps.

- While an echo is known, a frame is never a voice if it's quieter than the other side's sound one delay earlier, and less than 6 dB above the echo expected of that. That covers their room's noise as well as their voice. For a sound of theirs that's audible for at most four frames, it's only tested.
- An echo is only ever learned or changed in two ways. Either something was audible at its delay while the other side was still making sound, or three separate words in a row have finished coming back at that delay, within 40 ms of each other.
- So only part of the rule for late sounds, under "Use it", is proved. A side counts as still making sound through any sounds up to 240 ms apart, and one audible frame at the delay is enough. Leaving out clicks and finding each word and its copies are only tested, and so is the rule that one word said back shows no echo.
- It's also only tested that a real echo gets recognized, how loud it's taken to be, when it's forgotten, and that an answer is told from a known echo that runs on into it.

**What's kept.** Each side keeps at most six seconds of loudness numbers, and three more for its room, with a second copy of each for going back over a lull. Only the side that's ahead has others waiting, one set for each frame of its lead, and none wait once the lesson is finished. That no samples are stored is plain from the types, but no claim says so, and the memory above was measured by hand.

## What's only tested

**The tests use synthetic voices, and no recordings of people,** so try the library on real lessons before relying on its thresholds.

Besides the jobs named above, these are only tested:

- Where a turn begins, its hesitations and reply delay, and how much talk is shared aren't proved. Turns and each activity's totals are compared with slow models, on random lessons.
- Random lessons with echoes and mutes test that chunk sizes and the timing of marks make no difference. Chunk sizes are tested with lulls too.
- Random drills, typing and syllables test that answers and fluent speech are heard, that a late echo is known by the fourth word, and that clicks change nobody's talk.
- Other tests cover a room that changes or is heard in pieces, noise in a lesson of under three seconds, an echo's ringing, and what the small caller prints.

## Limits

The library goes by loudness alone, which causes most of these. The groups, and the limits in each, begin with those that we think a real lesson is likeliest to meet.

### Turns aren't what you'd expect

- In questions and drills, an answer can't be told from an "mm-hm" or a cough. Those take the turn too, unless they're talked over.
- A halting student who says one brief word at a time gets murmurs and no turn if the tutor keeps murmuring too, though their talk time is right.
- A turn that's over isn't returned while the other side's sound goes on with no gap of over 240 ms, as a played recording's may. The final review isn't affected.

### Noise counts as talk

- A cough, music or a third person counts as speech, though a steady tone counts as noise. A drone that throbs by 10 dB counts as speech now and then, as do the pops of dropouts under 20 ms on a microphone with a large constant offset.
- A keystroke within 70 ms of other sound isn't a click, and may count as part of that sound. So typing while speaking can add about a tenth of a second to each end of a word.
- A keystroke that stays loud for over 60 ms counts as speech, and so does its ringing echo until that's known.
- A fan that starts during speech counts with it until the first pause of half a second. If it throbs by 6 dB or more, it counts until nobody on that side has spoken for three seconds.
- A dip of over 200 ms is a quieter room and not a lull. So the noise between two of them, or between one and a mute, counts as speech if it lasts under three seconds. A fade of over 100 ms may do the same, and now and then so may a lull in noise that wavers by 6 dB or more.
- Where a room hasn't been heard yet, or got louder while muted, its noise between zeros counts as speech unless it fills two seconds of some three. That ends once the new room has been heard for three seconds in all. The same rule applies for three seconds after a remembered room was briefly quieter.
- A room that hasn't been heard yet has to be steady for about half a second in three before its lulls are recognized. Its noise may count as speech for longer if it only comes in pieces of under 200 ms, as between keystrokes, or under 300 ms while someone is speaking or if it's louder than -34 dBFS. So may a new fan's, until nobody has spoken for three seconds, and for good if it's over 18 dB louder than the old room and its lulls fall to just that room's level.

### An echo counts as talk

- An echo that begins while its source is speaking takes about a sentence to recognize. Until then a lone word's echo may count as speech, or a few seconds of it if the listener talks over that sentence. So may up to two seconds of it when its delay or loudness changes in mid-sentence. Behind a noise gate that only passes its peaks, it may never be recognized.
- Slow, short words alone may never show such an echo, or a change in a known one, so every one of them may count for the listener until there's a sentence.
- With a loudspeaker on both sides, a voice that comes back to its own microphone can be counted twice, until the other person has spoken.
- One word said back can't be told from its echo. So the late echo of three lone words may count as speech, and more if they're distorted or talked over.
- Only one echo is followed on each side. A second at another delay, a room that rings for over 0.6 seconds, and the echo of sound that was pushed as zeros can each add murmurs or brief turns.
- Typing on top of a new echo can delay recognizing it, and prevent that for lone words if it's about as loud.
- An echo has to be about 4 dB quieter than its source, and at most a second late. One that's as loud as its source or later than that counts as speech, with no warning. So does one that's 40 ms early, as it may be if the two sides don't start together.
- A leak that's louder than its source, and at most 20 ms late, gives all of the speaker's talk to the listener.

### Speech is taken for an echo

- A known echo is discounted even while someone talks through it. So speech that's hardly louder than the echo that it overlaps is missed, and that includes the echo that's expected of the other's room. A student who repeats along with the tutor, more quietly and in the same rhythm, is taken for an echo.
- A student who keeps exact time for three words may be taken for an echo, even with other words of the same rise and fall. That easily happens if their waits differ by only 0.1 or 0.2 seconds. Their quick answers may then be missed, in whole or in part, until one comes much earlier or later, or the tutor says a sentence.
- A word lasts as long as its speaker's own room rings, so where that's half a second, a quick answer may begin during it and be taken for an echo.
- Behind a noise gate, murmurs during the other's long speech can now and then be taken for an echo, and lost for minutes.
- Once a room has been heard, even in the gaps of speech, zeros don't show that an echo has stopped. So if that side puts on headphones and only sends audio while they speak, speech that's hardly louder than their old echo may be missed.

### Speech is taken for noise

- A sound of 50 to 100 ms is taken for a click if its loud part is over within 60 ms. So a very short syllable with a gap on each side can be missed, as can a soft one that a noise gate cuts down to that.
- Until a room has been heard, as behind a noise gate, fluent speech may lose a quarter or more if the room rings for 0.6 seconds or longer. A room that has only been in the gaps of speech hasn't been heard, though its noise is usually recognized where it lasts for 200 ms.
- Ringing speech can't always be told from a new fan. A sound is noise if it varies by less than 10 dB for three seconds, apart from lulls, or rests near its quietest for half a second. Three even seconds with brief dips are a fan with lulls, so very even speech in a room that rings can now and then lose a few seconds, and behind a noise gate be remembered as the room.
- If a fan stops in the middle of soft speech, that speech may be missed until its first pause of over 200 ms. So may soft speech from the very moment of an unmute, if the fan stopped during the mute.
- Until a room has been heard in a pause, speech below -34 dBFS can be taken for a room with lulls, and missed until its next pause. That happens if its syllables are flat and equally loud, or it holds a flat sound for about a second.

### The small caller stops

- It hangs on two named pipes that one program fills in step.
- It panics on a file name that isn't UTF-8.

## Layout

`talktime.stet` has the calls, `audio/` decides whose voice is in each frame, and `conversation/` makes turns, totals and the card of that. The `_rules.stet` files define the terms that the claims use, the `_proofs.stet` files have lemmas, and `proofs/` has saved proofs. `hosts/rust/` is the caller, whose tests `test/hosts.sh` runs. NOTES.md has the finer rules.
