# Reviews

## 2027-01-07, of bd134f2

I called the built library from Rust, with the voices of `hosts/rust/src/synthetic.rs`. There were no recordings of people.

These came out right:
- 1,600 drawn lessons of two minutes, in every mix of an echo, fading mutes and lost packets. Each person's talk was within about half a second.
- 150 lessons with drawn marks, some tied or a millisecond apart, pushed in drawn chunks with late marks and a card after every push. The turns and the last card never differed. I found no bug in the card.
- Steady rumbles, drills at other speeds and behind noise gates, negative and huge marks, odd names, and empty and cut files. Three awkward hours at 8 kHz took 1 to 2 s each.

Below, the audio is at 8 kHz with the default settings, and times are in seconds. Unless a case says otherwise, the tutor speaks at -24 dBFS over a hiss of -64, and the student at -30 over -58. A *word* and a *leak* are those of `hosts/rust/tests/repeats.rs`. *The drill* is its first test: 66 s marked as a drill, with 20 words from the tutor at 4, 7, 10 and so on, each said back 0.15, 0.3 and 0.45 after its end, by turns. *Typing* is 10 ms of `add_noise` every 0.2, from 4.05 to 64.

### Bugs, worst first

1. **A tutor who types during a drill wipes out most of the student's answers.**
   - Input: the drill, with typing at -45 dBFS on the tutor's side. There's no echo.
   - Right: 20 student replies and 10 s, as without the typing. A sound under 60 ms is ignored (NOTES.md). Each answer begins after the word has ended, and no three keep the same delay, so each is the student's own (README.md).
   - Got, in five seeds: 8 or 9 student turns and 2.0 to 2.2 s, and the tutor has 11 or 12 hesitations. With typing at -35, the student has 4.6 to 6.4 s.

2. **A silent student is credited with the tutor's room noise, when the tutor uses push-to-talk.**
   - Input: 80 s of conversation. The tutor's room has a steady fan at -42 dBFS, and they speak 4–9. From 10 they're zeros, but for 2.2 s from each of 12, 18, … 66, in which they speak from 0.8 to 1.4. The student says nothing, over a hiss of -64. All of the tutor's sound leaks into their microphone, 10 dB down and 0.2 late.
   - Right: nothing for the student, as without the leak. They never spoke, both rooms had been heard, and the first sentence showed the echo. No limit in README.md covers it, since what leaks wasn't pushed as zeros.
   - Got, in five seeds: 10 student turns and 13.4 to 13.6 s, against the tutor's 10.9. The tutor's ten remarks become murmurs.

3. **A student who types is credited with a late echo of every word.**
   - Input: the drill's 20 words, which leak 12 dB down and 0.8 late. The student says nothing, and has typing at -45 or -35 dBFS.
   - Right: nothing for the student from the fourth word on, so 3 turns and 1.5 s, as without the typing. Three words in a row have come back at one delay. They aren't distorted or talked over, and a sound under 60 ms is ignored. The typing alone gives the student nothing.
   - Got, in five seeds: 20 student turns and 10 s.

4. **With a loudspeaker on both sides, a voice that comes back to its own microphone is counted twice.**
   - Input: 80 s marked as a drill. The tutor speaks 4–9, and says 20 words from 18, 21 and so on. The student says nothing. The tutor leaks into the student's microphone, 12 dB down and 0.3 late, and what that microphone sends leaks back in the same way.
   - Right: 15 s for the tutor. That's what they said (NOTES.md, rule 6), and what they get if the student also speaks 11–16. Each side has just one leak, well within README.md's limits.
   - Got, in three seeds: 27.1 s.

5. **A turn that's over isn't returned while the other side's sound goes on.**
   - Input: 130 s, pushed a second at a time. The tutor speaks 1–5. The student's side has speech from 6 to 120 with no gap over 240 ms, as a played recording may.
   - Right: the tutor's turn is returned, and is in their totals, by about 12 s. Their pause is too long from 8, results trail by about 3.3 s (README.md), and a turn is returned once it's known to be over (NOTES.md).
   - Got: it's returned at 124 s. The final review isn't affected.

6. **The small caller panics on a file name that isn't UTF-8.**
   - Input: `lesson_review 8000 tutor.pcm $'\xe9.pcm'`, where both files exist and are equally long.
   - Right: the review, or a line that says what's wrong, as for other bad arguments.
   - Got: a panic and a backtrace.

### Gaps for the owner to decide

README.md or NOTES.md allows each of these, but they could hurt.
- **"Exact time" is easily kept.** In the drill, with each wait drawn evenly from 0.15–0.25, the student got 1.5 to 3.6 s of their 10 in all ten seeds. With 0.15–0.35, seven of ten lost 22% to 83%. With 0.15–0.45, none lost over a tenth.
- **A word lasts as long as the tutor's own room rings,** so a quick answer may begin during it and be taken for an echo. In the drill, with no leak, a room that rings for 0.5 s left the student 5.1 to 7.3 s. One of 0.3 s cost nothing.
- **An echo just over a second late is all speech.** At 1.1 s and 12 dB down, a silent student got all 57 s of the tutor's talk. So did one whose echo was as loud as its source. Nothing warns the caller.
- **A lull of 300 ms makes hiss speech.** With a hiss of -50 dBFS that's 15 dB down for 0.3 s in every 2, a silent student got 25 turns and 42.5 s in a minute.
- **Equal times can differ on the card.** Two silent activities of 1.25 s each show as 0:02 and 0:01. That's the open question in NOTES.md.

## 2027-01-07, a second review, of 912207b

The code is that of the first review, so its six bugs are still open, and I didn't repeat them. I called the built library from Rust with the same synthetic voices, and looked at longer clicks, the speaker's own room, noise gates, echoes that change, extreme settings and pipes.

These came out right:
- Six sample rates from 8 to 384 kHz, a constant offset, mains hum, automatic gain, speech only 12 dB above its hiss, and an echo whose delay wanders by 40 ms either way.
- 500 cards of up to eight activities. Each was just what a separate search gave for NOTES.md's order of rounding.
- 375 mixes of settings from 0 to `i64::MAX`, and 1,500 lessons of drawn level patterns, many under three seconds. None panicked or was slow.
- 6,000 lessons that were handed between threads, and an hour at 48 kHz in one push for each side. No memory built up, and the samples weren't kept.

Rates, levels, hiss and a *word* and *leak* are as in the first review, and lessons are conversations unless a case says otherwise. A *gate* sets each 20 ms of the student's side to zeros if its RMS, with the hiss, is -50 dBFS or less.

### Bugs, worst first

1. **Keystrokes of 25 to 50 ms count as speech, and take the turn.**
   - Input: 60 s. The tutor speaks 4–20 and 22–40. The student says nothing, and has 250 clicks, each 30 ms of `add_noise` at -35 dBFS, every 0.2 from 4.015.
   - Right: nothing for the student, and one turn for the tutor, as when the clicks start at 4.0 or 4.005. A sound shorter than 60 ms is ignored (NOTES.md), and these are half of that.
   - Got, in five seeds: a student turn of 49.9 s, against the tutor's 34, whose turn is cut in two. With 54 s of clicks at drawn gaps of 0.12–0.25, those of 25 ms gave the student 4 to 6 s, 30 ms gave 15 to 17 s, and 40 ms gave 48 to 51 s. Those of 20 ms gave nothing.

2. **A student in an echoing room loses a quarter of their talk, and is given hesitations that they never made.**
   - Input: 80 s, with a silent tutor. The student speaks for 10 s from each of 5, 20, … 65. Their microphone has only `add_echo` of that speech, with no delay, no loss and a `reverb_s` of 0.8, and then the hiss.
   - Right: about 50 s and no hesitations, as with a `reverb_s` of 0.3. They're 28 dB above a room that was heard for five seconds first. README.md allows a loss of "a few percent" in a very echoing room.
   - Got, in five seeds: 36.6 to 40.0 s, and 5 to 9 hesitations. At 0.6 it's 44.4 to 47.1 s, and at 1.0 it's 26.5 to 37.9 s with up to 15 hesitations. 48 kHz is much the same.

3. **Behind a noise gate, one fluent sentence wipes out the student's softer answers from then on.**
   - Input: 100 s marked as questions, with the gate. The student says 16 syllables back to back from 6, each 0.25 of `add_vowel` at -24 dBFS. The tutor speaks for 1.5 s from each of 18, 22, … 94, and a second after each the student answers with a word at -36.
   - Right: 21 student turns and 14 s, as without the gate. Without the sentence, the gate costs nothing either. The answers are 22 dB above the hiss, and a sender that cuts out all but speech has no room (NOTES.md).
   - Got, in five seeds: 1 to 4 turns and 4.0 to 4.4 s, of which the sentence is 4. The tutor has 16 to 19 hesitations. With `add_speech` 4–12 as the sentence, and all of the student's speech in a room of 0.3 as in bug 2, they got 10.3 to 15.5 s of 18.

4. **When a known echo changes during slow, short words, every one of them counts for the student.**
   - Input: 120 s marked as a drill. The tutor speaks 4–9, and then says 20 syllables, each 0.3 of `add_vowel`, every 5 from 15. The student says nothing. The tutor leaks 0.2 late, 20 dB down until 12 and 10 dB down after that, as when the loudspeaker is turned up.
   - Right: at most 2 s for the student, which is what README.md allows when an echo's delay or loudness suddenly changes. They get nothing if it's 10 dB down throughout, and 0.2 s if the syllables come every 3.
   - Got, in five seeds: 20 student turns and 4.6 to 4.8 s. If the leak stays 12 dB down, and its delay goes from 0.8 to 0.2, they get 20 turns and all 6 s.

5. **Behind a noise gate, a student's murmurs are now and then lost for minutes, though there's no echo.**
   - Input: 710 s, with the gate. With `Rng::new(0)`, add in this order: the tutor's speech 3–705, 100 words from the student every 7 from 5, the tutor's hiss and the student's.
   - Right: 100 murmurs and 50 s, as in all of 20 seeds without the gate. Nothing leaks, and the student isn't repeating along with the tutor.
   - Got: 79 murmurs and 16.3 s. Of 19 other seeds, eight lost 0.5 to 5 s. In 80 s with ten words, seeds 0 and 90 of 100 gave 1.5 and 1.7 s of the 5. The same student's side gives all 5 s if the tutor is silent.

6. **The small caller hangs on two pipes that one program fills in step.**
   - Input: `lesson_review 48000 tutor.fifo student.fifo`. A writer opens those named pipes in that order, and writes 20 ms of zeros to each by turns, for a minute's worth.
   - Right: the review of a silent minute, as for the same bytes in files.
   - Got: both programs stop after 10.2 s of the audio, with no message, until they're killed.

### Gaps for the owner to decide

README.md or NOTES.md allows or leaves out each of these, but they could hurt.
- **A loud, quick leak gives all of a person's talk to the other.** The student spoke for 40 s, which came back in the tutor's microphone 3 dB louder and 20 ms late. The tutor got 40 s and the student nothing. README.md says that such an echo counts as speech, but not that its source is lost. At 40 ms, both got 40 s.
- **An echo that's 40 ms early is all speech,** as it could be if the two streams don't quite start together. At 12 dB down, a silent student got all 40 s of the tutor's talk. At 20 ms early they got none.
- **The echo of slow, short words is never recognized without a sentence.** With just bug 4's syllables, leaking 12 dB down and 0.1 or 0.2 late, a silent student got 20 turns and half of the talking.
- **A halting student has no turn if the tutor encourages them.** After a question, the student said 30 words, one a second, and the tutor gave a 0.3 s "mm" after every second one. The student got 30 murmurs, no turn and no hesitation, and the tutor got 16 hesitations. Without the "mm"s, it's one student turn with 29. The talk time is right either way.
