# Reviews

## 2027-01-07, of bd134f2

I called the built library from Rust, with the voices of `hosts/rust/src/synthetic.rs`. There were no recordings of people.

These came out right:
- 1,600 drawn lessons of two minutes, in every mix of an echo, fading mutes and lost packets. Each person's talk was within about half a second.
- 150 lessons with drawn marks, some tied or a millisecond apart, pushed in drawn chunks with late marks and a card after every push. The turns and the last card never differed. I found no bug in the card.
- Steady rumbles, drills at other speeds and behind noise gates, negative and huge marks, odd names, and empty and cut files. Three awkward hours at 8 kHz took 1 to 2 s each.

Below, the audio is at 8 kHz with the default settings, and times are in seconds. Unless a case says otherwise, the tutor speaks at -24 dBFS over a hiss of -64, and the student at -30 over -58. A *word* and a *leak* are those of `hosts/rust/tests/repeats.rs`. *The drill* is its first test: 66 s marked as a drill, with 20 words from the tutor at 4, 7, 10 and so on, each said back 0.15, 0.3 and 0.45 after its end, by turns. *Typing* is 10 ms of `add_noise` every 0.2, from 4.05 to 64.

### Bugs, worst first

1. **A tutor who types during a drill wipes out most of the student's answers.**
   - Input: the drill, with typing at -45 dBFS on the tutor's side. There's no echo.
   - Right: 20 student replies and 10 s, as without the typing. A sound under 60 ms is ignored (NOTES.md). Each answer begins after the word has ended, and no three keep the same delay, so each is the student's own (README.md).
   - Got, in five seeds: 8 or 9 student turns and 2.0 to 2.2 s, and the tutor has 11 or 12 hesitations. With typing at -35, the student has 4.6 to 6.4 s.

2. **A silent student is credited with the tutor's room noise, when the tutor uses push-to-talk.**
   - Input: 80 s of conversation. The tutor's room has a steady fan at -42 dBFS, and they speak 4–9. From 10 they're zeros, but for 2.2 s from each of 12, 18, … 66, in which they speak from 0.8 to 1.4. The student says nothing, over a hiss of -64. All of the tutor's sound leaks into their microphone, 10 dB down and 0.2 late.
   - Right: nothing for the student, as without the leak. They never spoke, both rooms had been heard, and the first sentence showed the echo. No limit in README.md covers it, since what leaks wasn't pushed as zeros.
   - Got, in five seeds: 10 student turns and 13.4 to 13.6 s, against the tutor's 10.9. The tutor's ten remarks become murmurs.

3. **A student who types is credited with a late echo of every word.**
   - Input: the drill's 20 words, which leak 12 dB down and 0.8 late. The student says nothing, and has typing at -45 or -35 dBFS.
   - Right: nothing for the student from the fourth word on, so 3 turns and 1.5 s, as without the typing. Three words in a row have come back at one delay. They aren't distorted or talked over, and a sound under 60 ms is ignored. The typing alone gives the student nothing.
   - Got, in five seeds: 20 student turns and 10 s.

4. **With a loudspeaker on both sides, a voice that comes back to its own microphone is counted twice.**
   - Input: 80 s marked as a drill. The tutor speaks 4–9, and says 20 words from 18, 21 and so on. The student says nothing. The tutor leaks into the student's microphone, 12 dB down and 0.3 late, and what that microphone sends leaks back in the same way.
   - Right: 15 s for the tutor. That's what they said (NOTES.md, rule 6), and what they get if the student also speaks 11–16. Each side has just one leak, well within README.md's limits.
   - Got, in three seeds: 27.1 s.

5. **A turn that's over isn't returned while the other side's sound goes on.**
   - Input: 130 s, pushed a second at a time. The tutor speaks 1–5. The student's side has speech from 6 to 120 with no gap over 240 ms, as a played recording may.
   - Right: the tutor's turn is returned, and is in their totals, by about 12 s. Their pause is too long from 8, results trail by about 3.3 s (README.md), and a turn is returned once it's known to be over (NOTES.md).
   - Got: it's returned at 124 s. The final review isn't affected.

6. **The small caller panics on a file name that isn't UTF-8.**
   - Input: `lesson_review 8000 tutor.pcm $'\xe9.pcm'`, where both files exist and are equally long.
   - Right: the review, or a line that says what's wrong, as for other bad arguments.
   - Got: a panic and a backtrace.

### Gaps for the owner to decide

README.md or NOTES.md allows each of these, but they could hurt.
- **"Exact time" is easily kept.** In the drill, with each wait drawn evenly from 0.15–0.25, the student got 1.5 to 3.6 s of their 10 in all ten seeds. With 0.15–0.35, seven of ten lost 22% to 83%. With 0.15–0.45, none lost over a tenth.
- **A word lasts as long as the tutor's own room rings,** so a quick answer may begin during it and be taken for an echo. In the drill, with no leak, a room that rings for 0.5 s left the student 5.1 to 7.3 s. One of 0.3 s cost nothing.
- **An echo just over a second late is all speech.** At 1.1 s and 12 dB down, a silent student got all 57 s of the tutor's talk. So did one whose echo was as loud as its source. Nothing warns the caller.
- **A lull of 300 ms makes hiss speech.** With a hiss of -50 dBFS that's 15 dB down for 0.3 s in every 2, a silent student got 25 turns and 42.5 s in a minute.
- **Equal times can differ on the card.** Two silent activities of 1.25 s each show as 0:02 and 0:01. That's the open question in NOTES.md.
