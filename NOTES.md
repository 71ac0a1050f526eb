# Notes

## Open questions
- **Does the limit on a fan that stops also cover one that stops during a mute?** It does here. Soft speech from the very moment of the unmute dips below the remembered room as lulls would, so some of it may be missed until its first pause of over 200 ms. That's usually a syllable or none, but can be most of it if the speech is quieter than the fan was.
- **Is a lull that a mute cuts into still a lull?** It is here, as is one that the lesson's start or end cuts into, since otherwise the noise around it would be talk. Beside zeros, one of over 100 ms is a quieter room if all that was heard with it is one soft word.
- **Is a flat sound with brief dips a voice, or a new room with lulls?** Loudness can't always tell. Here it's a room if it keeps to one level, and a voice if it rises and falls like syllables. So a few rooms that zeros would reveal aren't heard between lulls, and a little speech is taken for a room. README.md says which.

## Rules that always hold
1. Tutor-only, student-only, shared and silent time add up exactly to the lesson's length.
2. A brief murmur never ends the other person's turn.
3. A channel whose samples haven't arrived yet is never assumed to be silent.
4. The same audio gives the same review, however it's cut into chunks and whichever side arrives first.
5. Nobody is credited with their room's steady noise, or with the echo of the other's voice once it has been recognized. That holds through lulls, fades and zeros, once the room has been heard.
6. Nothing that a person says is lost or counted twice: it's in one of their turns, or it's a murmur.
7. No audio is kept beyond a short working window.

## Other rules
- A voice has to be 10 dB above its room's noise, and at least -60 dBFS. A level that's held for three seconds is noise.
- A room has been heard after three seconds of signal. If zeros break those up, they have to end in half a second of bare room, so a sender that cuts out all but speech has no room. A room is remembered until another has been heard.
- In a stretch of under three seconds between zeros, a voice is measured against the remembered room, or against any quieter level from the last three seconds.
- A frame of 20 ms counts as zeros if most of its samples are, if it holds one value for over half of its length, or if it's below -90 dBFS.
- A lull is up to 200 ms in which a side's sound falls below its room's steady noise and comes back, whether or not it reaches zeros. It counts as zeros, as does a fade of up to 100 ms on each side of zeros. A longer lull is a quieter room.
- Lulls and fades count as zeros before a room has been heard too, once its noise has been steady for about half a second. A room that would be heard between plain zeros is heard between them.
- A louder sound that only dips as far as the known room is speech, unless it's steady for three seconds and no more than 18 dB above that room. Then it's a fan with lulls.
- A dip of up to 3 dB is the noise's own wavering, and not a lull. Within three seconds after a longer lull, a dip to that level isn't one yet.
- An echo that's as loud as its source counts as speech.
- Zeros don't show that an echo has stopped, once that side's room has been heard. On a side with no room they do, but only after three seconds of nothing else, during speech as loud as that whose echo used to come through.
- A sound shorter than 60 ms is ignored, and a gap of up to 240 ms counts as part of the speech around it. Longer pauses, including hesitations, aren't their speaker's talk time.
- Speech is timed in steps of 20 ms. The last part of a step, at the lesson's end, continues the step before it.
- A brief sound is a murmur if the other person carries on within the longest pause, and otherwise a reply. That's so even when both make only brief sounds, so whoever had the turn keeps it.
- Murmurs count as talk time, so "mm-hm" over the other's voice is shared time. Their length is also reported by itself.
- Speech that's longer than a murmur takes the turn, unless the other person talks on at least to its end. Then it's an interjection, which counts as a turn and has no reply delay.
- A turn is returned once it's known to be over, so an interjection comes before the turn around it. Each speaker's totals only cover turns that have been returned.
- A reply's delay runs from the end of the other's turn to the reply's first sound, however long that is. It's negative if they overlap, and then adds nothing to the total delay.
- A pause is a hesitation even if the listener murmurs during it, and a murmur doesn't make the longest pause any longer.
- One side may run ahead without limit. A loudness number is kept for each 20 ms of its lead, until the other catches up or the lesson is finished.
- A lesson whose sides end at different points is refused a finish, unless the caller asks to end at the shorter.
- A finished lesson refuses more audio and a second finish, but still gives its totals.
