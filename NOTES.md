# Notes

## Rules that always hold
1. Tutor-only, student-only, shared and silent time add up exactly to the lesson's length, on the card too.
2. A brief murmur never ends the other person's turn, in any activity. An answer in questions or a drill isn't a murmur.
3. A channel whose samples haven't arrived yet is never assumed to be silent.
4. The same audio and accepted marks give the same review, however the audio is cut into chunks, whichever side arrives first and whenever the marks were made.
5. Nobody is credited with their room's steady noise, or with the echo of the other's voice or room once it has been recognized. That holds through lulls, fades and zeros, once the room has been heard.
6. Nothing that a person says is lost or counted twice: it's in one of their turns, or it's a murmur.
7. No audio is kept beyond a short working window.
8. At every moment, each of the lesson's totals is exactly the sum of its activities', and each activity's four kinds of time add up to its length. That goes for the card's seconds too, where the teaching is exactly the sum of all but the breaks.
9. Marks never change whose voice is heard when, and a mark itself never ends or splits a turn.
10. One word that's said back after it has ended is never, by itself, taken to show an echo.
11. No time on the card is a second or more away from the exact one.
12. Asking for the card never changes the review.
13. Clicks never give anyone talk time or a turn, and never cost the other person theirs.
14. Speaking loudly or fluently never costs a person their later speech.

## Other rules
- A voice has to be 10 dB above its room's noise, and at least -60 dBFS. A level that's held for three seconds is noise, unless those are fluent speech over a room that has been heard. That never makes the room any louder.
- Three seconds are fluent speech if they reach 10 dB above their quietest sound, have a swell of 100 ms that's over 3 dB above something before and after it, and have no pause. A pause is half a second within 3 dB of their quietest sound, or a second within 5 dB.
- A room has been heard after three seconds of signal that aren't fluent speech. If zeros break those up, they have to end in half a second of bare room, so a sender that cuts out all but speech has no room. A piece of up to 80 ms doesn't count if the zeros after it last longer, since it may be a click. A room is remembered until another has been heard.
- In a stretch of under three seconds between zeros, a voice is measured against the remembered room, or against any quieter level from the last three seconds.
- Until a room has been heard, gaps of 60 ms in unbroken, fluent speech only stand in for it in a stretch that has 200 ms of bare room. Fluent speech that has zeros, and no such 200 ms, is all heard.
- A frame of 20 ms counts as zeros if most of its samples are, if it holds one value for over half of its length, or if it's below -90 dBFS.
- A lull is up to 200 ms in which a side's sound falls below its room's steady noise and comes back, whether or not it reaches zeros. It counts as zeros, as does a fade of up to 100 ms on each side of zeros. A longer lull is a quieter room.
- A lull that's cut into by a mute, or by the lesson's start or end, is still a lull. Beside zeros, one of over 100 ms is a quieter room if all that was heard with it is one soft word.
- A flat sound with brief dips is a room with lulls if it keeps to one level, and a voice if it rises and falls like syllables.
- Lulls and fades count as zeros before a room has been heard too, once its noise has been steady for about half a second. A room that would be heard between plain zeros is heard between them.
- A louder sound that only dips as far as the known room is speech, unless it's steady for three seconds and no more than 18 dB above that room. Then it's a fan with lulls. The known room is the level that the side last held in a pause, so a room that has only been heard in the gaps of speech isn't known.
- A dip of up to 3 dB is the noise's own wavering, and not a lull. Within three seconds after a longer lull, a dip to that level isn't one yet.
- A word, in README.md's rule for late sounds, is speech with no gap of over 240 ms. It has come back if a quieter sound with much the same rise and fall begins out of quiet, at most a second after the word began. A word that doesn't come back breaks the row, however long the pauses are.
- The third word's copy is still its speaker's own, since it began before the echo was known. The echo is as loud as the middle one of the three.
- A copy that begins during the speaker's next word begins while they're still speaking, if that word comes back too.
- An echo that still comes back during each word isn't replaced by late sounds, even if they keep exact time. A late echo isn't forgotten while words come back at its delay, however softly.
- Zeros don't show that an echo has stopped, once that side's room has been heard, if only in the gaps of unbroken speech. On a side with no room they do, but only after three seconds of nothing else, not even a click, during speech as loud as that whose echo used to come through.
- A sound is taken for a click if it's audible in at most four frames in a row, and its loud part is over within 60 ms, with nothing as loud for 60 ms on either side. A known echo around it counts as quiet. Its loud part is what's within 8 dB of its peak, or within 25 dB and also 15 dB above the room.
- An echo is learned, changed and forgotten as if both sides' clicks had been muted. While a side's last six seconds have a click, an echo there may also be matched without its brief peaks, which could be more of them.
- The known echo of a click is discounted, as is a click on top of a known echo, unless it's part of an unbroken sound that has the listener's own voice within half a second.
- A voice has to be 6 dB above a known echo, allowing for 40 ms of jitter and for its ringing. With the speaker's own voice within half a second on both sides, it need only be 3 dB above those allowances.
- A sound that's audible in under three frames in a row is never talk, even if it isn't a click. A gap of up to 240 ms counts as part of the speech around it. Longer pauses, including hesitations, aren't their speaker's talk time.
- Speech is timed in steps of 20 ms. The last part of a step, at the lesson's end, continues the step before it.
- A brief sound that can't be an answer is a murmur if the other person carries on within the longest pause, and otherwise a reply. That's so even when both make only brief sounds, so whoever had the turn keeps it.
- The student's brief sound in questions, and either person's in a drill, is an answer. It takes the turn as longer speech would, unless the other person is already speaking and talks on at least to its end. Then it's a murmur.
- A sound or a pause is judged by the activity in which it begins. That goes for the pauses between brief sounds that turn out to be a reply too, so one that's too long for its activity makes two turns of them.
- A break's turns are found as in conversation, but a wait that takes in any of a break is never a hesitation or a reply's delay. A wait that ends just as a break starts, or starts just as it ends, takes in none of it.
- A turn that cuts in during a break is a reply, since it had no wait. It adds no delay, and counts in the activity where it begins.
- Murmurs count as talk time, so "mm-hm" over the other's voice is shared time. Their length is also reported by itself.
- Speech that's longer than a murmur takes the turn, unless the other person talks on at least to its end. Then it's an interjection, which counts as a turn and has no reply delay.
- A turn is returned once it's known to be over, and any sound that began before then has ended, so an interjection comes before the turn around it. Each speaker's totals only cover turns that have been returned.
- A reply's delay runs from the end of the other's turn to the reply's first sound, however long that is. It's negative if they overlap, and then adds nothing to the total delay.
- A pause is a hesitation even if the listener murmurs during it, and a murmur doesn't make the longest pause any longer.
- A turn, hesitation or murmur counts whole in the activity where it begins, once its turn has been returned. A reply and its delay count with their turn.
- A mark is refused if the lesson has finished, else if it's over two seconds behind the audio from both sides, else if it starts before the latest mark. One with the latest mark's start replaces it, as one at 0 does the unnamed conversation that every lesson begins with.
- One side may run ahead without limit. Five loudness numbers are kept for each 20 ms of its lead, until the other catches up or the lesson is finished.
- A lesson whose sides end at different points is refused a finish, unless the caller asks to end at the shorter.
- A finished lesson refuses more audio, marks and a second finish, but still gives its totals, card and activities, including any that it never reached.
- The card's times are settled one by one. Each gets its nearest second, with a half going up, unless the card could then no longer add up. The lesson's length comes first, then the rest of its row, the teaching's row, and the activities' times all together. Within each of those, times that are closer to a whole second come first, and ties go in the card's order.
- On the card, the small caller prints a name's line breaks and other control characters as spaces, so that each row keeps to one line.
