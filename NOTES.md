# Notes

## Rules that always hold
1. At every moment, tutor-only, student-only, shared and silent time add up exactly to the lesson's length, and to each activity's. Each of the lesson's totals is exactly the sum of its activities', and the teaching's is that of all but the breaks. That goes for the card's seconds too.
2. A brief murmur never ends the other person's turn, in any activity. An answer in questions or a drill isn't a murmur.
3. A channel whose samples haven't arrived yet is never assumed to be silent.
4. The same audio and accepted marks give the same review, however the audio is cut into chunks, whichever side arrives first, and whenever the marks were made or the card was asked for.
5. Nobody is credited with their room's steady noise, or with the echo of the other's voice or room once it has been recognized. That holds through lulls, fades and zeros, once the room has been heard.
6. Nothing that a person says is lost or counted twice: it's in one of their turns, or it's a murmur.
7. No audio is kept beyond a short working window.
8. Marks never change whose voice is heard when, and a mark itself never ends or splits a turn.
9. One word that's said back after it has ended is never, by itself, taken to show an echo.
10. No time on the card is a second or more away from the exact one.
11. Clicks never give anyone talk time or a turn, and never cost the other person theirs.
12. Speaking loudly or fluently never costs a person their later speech.

## Other rules
These add to README.md, and use its terms.

### Rooms
- A frame counts as zeros if most of its samples are, if it holds one value for over half of its length, or if it's below -90 dBFS.
- A voice has to be at least -60 dBFS, and 10 dB above its room's noise. In a stretch of under three seconds between zeros, that's the remembered room, or any quieter level from the last three seconds.
- Three seconds are fluent speech if they reach 10 dB above their quietest sound, have a swell of 100 ms that's over 3 dB above something before and after it, and have no pause. A pause is half a second within 3 dB of their quietest sound, or a second within 5 dB.
- If zeros break up the three seconds that show a room, they have to end in half a second of bare room, which varies by less than 6 dB. A piece of up to 80 ms doesn't count if the zeros after it last longer, since it may be a click. A room is remembered until another has been heard.
- Until a room has been heard, unbroken, fluent speech is measured against its own quietest level. Gaps of 60 ms in it only stand in for the room in a stretch that has 200 ms of bare room. Fluent speech that has zeros, and no such 200 ms, is all heard.

### Lulls
- A dip of up to 3 dB is the noise's own wavering, and not a lull. Within three seconds after a dip of over 200 ms, a dip to that level isn't one yet.
- A lull may reach zeros, or be cut into by a mute or by the lesson's start or end. Beside zeros, one of over 100 ms is a quieter room if all that was heard with it is one soft word.
- A level is held if the sound keeps within 1 dB of it for 300 ms in a row, or within 2 dB for 500 ms, or is steady there for 440 ms in three seconds. Lulls and fades under such a noise count as zeros before it has been heard as a room, so a room that would be heard between plain zeros is heard between them.
- A flat sound with brief dips is a room with lulls if it keeps to one level, and a voice if it rises and falls like syllables. It's uneven if it rises over 4 dB above the level that it holds.
- A side's pause level is the last that it held without a break within 6 dB of its remembered room, or the first that it held if it has no room. A sound at least 6 dB louder, whose dips go no more than 3 dB below that, is speech if it's uneven or falls right to that level from over 18 dB above. Otherwise it may be a fan with lulls.

### Clicks
- A sound is taken for a click if it's audible in at most four frames in a row, and its loud part is over within 60 ms, with nothing as loud for 60 ms on either side. A known echo around it counts as quiet. Its loud part is what's within 8 dB of its peak, or within 25 dB and also 15 dB above the room.
- An echo is learned, changed and forgotten as if both sides' clicks had been muted. While a side's last six seconds have a click, an echo there may also be matched without its brief peaks, which could be more of them.
- The known echo of a click is discounted, as is a click on top of a known echo, unless it's part of an unbroken sound that has the listener's own voice within half a second.

### Echoes
- The 6 dB by which a voice has to be above a known echo also allow for 40 ms of jitter and for its ringing. With the speaker's own voice within half a second on both sides, it need only be 3 dB above those allowances.
- A word is speech with no gap of over 240 ms. It has come back if a quieter sound with much the same rise and fall begins out of quiet, at most a second after the word began. A word that doesn't come back breaks a row of three, however long the pauses are.
- The third word's copy is still its speaker's own, since it began before the echo was known. The echo is as loud as the middle one of the three.
- A copy that begins during the speaker's next word begins while they're still speaking, if that word comes back too.
- An echo that still comes back during each word isn't replaced by late sounds, even if they keep exact time. A late echo isn't forgotten while words come back at its delay, however softly.
- On a side with no room, zeros show that an echo has stopped. That takes three seconds of nothing else, not even a click, during speech as loud as that whose echo used to come through.

### Talk time and turns
- Speech is timed in whole frames. The last part of a frame, at the lesson's end, continues the frame before it.
- A sound that's audible in under three frames in a row is never talk, even if it isn't a click. Pauses of over 240 ms, including hesitations, aren't their speaker's talk time.
- A murmur over the other's voice is shared time. The murmurs' length is also reported by itself.
- When both people make only brief sounds that can't be answers, whoever had the turn keeps it.
- Brief sounds that turn out to be a reply make two turns, if a pause between them is too long for the activity in which it begins.
- A pause is a hesitation even if the listener murmurs during it, and a murmur doesn't make the longest pause any longer.
- A reply's delay runs from the end of the other's turn to the reply's first sound, however long that is. It's negative if they overlap, and then adds nothing to the total delay. An interjection has none.
- A wait that ends just as a break starts, or starts just as it ends, takes in none of it. A turn that cuts in during a break had no wait, so it's a reply.
- A turn is returned once it's known to be over, and any sound that began before then has ended, so an interjection comes before the turn around it.

### The card
- Its times are settled one by one. Each gets its nearest second, unless the card could then no longer add up. The lesson's length comes first, then the rest of its row, the teaching's row, and the activities' times all together. Within each of those, times that are closer to a whole second come first, and ties go in the card's order.
- The small caller prints a name's line breaks and other control characters there as spaces, so that each row keeps to one line.
