// Groups one side's voice into words, and finds when the other side's microphone heard them back.

import ../conversation/speech { longest_word_gap_ms, shortest_sound_ms }
import ./meter { Level, frame_ms }
import ./track { Frame }

// A frame in which the source's own voice is heard.
pub data Sound { at: Size, level: Level }

// Sounds with no pause between them, so a fluent sentence is one long word.
pub data Word { sounds: List<Sound> } where not sounds.is_empty()

// Returns whether frame `at` is one of these sounds, or in a gap of up to 240 ms between two.
pub spec fn is_speaking(sounds: [Sound], at: Int) -> Bool {
  any before in sounds {
    any after in sounds { before.at <= at <= after.at and after.at - before.at <= 13 }
  }
}

// Returns whether this word is made of those sounds, with no gap of over 240 ms.
pub spec fn Word.is_among(self, sounds: [Sound]) -> Bool {
  (every sound in @sounds { sounds.has(sound) })
    and every at in 1..@sounds.size { @sounds[at].at - @sounds[at - 1].at <= 13 }
}

pub fn Word.start(self) -> Size { @sounds[0].at }
pub fn Word.end(self) -> Int { @sounds[@sounds.size - 1].at + 1 }
pub fn Word.length(self) -> Int { @end() - @start() }

// Returns the words that these sounds make up, but for any that's too short to be talk. Clicks are
// taken out before this, by clicks.stet.
pub fn words_of(sounds: [Sound]) -> List<Word> {
  claim every word in result { word.is_among(sounds) }

  var words = List<Word>(), first = 0
  for at, sound in sounds {
    if sounds.get(at + 1) is some(next)
        and (next.at - sound.at - 1) * frame_ms <= longest_word_gap_ms {
      continue
    }

    word = Word { sounds: sounds[first..at + 1] }
    if word.sounds.size * frame_ms >= shortest_sound_ms { words.push(word) }
    first = at + 1
  }

  words
}

// Returns whether anything is audible in the target this many frames after the sound.
pub fn Sound.is_heard(self, target: [Frame], delay: Size) -> Bool {
  target.get(@at + delay) is some(frame) and frame.is_audible()
}

// Returns the end of the part of the word that was heard back, which runs on to the next gap. What
// comes after that may be another word, or an echo of the listener's answer.
pub fn Word.end_of_heard(self, target: [Frame], delay: Size) -> Int {
  claim result == @start() or any sound in @sounds { result == sound.at + 1 }

  var end = @start()
  for sound in @sounds {
    if sound.at == end or sound.is_heard(target, delay) { end = sound.at + 1 }
  }

  end
}

// The source is speaking from a word's start to any of its sounds.
pub proof fn Word.is_unbroken(self, sounds: [Sound]) {
  require @is_among(sounds)
  claim every last in @sounds {
    every at in @start()..=last.at { is_speaking(sounds, at) }
  }
}
