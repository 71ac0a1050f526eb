// The terms in which the claims about a line are written. None of this is built.

part of line

// Returns whether frame `at` is in a lull. Once the lesson is over, one needn't have come back.
spec fn Line.is_lull(self, at: Int, is_over: Bool) -> Bool {
  @lulls.is_lull(at) or (is_over and @lulls.is_cut_short(at))
}

// Returns whether frame `at` is 10 dB above the two others, and none of the three is in a lull.
spec fn Line.is_between(self, before: Int, at: Int, after: Int, is_over: Bool) -> Bool {
  is_dip(@track.measured, before, at)
    and is_dip(@track.measured, after, at)
    and not (@is_lull(before, is_over) or @is_lull(at, is_over) or @is_lull(after, is_over))
}

// Returns whether frame `at` is at least -60 dBFS, and between two quieter moments that are at most
// three seconds apart, as speech is.
pub spec fn Line.stands_out(self, at: Int, is_over: Bool) -> Bool {
  any before in 0..at {
    any after in at..=before + 150 {
      @is_between(before, at, after, is_over) and @track.measured[at] >= 30
    }
  }
}

// Returns whether the track's frames before `end` are as they were measured, but for those that are
// in a lull, and those from `sure` on.
spec fn only_hides_lulls(track: Track, lulls: Lulls, end: Int, sure: Int) -> Bool {
  every at, level in track.history {
    at >= min(end, sure) or level == (track.measured.get(at) else 0) or lulls.is_lull(at)
  }
}

// What holds between calls.
pub spec fn Line.is_valid(self) -> Bool {
  size = @lulls.history.size
  first = @lulls.first_kept()
  @track.is_valid()
    and @settled.is_valid()
    and @lulls.is_valid()
    and @track.measured == @lulls.history
    and @track.frames.size == min(size, 300)
    and @settled.measured == @lulls.history[..first]
    and @settled.history == @track.history[..first]
    and only_hides_lulls(@track, @lulls, size, size - @unfinished())
}

// Counting lulls as zeros never keeps a sound from standing out, by the time that it's judged.
pub proof fn Line.keeps_speech(self, at: Int, is_over: Bool) {
  require @is_valid()
  claim if @stands_out(at, is_over) and (is_over or at + 150 == @track.history.size) {
    @track.stands_out(at) and @track.history[at] == @track.measured[at]
  }
}
