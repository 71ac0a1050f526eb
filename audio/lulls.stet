// Finds the lulls in a side's last three seconds. So far those are the fades on each side of zeros.
//
// A lull would pass for a quieter room, which the real room's noise would then stand out from.

import ./meter { Level }
import ./track { steady_frames }

// A fade takes at most 100 ms.
pub const longest_dip = 5

pub type Lulls {
  // The last three seconds, and which of those frames are known to be in a lull.
  pub readonly levels: List<Level> = [],
  pub readonly found: List<Bool> = [],
  // How many of the newest frames are a lull if the sound comes back in time.
  pub readonly unfinished: Size = 0,
}
  // No more than three seconds are kept.
  claim @levels.size <= 3000 / meter.frame_ms

pub fn Lulls.new() -> Lulls { Lulls {} }

// Adds the next level, and returns whether it found any more lulls, finished or not.
pub fn Lulls.add(edit self, level: Level, room: Level) -> Bool {
  if @levels.size == steady_frames {
    @levels.remove(0)
    @found.remove(0)
  }

  floor = room - 2
  start = (@levels.find_last_where(earlier => not is_dip(earlier, floor)) else -1) + 1
  end = @levels.size
  @levels.push(level)
  @found.push(false)
  @unfinished = 0
  if is_dip(level, floor) {
    if end - start < longest_dip { @unfinished = end + 1 - start }
    return @unfinished > 0
  }

  is_fade = 0 < end - start <= longest_dip and (level == 0 or @levels.get(start - 1) == 0)
  if is_fade { @found[start..end].fill(true) }
  is_fade
}

fn is_dip(level: Level, floor: Int) -> Bool { 0 < level < floor }
