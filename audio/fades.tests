fn trimmed(levels: [Level], room: Level) -> List<Level> {
  var fades = Fades.new(), following = Deque.of(copy levels), out = List<Level>()
  while following.pop_front() is some(level) { out.push(fades.trim(level, following, room)) }
  out
}

test "a fade is zeros for as long as it's below the room" {
  expect trimmed([41, 40, 38, 30, 0, 25, 37, 40, 41], 40) == [41, 40, 0, 0, 0, 0, 0, 40, 41]
}

test "a fade out is only followed for 100 ms, however much audio has arrived" {
  expect trimmed([39, 38, 37, 36, 35, 34, 0], 40) == [39, 0, 0, 0, 0, 0, 0]
}

test "a lull isn't a fade, and a quieter room loses only its last frame" {
  expect trimmed([41, 30, 20, 30, 41], 40) == [41, 30, 20, 30, 41]
  expect trimmed([0, 20, 20, 21, 20, 20, 0], 40) == [0, 20, 20, 21, 20, 0, 0]
}

test "a rise out of zeros is only a fade if it reaches the room within 100 ms" {
  expect trimmed([0, 20, 30, 33, 35, 37, 38, 41], 40) == [0, 0, 0, 0, 0, 0, 38, 41]
  word: List<Level> = [0, 20, 30, 33, 35, 36, 37, 41]
  expect trimmed(word, 40) == word
}
