// Each character is 5 ms. # is loud, = is clear, + is soft, - is too soft to be a voice, and . is
// the room. Returns whether the sound in the fifth frame is a click.
fn sounds_like_click(script: Str) -> Bool {
  require script.replace(" ", "").size >= 20

  levels: List<Level> = script.replace(" ", "").bytes.map(c => match c {
    '#' => 70
    '=' => 48
    '+' => 42
    '-' => 37
    else => 30
  })

  quarters = List<Quarters>.filled_by(levels.size / 4, at => {
    [levels[4 * at], levels[4 * at + 1], levels[4 * at + 2], levels[4 * at + 3]]
  })

  frames = quarters.map(each => Frame { level: peak_of([each]), background: 30 })
  is_click(frames, quarters, 4)
}

test sounds_like_click {
  ".... .... .... ...# #### #### #... .... .... ...." => true
  ".... .... .... ...# #### #### ###. .... .... ...." => true
  ".... .... .... ...# #### #### #### .... .... ...." => false
  ".... .... .... ..== #### #### ###= =... .... ...." => false
  ".... .... .... .... ++++ ++++ ++++ .... .... ...." => true
  ".... .... .... ..-- ++++ ++++ ++++ --.. .... ...." => false
  ".... .... .... .... #### ++++ ++++ ++++ ++++ ...." => false
  "...# .... .... .... #### #### .... .... .... #..." => true
  ".... #... .... .... #### #### .... .... .... ...." => false
  ".... .... .... .... #### #### .... .... ...# ...." => false
}
