import ./samples { small_game }

fn picture(game: Game) -> Text {
  var frame = Frame.new((38, 9))
  draw(edit frame, game)
  frame.text()
}

test "a station is drawn with its hole hidden" {
  expect picture(small_game()).trim_end() == """
    ███████TANKS██████  ████████LAB███████
    ██╭───────────╮ ██  ██╭───────────╮ ██
    //│           │ ██  //│           │ ██
    ██│           │ ██████│           │ ██
    ██│     @─────┼───[]──┼──────     │ ██
    ██│           │ ██████│           │ ██
    O2│           │ ██  ██│           │ ██
    ██╰───────────╯ ██  ██╰───────────╯ ██
    ████████████≡≡████  ████████████≡≡████
    """
}

test "a shut hatch, a stopped fan and crumbs can be seen without color" {
  var game = small_game()
  for _ in 0..7 { game.act(:move(:east)) }
  game.act(:work_hatch)
  game.act(:work_fan)
  game.act(:crumble)
  expect picture(game).contains("▓▓──@⠄") and picture(game).contains("><")
}

test "a lost game shows where the hole was" {
  var game = small_game(reserve_cells: 1)
  while game.outcome() is none { game.tick() }
  expect picture(game).contains("██!!████LAB")
}

test "crumbs in one character share it" {
  crumbs = [Crumb { x: 0, y: 0 }, Crumb { x: 1024, y: 4095 }, Crumb { x: 2048, y: 4096 }]
  expect braille_dots(crumbs) == Map.of_pairs([((0, 0), u8(0x81)), ((1, 1), u8(0x01))])
}
