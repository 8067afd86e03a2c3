import /test/controls { go, wait }
import ../samples { small_game }

test "the packet runs out" {
  var game = small_game()
  for _ in 0..17 { game.act(:crumble) }
  expect game.crumbs.size == 16 * crumbs_in_cracker and game.latest() == :packet_empty
}

test "a closing hatch crushes only the crumbs in its way" {
  var game = small_game()
  go(edit game, :east, 5)
  game.act(:crumble)
  go(edit game, :east, 1)
  game.act(:crumble)
  game.act(:work_hatch)
  expect game.crumbs.size == crumbs_in_cracker
  wait(edit game, 1s)
  expect not game.crumbs.is_empty() and game.crumbs.all(each => each.spot().x > 9)
}
