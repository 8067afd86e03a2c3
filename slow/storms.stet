// Checks that following the crumbs wins the first 100 storms at each level. This is a script so
// that its 300 games can use every core.
import cores
import /test/player

fn main() {
  seeds = List.filled_by(100, index => index + 1)
  for level in 6..=8 {
    outcomes = cores.map(seeds, seed => player.play(level, seed).outcome())
    if outcomes.find_where(outcome => outcome != :won) is some(index) {
      panic("she didn't win level {level}, seed {seeds[index]}")
    }
  }
}
