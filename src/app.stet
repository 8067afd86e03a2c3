// A sitting at the game: the station that's being searched, and the way from one to the next.
import ./game { Game }
import ./level as levels { Level }

pub type HelpPage = basics | storm

// Time only passes while playing.
pub type Mode = briefing(HelpPage) | playing | confirming_quit

pub data App { level: Level, seed: u32, game: Game, mode: Mode = :briefing(:basics) }

pub fn App.new(level: Level, seed: u32) -> App {
  App { level, seed, game: levels.start(level, seed) }
}

// Once a game is over, starts a new station, which is a level up after a win.
pub fn App.move_on(edit self) {
  outcome = @game.outcome() else return
  if outcome is :won and @level < levels.last {
    @level += 1
    if @level == levels.first_storm { @mode = :briefing(:storm) }
  }

  @seed = @seed +% 1
  @game = levels.start(@level, @seed)
}
