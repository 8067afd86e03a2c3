// One run of the game: the station that's being searched, and the way from one to the next.
import ./game { Game }
import ./level as levels { Level }

pub type HelpPage = basics | storm

// Time only passes while playing.
pub type Mode = briefing(HelpPage) | playing | confirming_quit | closing

// A station that was won, with the figures that it ended on.
pub data Win {
  level: Level,
  seed: u32,
  ticks: Size,
  tanks_percent: Size,
  crackers: Size,
  misses: Size,
}

pub data App {
  level: Level,
  seed: u32,
  game: Game,
  mode: Mode = :briefing(:basics),
  wins: List<Win> = [],
  losses: Size = 0,
}

pub fn App.new(level: Level, seed: u32) -> App {
  App { level, seed, game: levels.start(level, seed) }
}

// Once a game is over, starts a new station, which is a level up after a win. A win at the last
// level ends the run instead.
pub fn App.move_on(edit self) {
  outcome = @game.outcome() else return
  match outcome {
    :lost => @losses += 1
    :won => {
      @record_win()
      if @level == levels.last {
        @mode = :closing
        return
      }

      @level += 1
      if @level == levels.first_storm { @mode = :briefing(:storm) }
    }
  }

  @seed = @seed +% 1
  @game = levels.start(@level, @seed)
}

fn App.record_win(edit self) {
  @wins.push(Win {
    level: @level,
    seed: @seed,
    ticks: @game.ticks,
    tanks_percent: @game.tanks_percent(),
    crackers: @game.crackers,
    misses: @game.misses,
  })
}

pub fn App.start_over(edit self) { self = App { ..App.new(1, @seed +% 1), mode: :playing } }
