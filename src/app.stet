// One run of the game: the station that's being searched, and the way from one to the next.
import ./game { Game }
import ./level as levels { Level }

pub type HelpPage = basics | storm

pub fn HelpPage.other(self) -> HelpPage {
  if self is :basics { :storm } else { :basics }
}

// Time only passes while playing.
pub type Mode =
  | opening(HelpPage)  // the help, before play has first begun
  | briefing(HelpPage)
  | playing
  | confirming_quit(HelpPage?)  // with any page of help that the question took the place of
  | closing

// A station that was won, with the figures that it ended on.
pub data Win {
  level: Level,
  seed: u32,
  ticks: Size,
  tanks_percent: Size,
  crackers: Size,
  misses: Size,
}

pub data App {
  level: Level,
  seed: u32,
  game: Game,
  mode: Mode = :opening(:basics),
  wins: List<Win> = [],
  losses: Size = 0,
}

pub fn App.new(level: Level, seed: u32) -> App {
  App { level, seed, game: levels.start(level, seed) }
}

// Once a game is over, starts a new station, which is a level up after a win. A win at the last
// level ends the run instead.
pub fn App.move_on(edit self) {
  outcome = @game.outcome() else return
  match outcome {
    :lost => @losses += 1
    :won => {
      @record_win()
      if @level == levels.last {
        @mode = :closing
        return
      }

      @level += 1
      if @level == levels.first_storm { @mode = :briefing(:storm) }
    }
  }

  @seed = @seed +% 1
  @game = levels.start(@level, @seed)
}

fn App.record_win(edit self) {
  @wins.push(Win {
    level: @level,
    seed: @seed,
    ticks: @game.ticks,
    tanks_percent: @game.tanks_percent(),
    crackers: @game.crackers,
    misses: @game.misses,
  })
}

pub fn App.start_over(edit self) { self = App { ..App.new(1, @seed +% 1), mode: :playing } }

// Returns whether to quit now. A game that's under way is paused at the question first.
pub fn App.ask_to_quit(edit self) -> Bool {
  claim result
    == (old @mode is :opening(_) | :confirming_quit(_) | :closing or @game.outcome() is not none)
  claim result or @mode is :confirming_quit(_)
  claim identical(self, App { ..old self, mode: @mode })

  if @game.outcome() is not none { return true }
  match @mode {
    :opening(_) | :confirming_quit(_) | :closing => return true
    :briefing(shown) => @mode = :confirming_quit(shown)
    :playing => @mode = :confirming_quit(none)
  }

  false
}

pub fn App.withdraw_question(edit self) {
  claim @mode is not :confirming_quit(_)
  claim (@mode is :opening(_)) == (old @mode is :opening(_))

  :confirming_quit(help) = @mode else return
  @mode = if help is some(shown) { :briefing(shown) } else { :playing }
}
