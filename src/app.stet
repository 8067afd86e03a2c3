// One run of the game: the station that's being searched, the way from one to the next, and which
// page is up.
import ./game { Game }
import ./level as levels { Level }

pub type HelpPage = basics | storm

fn HelpPage.other(self) -> HelpPage {
  if self is :basics { :storm } else { :basics }
}

// Time only passes while playing.
pub type Mode =
  // Before play has first begun, there's no game to lose, so Q doesn't ask.
  | help(page: HelpPage, is_before_play: Bool)
  | playing
  // If Q was pressed in the help, its page is kept for `withdraw_question`, which only a terminal
  // that's too small uses. At full size, the question is shown over the game, and leads back to
  // play.
  | confirming_quit(asked_from: HelpPage?)
  | closing

// A station that was won, with the figures that it ended on.
pub data Win {
  level: Level,
  seed: u32,
  ticks: Size,
  tanks_percent: Size,
  crackers: Size,
  misses: Size,
}

pub type App {
  pub readonly level: Level,
  pub readonly seed: u32,
  pub game: Game,
  pub readonly mode: Mode = :help(:basics, is_before_play: true),
  pub readonly wins: List<Win> = [],
  pub readonly losses: Size = 0,
}

pub fn App.new(level: Level, seed: u32) -> App {
  App { level, seed, game: levels.start(level, seed) }
}

// Once a game is over, starts a new station, which is a level up after a win. A win at the last
// level ends the run instead.
pub fn App.move_on(edit self) {
  outcome = @game.outcome() else return
  match outcome {
    :lost => @losses += 1
    :won => {
      @record_win()
      if @level == levels.last {
        @mode = :closing
        return
      }

      @level += 1
      if @level == levels.first_storm { @open_help(:storm) }
    }
  }

  @seed = @seed +% 1
  @game = levels.start(@level, @seed)
}

fn App.record_win(edit self) {
  @wins.push(Win {
    level: @level,
    seed: @seed,
    ticks: @game.ticks,
    tanks_percent: @game.tanks_percent(),
    crackers: @game.crackers,
    misses: @game.misses,
  })
}

pub fn App.start_over(edit self) { self = App { ..App.new(1, @seed +% 1), mode: :playing } }

pub fn App.open_help(edit self, page: HelpPage) { @mode = :help(page, is_before_play: false) }

pub fn App.turn_help_page(edit self) {
  if @mode is :help(page, is_before_play) { @mode = :help(page.other(), is_before_play) }
}

// Leaves the help or the quit question for the game.
pub fn App.play(edit self) { @mode = :playing }

pub spec fn App.is_before_play(self) -> Bool { @mode is :help(_, true) }

// Whether quitting would throw a game away.
pub spec fn App.is_under_way(self) -> Bool {
  not @is_before_play() and @mode is not :closing and @game.outcome() is none
}

// Returns whether to quit now. A game that's under way is paused at the question first.
pub fn App.ask_to_quit(edit self) -> Bool {
  claim result == (old @mode is :confirming_quit(_) or not (old self).is_under_way())
  claim result or @mode is :confirming_quit(_)
  claim identical(self, App { ..old self, mode: @mode })

  if @game.outcome() is not none { return true }
  match @mode {
    :help(_, true) | :confirming_quit(_) | :closing => return true
    :help(page, false) => @mode = :confirming_quit(page)
    :playing => @mode = :confirming_quit(none)
  }

  false
}

// Goes back to wherever the question was asked, and does nothing if it wasn't.
pub fn App.withdraw_question(edit self) {
  claim @mode is not :confirming_quit(_)
  claim @is_before_play() == (old self).is_before_play()

  :confirming_quit(asked_from) = @mode else return
  if asked_from is some(page) { @open_help(page) } else { @play() }
}
