// What the game says to the player. The labels of the gauges, keys and symbols are the view's.
import ./app { HelpPage }
import ./breathing { max_dizziness }
import ./game { Event, Game, ticks_per_second }

const news_ticks = 4 * ticks_per_second

pub type Tone = plain | good | urgent

pub const quit_question = "Paused. Press Q again to quit, or any other key to go on."

pub fn too_small(min_columns: Int, min_rows: Int) -> Text {
  "Paused. The game needs {min_columns} columns and {min_rows} rows. Q quits."
}

const basics_help = """
  The station is losing air through holes too small to see. You have a patch
  kit and one packet of crackers. Patch every hole before the tanks run out.

    Arrows or WASD   Move along the handrails.
    Space            Crumble a cracker. The crumbs go where the air goes.
    F, H             Stop or start a fan near you, or shut or open a hatch.
    M                Stop or start all the fans, from anywhere in TANKS.
    P                Patch the wall right beside you. It takes 4 seconds,
                     plus 4 for each earlier miss on this station.
    O                Clear a dizzy head with a whiff of air: 1% of full tanks.
                     You get 3 a station. It won't work in a sealed module.

  Fans sweep crumbs into the vents. Stop a module's fan and shut its hatches,
  then patch where the crumbs vanish. If they hang still, it has no leak.

  Still air goes stale and tints the floor. Gray is a warning, purple makes
  you dizzy, and red does it faster. If you faint, the alarm opens every
  hatch and starts every fan, and the tanks drain while you're out.
  """

const storm_help = """
  From level 6 on, you're in a meteor storm. A meteor strikes every 45
  seconds, or within 5 once you've mended the only leak. The top row shows
  how many are due, and the time to the next.

  Each one opens a hidden hole. It may be in any module, even one that you've
  searched or sealed, and you can't patch it ahead of time. You win once every
  meteor has struck and every hole is patched.

  To search the whole station at once, follow the draft:

    1. Leave the hatches open, and press M in TANKS to stop every fan. Now the
       air only moves from the tanks' outlet, marked O2, to the holes.
    2. Crumble a cracker by the outlet, follow the crumbs through the hatches,
       and patch where they vanish. If they split up, each trail has a hole.
    3. Press M in TANKS again before the air goes stale. If any fan is
       stopped, it starts them all. If you get dizzy on the way, press O.

  If you lose a long trail, pick it up again with another cracker.
  """

pub table help(page: HelpPage) -> Str {
  :basics => basics_help
  :storm  => storm_help
}

pub table help_prompt(page: HelpPage) -> Str {
  :basics => "Press any key to play, Tab for meteors and drafts, or Q to quit."
  :storm  => "Press any key to play, Tab for the keys and stale air, or Q to quit."
}

pub const closing_news = "The storm has passed, and the station is airtight. Well done!"
pub const closing_prompt = "Press N for a fresh run from level 1, or Q to quit."

pub const closing_columns: List<Text> = [
  "Level", "Seed", "Time", "Tanks left", "Crackers left", "Misses",
]

pub fn stations_lost(losses: Size) -> Text { "{losses.with_noun("station", "stations")} lost." }

// The one thing that the player most needs to know now.
pub fn status(game: Game, is_last_level: Bool) -> (Tone, Text) {
  if game.outcome() is some(outcome) {
    next = if is_last_level { "see your run" } else { "next station" }
    return match outcome {
      :won => (
        :good,
        "Airtight in {clock(game.ticks)}, with {game.crackers.with_noun("cracker", "crackers")} left to eat! Enter: {next}",
      )
      :lost if game.station.leaks.is_empty() =>
        (:urgent, "The tanks are empty, and the storm isn't over. Enter: try another station")
      :lost =>
        (:urgent, "The tanks are empty. !! marks what you missed. Enter: try another station")
    }
  }

  if game.news is some((event, at))
      and game.ticks - at < news_ticks
      and (game.activity is :free or event is :meteor_struck) {
    return describe(event, game)
  }

  match game.activity {
    :patching(left) => (:plain, "Patching... {left.ceil_div(ticks_per_second)}")
    :fainted(left) => (
      :urgent,
      "You've fainted! The alarm opens the hatches and starts the fans... {left.ceil_div(ticks_per_second)}",
    )
    :free => warning(game)
  }
}

fn warning(game: Game) -> (Tone, Text) {
  inhaled = breathing.sample(game.air, game.mechanic.cell())
  if not inhaled.is_thin() and not inhaled.is_stale() { return (:plain, "") }
  if game.dizziness > max_dizziness / 2 {
    return (:urgent, "Your head is swimming. Get to fresh air!")
  }

  (:plain, "The air here is getting {if inhaled.is_thin() { "thin" } else { "stale" }}.")
}

fn describe(event: Event, game: Game) -> (Tone, Text) {
  match event {
    :crumbled => (:plain, "Crunch. Watch where the crumbs go.")
    :packet_empty => (:urgent, "The packet is empty.")
    :hatch_shut => (:plain, "The hatch clangs shut.")
    :hatch_opened => (:plain, "The hatch swings open.")
    :in_hatchway => (:plain, "Get out of the hatchway first.")
    :no_hatch_in_reach => (:plain, "There's no hatch within reach.")
    :fan_stopped => (:plain, "The fan winds down.")
    :fan_started => (:plain, "The fan whirs up.")
    :no_fan_in_reach => (:plain, "There's no fan within reach.")
    :all_fans_stopped => (:plain, "The master switch stops every fan.")
    :all_fans_started => (:plain, "The master switch starts every fan.")
    :no_switch_in_reach => (:plain, "The master switch is in TANKS.")
    :no_hull_in_reach => (:plain, "Move next to a wall to patch it.")
    :patched(kind) => (:good, "The patch sucks tight over a {kind.name}!")
    :patch_missed => (
      :urgent,
      "The patch floats off. There's no hole here. The next will take {game.patch_seconds()} seconds.",
    )
    :whiff_taken => (:good, "A whiff of fresh air clears your head.")
    :whiff_refused(:none_left) => (:urgent, "You have no whiffs left.")
    :whiff_refused(:not_dizzy) => (:plain, "You aren't dizzy, so you don't need a whiff.")
    :whiff_refused(:tanks_too_low) => (:urgent, "The tanks are too low for a whiff.")
    :whiff_refused(:sealed_in) =>
      (:urgent, "A whiff can't get into a sealed module. Open a hatch first.")
    :woke => (:plain, "You come to, with a headache.")
    :meteor_struck => (:urgent, "Bang! A meteor has holed the station.")
  }
}

pub fn clock(ticks: Size) -> Text {
  seconds = ticks / ticks_per_second
  "{seconds / 60}:{(seconds % 60).zero_pad(2)}"
}

expect clock(65 * ticks_per_second + 1) == "1:05"
