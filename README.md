# Follow the Crumbs

Follow the Crumbs is a game for the terminal. You're the mechanic of a space station that's losing air
through holes too small to see, and you have a patch kit and one packet of crackers. Crumble a cracker, watch
where the crumbs drift, and patch every hole before the reserve tanks run out.

## Your first hole
You need a UTF-8 terminal of at least 80 columns and 24 rows. Build the game, and start it on a known station:

    stet build
    tmp/main --level 1 --seed 3

1. Press Enter to leave the help. You're the `@` in the module called TANKS, and the top row says
   `Holes left 2`. The clock is now running. To read on in peace, pause with `?`, and go on with Enter.
2. Press M to stop every fan, so that only the leaks move the air. It will slowly go stale, so take less than
   a minute over the rest.
3. Press D nine times. That takes you along the handrail, through the hatch `[]` and into CUPOLA.
4. Press Space to crumble a cracker, and watch the dots for about five seconds. Some of them drift to the
   module's top left corner, and vanish there.
5. Press W twice to reach that corner, and P to patch it. Four seconds later the game says
   `The patch sucks tight over a puncture!`, and the top row says `Holes left 1`.

The other crumbs show the way to the second hole.

## How to play
Run `tmp/main` by itself for a new station at level 1. `--level` starts at any level from 1 to 8, and the same
level and `--seed` always give the same station.

| Key | What it does |
|-|-|
| Arrows or WASD | Move along the handrails |
| Space | Crumble one of your 16 crackers |
| F, H | Work a nearby fan or hatch |
| M | Anywhere in TANKS, start every fan if any is stopped, and otherwise stop them all |
| P | Patch the wall beside you. It takes four seconds, plus four for each earlier miss on this station |
| O | Clear a dizzy head with a whiff of air from the tanks. You get three on each station |
| ? or Esc | Pause, and show the help and the station's seed. Tab turns its page |
| Enter | After a win or a loss, go to a new station. After a win at level 8, see how the run went |
| N | On the closing page, start a fresh run |
| Q | Quit. While a game is under way, even in the help or on too small a terminal, press it twice |

A key's name is lit on the screen while it would work.

**Finding a hole.** Fans sweep crumbs into the vents, which hides the leaks. A module is *sealed* when all its
hatches are shut. Seal one and stop its fan, and only a leak can move the crumbs, so patch the spot where they
vanish. Or stop every fan with M and leave the hatches open, and the crumbs will lead you from the tanks to a
hole. The kit never runs out, but guessing soon makes patches too slow to beat the tanks.

**Stale air.** Either way of searching makes the air go stale, and if you linger you'll get dizzy and faint.
That sets off an alarm, which opens every hatch and starts every fan. With every hatch open and every fan
running, the air stays good.

**Sealing TANKS.** Beware of this. The Tanks gauge stands still, but the station goes on leaking. When the
hatch opens, even by the alarm, the tanks make up all that has leaked, and may run out.

**Whiffs.** A whiff costs a hundredth of what the full tanks held, and freshens the air where you are. It may
stir the crumbs. It works anywhere but in a sealed module, as long as the tanks read over 2%. The count is
beside the Dizzy gauge. O does nothing for two seconds of play after a whiff, but holding it for longer takes
another.

**Meteors.** Levels 6 to 8 are in a meteor storm. Every 45 seconds, or within 5 of your mending the only leak,
a meteor opens a hidden hole, even in a module that you've searched. The top row counts down to the next. You
win once they've all struck and every hole is patched, and a win at level 8 ends the run.

## What's proved
`stet prove` shows that these rules hold on every station, whatever keys are pressed. The mechanic is *free*
when she isn't patching and hasn't fainted. Time passes in *ticks*, 20 to a second, and the air moves in
several *passes* each tick.

**Air**
- No air appears or vanishes: the station's air, the tanks' and what has leaked always add up the same,
  even as a meteor strikes or she takes a whiff.
- A sealed module with no leak keeps exactly the air that it had, until a meteor holes it.
- Any sealed module loses just what its own holes let out. Its air gets no fresher, and no staler than
  its own fumes and the mechanic's breath can make it.
- No air, fresh or stale, passes a wall or a shut hatch, whatever else is open. It only moves between
  open cells that are side by side, or from a vent to a running fan in the same module or beyond an open
  hatch. It only leaves by a hole, and only comes in at the tanks' outlet or as a whiff.
- With every hatch open and every fan running, the air is just as if the mechanic weren't aboard,
  wherever she stands, unless she takes a whiff. That it then stays good is only tested.

**Whiffs**
- O gives a whiff just when the game is on, she's free and dizzy, she has one left, any earlier one was
  at least two seconds ago, the tanks hold more than two whiffs, and she isn't in a sealed module. Otherwise
  it spends no whiff and no air, and she's as dizzy as before.
- She never gets two whiffs under two seconds of play apart. In that time O changes nothing, not even the
  news or the wait.
- A whiff drops her dizziness to nothing, and moves a hundredth of what the tanks started with, rounded
  down to a whole unit, into the station as fresh air. It comes out in her cell, which is left with no less
  air and no more that's stale. No sealed module gains any. It takes no time, and changes no fan, hatch or
  meteor.
- A game starts with three, each whiff uses one, and nothing gives any back.
- As O is pressed, a whiff leaves more in the tanks than it takes. What it costs after that is only tested.

**Currents and crumbs**
- In each pass, the currents out of a cell add up to just the air that it lost.
- What leaves one open cell enters the next. No current crosses a wall or a shut hatch, except out by a
  hole or by a vent that a running fan draws from, or in from a running fan or the tanks.
- A crumb at rest stays put if no current crosses its cell. Any draft through the cell stirs it, however
  faint, and it doesn't set off upwind.
- A crumb is never in a wall or a shut hatch, and never jumps over one. None gets into a sealed module,
  or out of one.
- New crumbs cost a cracker and start in the mechanic's hand. A crumb only vanishes from the very cell
  of a hole or of such a vent, or in a closing hatch. So in a sealed module with its fan stopped,
  there's a hole in the cell where a crumb was last seen.

**The mechanic and the holes**
- She's always on a handrail, and never in a shut hatch. A move takes her exactly one cell if she's free
  and the way is open, and nothing else moves her.
- Whenever she's free and in TANKS, M starts every fan if any is stopped, and otherwise stops them all.
- A faint opens every hatch and starts every fan. Apart from that and M, a hatch or a fan only changes by
  its own key, from three cells away at most.
- A game is won just when no hole leaks and no meteor is due, and lost just when the tanks are empty
  before that. After that nothing in it changes.
- A hole leaks until she patches it from beside it. A patch that she finishes there in time mends it,
  even at the very moment that it opens.
- P starts a patch whenever she's free and beside a wall. It takes four seconds, plus four for each
  earlier miss, unless she faints or the tanks run out first.
- A miss is a finished patch that mends nothing. Nothing else changes their count, and a game starts with
  none.
- She only gets dizzier while the air in her cell is over 3.5% stale or under 85% of normal pressure.
- A station starts with the holes and meteors that were asked for, and all their holes are over three
  cells apart.

**Meteors**
- A new hole opens only when a meteor strikes, one for each. They strike in the order and at the places
  that the station was made with, and no key or patch changes those.
- The wait for a meteor starts at 45 seconds, and again after each strike. It counts down with each tick
  of play, whatever she's doing, and the meteor strikes just as it ends, unless the tanks have run out.
  Only mending the only hole that leaks shortens it, to 5 seconds if it was longer.

**Quitting and starting over**
- The game itself only quits at a Q. Once play has begun, and until the station is won or lost, Q asks
  first, on any page and at any size. Only Q brings up the question, and only Q at the question quits.
  Ctrl-C and signals are outside this, and end the program at once.
- No key drops a run's wins but N on the closing page, and N never opens that page. Other keys leave the
  page as it is, unless they quit.

## What's checked each time a station is made
The proofs rely on these, and the program stops if one fails: modules meet only at their own hatches,
each opening joins two neighboring cells, each fan, vent and tank outlet is in its own module's hull,
each hole, open or due, is in the hull, and the mechanic starts on a handrail.

## What's only tested
`stet test --scripts` tries what follows on some stations, and nothing proves it for the rest.

**Air**
- Air really flows, at the intended speeds, from the fans to the vents and from the tanks to the holes.
- The currents hold no made-up whirl, which would take as much out of each cell as it brings in. Those that a
  tick leaves for the crumbs are the currents of its last pass.
- Stale air collects and clears at the intended pace. Good air clears the mechanic's head, and she faints and
  wakes when she should.
- A station that's left open and running never gets stale enough to make her dizzy. This is tried on random
  stations for two minutes, and on the worst aired ones that are known for ten.

**Whiffs**
- For five seconds after a whiff, the tanks are at most 1.2 whiffs below those of the same game without it.
  This is tried on every handrail of one station at each level, and on random stations with some hatches shut
  and fans stopped.
- Her air is left as fresh as if the whole whiff had been mixed into her cell.
- A refused O gives the right reason.
- Crumbs still settle or find the hole in a module that's sealed just after a whiff.

**Crumbs**
- A crumb that's moving turns with the air, and ends up where it should. In the tests, crumbs are tossed from
  every cell of random stations that were just sealed and stilled. They hang still within three seconds in a
  module with no hole, and all reach a hole within two minutes in any other.

**The keys and the screen**
- Each key and option does its job. For Space, F and H, the proofs only limit what they may do.
- The screen shows the right gauges, news, help and closing page, and a key is lit just when it would work.
- The picture gives no hole or strike away. Names are whole and clear of symbols, and crumbs and handrails
  show with 16 colors.
- Pausing stops the storm, and the screen shows its countdown and each bang.

**Stations and levels**
- A station can be made from any seed. Its handrails reach every hole, and its holes face space and keep clear
  of the fittings.
- Each level has the right number of modules, holes and meteors, its tanks last as long as they should, and a
  win or a loss leads to the right level.
- Stations can be won. A simulated player who finds holes only by watching crumbs wins a sample of them at
  every level. In a storm she follows drafts from the tanks, and wins seeds 1 to 100 at each of levels 6, 7
  and 8. Those 300 storms are slow, so they're run by hand, with
  `stet build slow/storms.stet -o tmp/storms && tmp/storms`.
- Guessing is a poor plan. A player who patches the nearest untried wall wins at most 10 of the first 100
  stations at level 1.

## The code
NOTES.md has the rules that must always hold, and the finer points of the others.

| In src/ | What's there |
|-|-|
| `grid`, `layout`, `station`, `generate` | These describe a station, and make a random one. |
| `air`, `airflow`, `crumb`, `breathing` | These count the air, move it, carry a crumb on it and say how dizzy it makes her. |
| `game` | This plays one station. `act` takes a key's action, and `tick` lets time pass. |
| game/ | Each part of `game` has the promises and the code for one subject: `atmosphere`, `crumbs`, `mechanic`, `meteors`, `patches`, `switches` or `whiffs`. |
| `level`, `app` | These lead from one station to the next. `app` also says which page is up, and when Q asks. |
| `keys` | This says what each key does. |
| `messages` | This has what the game says to the player. |
| `view`, view/ | These run the clock, and draw the three pages, the gauges, the keys' lights and the legend. |
| `scene`, `nameplate` | These draw the map. |
| `main` | This reads the options and takes over the terminal. |

A file's tests are beside it, in the .tests file of the same name, and Q and O have theirs in quit_key.tests and
whiff_key.tests. The tests share a small station in samples.tests, a station's air alone in rig.tests, and a
way to type keys and read the screen in driver.tests. In test/, `controls` waits and walks in a game, `player`
is the simulated player, and the rest are scripts.

That no air passes a wall or a shut hatch is claimed of each of a tick's calls to Air's `move`, `mingle`,
`leak` and `refill`, and of a key's calls to `move` and `refill`. So a new way to move air needs a claim of
its own.
