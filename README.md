# Follow the Crumbs

A space station is losing air through holes too small to see. Crumble crackers, watch them drift, and
patch every hole before the reserve tanks run out.

    stet build
    tmp/main                      # a new station
    tmp/main --level 4 --seed 3   # the same station each time; levels go from 1 to 5

It needs a UTF-8 terminal of at least 80 by 24.

| Key | What it does |
|-|-|
| Arrows or WASD | Move along the handrails |
| Space | Crumble one of your 16 crackers |
| F, H | Work a nearby fan or hatch |
| P | Patch the wall beside you, which takes four seconds even if there's no hole |
| ? or Esc | Pause, and show the help and the station's seed |
| Enter | After a win or a loss, go to a new station |
| Q | Quit. During a game, press it twice |

Fans sweep crumbs into the vents. Stop a module's fan and shut its hatches, and only a leak can move
them: patch the spot where they vanish. Or stop several fans and leave the hatches open, and the crumbs
will lead you from module to module. Either way the air goes stale, and if you linger you'll faint.

## What's proved
- No air appears or vanishes: the station's air, the tanks' and what has leaked always add up the same.
- A module with all its hatches shut and no leak keeps exactly the air that it had.
- A crumb is never in a wall or a shut hatch, and never jumps over one.
- The mechanic is always on a handrail, and never in a shut hatch.
- A game is won just when no hole leaks, and lost just when one does and the tanks are empty. A hole
  leaks until she patches it from beside it.

These rely on checks that run each time a station is made: modules meet only at their own hatches, each
fan, vent and tank outlet is in its own module, and the mechanic starts on a handrail.

## What's only tested
- The currents: that they run from fans to vents and holes, and that crumbs follow them.
- Stale air, fainting, the keys and the screen.
- That handrails reach every hole, and that a patch on a hole mends it.
- That stations can be won. A simulated player who finds holes only by watching crumbs wins a sample
  of them at every level.

## The code
In src/, `layout`, `generate` and `station` make the station. `air` counts the air, `airflow` moves it,
and `crumb` rides on it. `game`, `breathing` and `level` have the rules of play, and `app`, `view`,
`scene` and `messages` put them on the screen.
