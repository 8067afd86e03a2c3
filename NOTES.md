# Notes

## Rules that must always hold
1. No air appears or vanishes: every whole unit is in the station, in the tanks or lost through a hole.
2. A module with all its hatches shut and no leak keeps exactly the air that it had, until a meteor holes it.
3. A crumb never crosses a shut hatch or a wall.
4. Crumbs don't lie: they follow air that really moved, so in a still, sealed module they drift to the
   hole and vanish from its own cell, or hang where they are if there's none.
5. The mechanic never leaves the handrails, and is never shut in a hatch.
6. She wins only by patching every hole, and never while a meteor is still due. She loses only when the
   tanks run out, however often she misses or faints.
7. A player who follows the crumbs can win every station, storms included, with one packet of 16 crackers.
8. A patch takes four seconds, plus four for each earlier miss on this station, with no ceiling.
9. If she leaves every hatch open and every fan running, stale air never makes her dizzy.
10. A new hole opens only when a meteor strikes, one for each.
11. Nothing but the air and the crumbs tells where a meteor struck, or will strike.
12. She never gets more than three whiffs on a station, or two that are less than two seconds of play
    apart, and a refused O spends nothing.
13. A whiff never takes the last of the tanks' air. For five seconds after it, with no other key and no
    faint, the tanks are at most 1.2 whiffs below those of the same game without it. Within that bound,
    leaks may still empty nearly empty tanks soon after a whiff.
14. No single key quits a game that's under way, which it is from when play first begins, except while
    the station is won or lost and on the closing page. Q asks first then, and otherwise quits at once.
    Alt and a letter are read as Esc and then that letter, so Alt-Q asks too, and at the quit question it
    asks again. The one exception is Ctrl-C, the terminal's interrupt, which ends the program at once.

## Other rules

### Air
- The tanks top up the station at one outlet, which shuts while TANKS is sealed, so that rule 2 holds there
  too. Only a whiff outside it then moves the Tanks gauge. Sealing off the tanks or a leak saves the reserve
  just until the hatch opens. That may be for good, but she can't win by hiding.
- A fan draws from its own module's vent, and from its neighbors' while the hatches to them are open.
  Only air from a neighbor is scrubbed, so a sealed module goes stale even with its fan on.
- Air goes stale slowly everywhere. It goes stale faster around the mechanic while any hatch is shut or
  any fan is stopped. Air that's stale already takes a while to clear, so it can still make her dizzy, and a
  module that was long sealed may make her faint twice running.

### The mechanic
- She gets dizzy in air that's over 3.5% stale or under 85% of normal pressure, and recovers in good air.
- A faint lasts 15 seconds, and the tanks may run out meanwhile. It spoils a patch that's under way, which
  isn't a miss. A patch that's done at the very moment that she faints counts, whether it mends or misses.
- She reaches a hatch, or her own module's fan, from three cells away. M works wherever the screen says that
  she's in TANKS, which includes its tunnels but no hatchway.

### Crumbs, holes and patches
- Crumbs go the way that the air does, but faint drafts are sped up so that they can be seen.
- Holes are in the modules' outer walls, never at a fitting, and over three cells apart, patched or not.
- She can do nothing else while patching. Patching a mended hole again is a miss, and a refused P isn't.
- A last patch that would be done at the very moment that the tanks run out is too late.

### Whiffs
- A whiff pushes the old air away from her at once, so that every cell that's open to hers gains the same.
  From there it's ordinary air, and the outlet's draft may drop until the extra has leaked away.
- A refused O gives the first reason that applies: none are left, she isn't dizzy, the tanks hold no more
  than two whiffs, or her module is sealed. It says nothing while she's patching or has fainted, once the
  game is over, or in the two seconds after a whiff, even if none are left.
- O is refused in every sealed module, leaking or not. A whiff would break rule 2 in a sound one, and if it
  worked in one that leaks, its light would give the hole away (rule 11).

### The storm
- Levels 6, 7 and 8 have 4, 6 and 8 modules, 1, 1 and 2 holes at first, and 2, 3 and 3 meteors. Doing
  nothing there loses in three to five minutes.
- Level and seed alone decide where each strikes. Until then that wall is sound, and a patch on it misses.
- A strike comes before a patch that's done at the same moment. So that patch can mend the new hole, and
  if it mends another, that wasn't the only one leaking.
- A meteor that's due at the very moment that the tanks run out doesn't strike. `!!` marks only the holes
  that were leaking, and there may be none, if the tanks ran out refilling the station between meteors.

### From one station to the next
- A win leads to the next level, as far as 8, and a loss to a new station at the same level. Each station
  comes with full tanks, a full packet, three whiffs, no wait for the first of them and no misses.
- Each new station has the next seed, and 0 comes after 4294967295.
- When a win leads to level 6, the help opens at the page about the storm. A second Enter closes it.
- On the closing page, only Q and N do anything. N starts a fresh run at once, at level 1. Nothing is saved.

### The screen
- News shows for four seconds or until newer news, in place of any warning about the air. A strike's news
  shows even while she's patching or has fainted, and hides other news from the same moment. The gauges
  always show.
- A key is lit just when it would do its own job, so only Q is lit at the quit question.
- The game pauses while the terminal is too small. There the quit question takes the place of the usual
  words, and any key but Q withdraws it, back to the game or the help. At full size, such a key goes on with
  the game, even if she asked from the help. Resizing doesn't withdraw the question.
- A module's name is whole, with plain wall between it and any symbol. It moves aside for a patch or a
  marked hole, but never for a hidden one: along its wall, to the opposite wall, or a cell past a corner.
  If there's still no room, it goes on a plate over the module's floor, and crumbs pass behind it. In the
  narrowest module, six letters fill that plate, and only the handrails set it off from the walls.
