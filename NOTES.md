# Notes

## Rules that must always hold
1. No air appears or vanishes: every whole unit is in the station, in the tanks or lost through a hole.
   No strike changes that.
2. A module with all its hatches shut and no leak keeps exactly the air that it had, until a meteor holes it.
3. A crumb never crosses a shut hatch or a wall.
4. Crumbs don't lie: they follow air that really moved, so in a still, sealed module they drift to the
   hole and vanish from its own cell, or hang where they are if there's none.
5. The mechanic never leaves the handrails, and is never shut in a hatch.
6. I win only by patching every hole, and never while a meteor is still due. I lose only when the tanks
   run out, however often I miss.
7. A player who follows the crumbs can win every station, storms included, with one packet of 16 crackers.
8. A patch takes four seconds, plus four for each earlier miss on this station.
9. If I leave every hatch open and every fan running, stale air never makes me dizzy.
10. A new hole opens only when a meteor strikes, one for each.
11. Nothing but the air and the crumbs tells where a meteor struck, or will strike.
12. She never gets more than three whiffs on a station, and a refused O spends nothing.
13. A whiff never takes the last of the tanks' air, at once or in the moments after it.
14. She never gets two whiffs less than two seconds of play apart.
15. No single key quits a game that's under way.

## Other rules
- The tanks top up the station at one outlet, which shuts while their module is sealed, so that rule 2
  holds there too. Sealing off the tanks or a leak saves the reserve only until the hatch opens.
  That may stop the tanks from draining for good, but she can't win by hiding.
- The Tanks gauge stands still while TANKS is sealed, unless she takes a whiff outside it. When its hatch
  opens, even by the alarm, the tanks make up all that has leaked, and may run out.
- A fan draws from its own module's vent, and from its neighbors' while the hatches to them are open.
  Only air from a neighbor is scrubbed, so a sealed module goes stale even with its fan on.
- Air goes stale slowly everywhere. It goes stale faster around the mechanic while any hatch is shut or
  any fan is stopped. Air that's stale already takes a while to clear, and can still make her dizzy.
- She gets dizzy in air that's over 3.5% stale or under 85% of normal pressure, and recovers in good air.
- A faint lasts 15 seconds, spoils a patch that's under way, opens every hatch and starts every fan.
  It doesn't end the game by itself, but the tanks may run out while she's out.
- A module that was long sealed may make her faint twice running.
- The kit never runs out, and a patch's time has no ceiling.
- A miss is a finished patch that mends nothing, also where she has patched before. A refused P isn't
  one, nor is a patch that a faint spoils. A patch that mends a hole leaves the time as it was.
- A patch that's done at the very moment that she faints still counts, whether it mends or misses.
- News of what she has just done shows for four seconds, in place of any warning about the air. The
  gauges always show.
- A key in the bottom row is lit just when it would do its own job, so only Q is lit at the quit prompt.
- M works wherever the screen says that she's in TANKS, which includes its tunnels but no hatchway.
- She reaches a hatch, or her module's fan, from three cells away, and can do nothing else while patching.
- Crumbs go the way that the air does, but faint drafts are sped up so that they can be seen.
- A crumb floats until a vent or a hole takes it, or a closing hatch crushes it.
- Holes are in the modules' outer walls, never at a fitting, and over three cells apart, patched or not.
- A module's name is whole, with plain wall between it and any symbol. It moves aside for a patch or a
  marked hole, but never for a hidden one: along its wall, to the opposite wall, or a cell past a corner.
  If there's still no room, it goes on a plate over the module's floor, and crumbs pass behind it. In the
  narrowest module, six letters fill that plate, and only the handrails set it off from the walls.
- A last patch that would be done at the very moment that the tanks run out is too late.
- A win leads to the next level, as far as 8, and a loss to a new station at the same level. Each station
  comes with full tanks, a full packet, three whiffs and no misses.
- After a win at level 8, Enter shows the closing page, where only Q and N do anything. N starts a fresh
  run at once, at level 1 with the next seed. Nothing is saved.
- Tab turns the help's page. When a win leads to level 6, the help opens at the page about the storm.
- The game pauses while the terminal is too small. There Q's question takes the place of the usual words,
  and any other key withdraws it, leaving the game or the help as it was. Resizing doesn't withdraw it.
- Q in the help shows the usual quit prompt, from which another key goes on with the game. Alt and a letter
  are read as Esc and then that letter, so Alt-Q asks too, even at the prompt.
- One Q quits before play has first begun, while the game is won or lost, and on the closing page.
- Ctrl-C is the terminal's interrupt, and not a key of the game, so it ends the program without asking.

### Whiffs
- A whiff moves a hundredth of what the full tanks held into her own cell, as fresh air, and her dizziness
  drops to nothing. It takes no time. A faint gives no whiff back.
- It pushes the old air away from her at once, so that every cell that's open to hers gains the same. From
  there it's ordinary air, and the outlet's draft may drop until the extra has leaked away.
- For five seconds after a whiff, with no other key and no faint, the tanks are at most 1.2 whiffs below
  those of the same game without it. Leaks can still empty tanks that were about to run out.
- A refused O gives the first reason that applies: none are left, she isn't dizzy, the tanks hold no more
  than two whiffs, or her module is sealed. It says nothing while she's patching or has fainted, or once the
  game is over.
- For two seconds of play after a whiff, O does and says nothing, even if none are left. Pressing it
  doesn't lengthen the wait, and a new station starts without one.
- O is refused in every sealed module, leaking or not, and rule 2 has no exception for it. If it worked in
  one that leaks, its light would give the hole away (rule 11).
- O works in a hatchway, and while TANKS is sealed with her outside it.
- The key and its count are beside the Dizzy gauge, lit just when O would work, so not at the quit prompt.

### The storm
- Levels 6, 7 and 8 have 4, 6 and 8 modules, 1, 1 and 2 holes at first, and 2, 3 and 3 meteors. Doing
  nothing there loses in three to five minutes.
- A meteor strikes 45 seconds of play after the start, or after the one before. Patching and fainting
  don't stop that clock. Mending the only hole that leaks cuts any longer wait to 5 seconds.
- Level and seed alone decide where each strikes. Until then that wall is sound, and a patch on it misses.
- A strike comes before a patch that's done at the same moment. So that patch can mend the new hole, and
  if it mends another, that wasn't the only one leaking.
- A strike's news shows for four seconds or until newer news, even while she's patching or has fainted.
  News from the same moment isn't newer, so the strike hides it.
- A meteor that's due at the very moment that the tanks run out doesn't strike. `!!` marks only the holes
  that were leaking, and there may be none, if the tanks ran out refilling the station between meteors.
