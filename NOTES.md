# Notes

## Open questions
- The spec doesn't say what stale air does. Here it makes the mechanic faint for a while, which costs
  time, so empty tanks stay the only way to lose.
- Should she faint with every hatch open and every fan running? Here she can, by standing in a corner
  that the fans don't sweep: at level 2, seed 64, it takes 79 seconds. About three stations in ten have
  a corner that makes her dizzy. A lighter breath or faster mixing would end that.
- The spec doesn't say how many patches the kit holds. Here it never runs out, and a wrong guess
  costs time. So a player can win without a crumb, by patching one piece of wall after another: in 86
  of 100 stations at level 1, and in 19 at level 5. A kit with a few spare patches would end that, but
  would add a second way to lose.
- Should shutting the leaks away stop the clock? Here, if she stays with the tanks in two sound modules
  that are open to each other, and shuts out the rest, the tanks last for good, though she can't win
  from there.

## Rules that must always hold
1. No air appears or vanishes: every whole unit is in the station, in the tanks or lost through a hole.
2. A module with all its hatches shut and no leak keeps exactly the air that it had.
3. A crumb never crosses a shut hatch or a wall.
4. Crumbs don't lie: they follow air that really moved, so in a still, sealed module they drift to the
   hole and vanish from its own cell, or hang where they are if there's none.
5. The mechanic never leaves the handrails, and is never shut in a hatch.
6. I win only by patching every hole, and lose only when the tanks run out.
7. Every station can be won with its one packet of crackers.

## Other rules
- The tanks top up the station at one outlet, which shuts while their module is sealed, so that rule 2
  holds there too. Sealing off the tanks or a leak saves the reserve only until the hatch opens.
- A fan draws from its own module's vent, and from its neighbors' while the hatches to them are open.
  Only air from a neighbor is scrubbed, so a sealed module goes stale even with its fan on.
- Air goes stale slowly everywhere, and faster around the mechanic.
- She gets dizzy in air that's over 3.5% stale or under 85% of normal pressure, and recovers in good air.
- A faint lasts 15 seconds, spoils a patch that's under way, opens every hatch and starts every fan.
- A patch that's done at the very moment that she faints still holds.
- News of what she has just done shows for four seconds, in place of any warning about the air. The
  gauges always show.
- A key in the bottom row is lit just when it would do something.
- She reaches a hatch, or her module's fan, from three cells away, and can do nothing else while patching.
- Crumbs go the way that the air does, but faint drafts are sped up so that they can be seen.
- A crumb floats until a vent or a hole takes it, or a closing hatch crushes it.
- Holes are in the modules' outer walls, never at a fitting, and over three cells apart.
- A last patch that would be done at the very moment that the tanks run out is too late.
- A win leads to the next level, as far as 5, and a loss to a new station at the same level. Each station
  comes with full tanks and a full packet.
- The game pauses while the terminal is too small.
