# Notes

## Open questions
- The spec doesn't say what stale air does. Here it makes the mechanic faint for a while, which costs
  time, so empty tanks stay the only way to lose.
- The spec doesn't say how many patches the kit holds. Here it never runs out, and a wrong guess
  costs time.

## Rules that must always hold
1. No air appears or vanishes: every whole unit is in the station, in the tanks or lost through a hole.
2. A module with all its hatches shut and no leak keeps exactly the air that it had.
3. A crumb never crosses a shut hatch or a wall.
4. Crumbs don't lie: they follow air that really moved, so in a still, sealed module they drift to the
   hole, or hang where they are if there's none.
5. The mechanic never leaves the handrails, and is never shut in a hatch.
6. I win only by patching every hole, and lose only when the tanks run out.
7. Every station can be won with its one packet of crackers.
