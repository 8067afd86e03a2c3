# Reviews

Each review describes the commit that it names. Both bugs below have since been fixed, and the owner has
decided each question, as NOTES.md says.

## 2027-01-08, at 5aa95cd
### Bug: a whiff can empty the tanks at once, and lose a game that she'd have won
- **Input.** Run `tmp/main --level 1 --seed 3`. Press Enter, and then `dddddddddwwp`, which mends the
  puncture. When that's done, press `ssaaaass` to stand at the tanks' outlet. Press M when Tanks reads 9%
  (8:49). When it reads 2% (9:29), her head is swimming and O is lit. Press O.
- **Right answer.** The tanks hold 2.996 cells of air, and a whiff is 1.5. So about 1.5 should be left,
  which is six seconds of this leak, or else O should be refused. The ticket says that a whiff is exactly a
  hundredth of the full tanks, and that it "never takes the last of the tanks' air" (rule 13 in NOTES.md).
- **What it did.** The key takes 1.5 cells, and the other 1.496 are gone within 0.2 seconds: "The tanks are
  empty." Without O they last 12 seconds more, and `wwddddssdddddp` at five keys a second wins at 9:36. She
  also wins if she takes the whiff at the end of that walk. The loss and the win without O were seen both
  in the built program and in a Session.
- **How far it goes.** Within a second of O, the tanks can be 2.4 to 2.7 whiffs lower than in the same game
  without it. That's the worst spot on 12 stations, at each of the eight levels. At 0:55 in the ticket's
  case 2, it's 1.4 whiffs where she stands, 2.1 at the outlet, and under 1.2 in the other modules.

### For the owner to decide
None of these breaks a rule. Each is at level 1, seed 3.
- **Holding O can spend all three whiffs.** Press M at once, and at 0:55 press O three times, 50 ms apart,
  as a repeating key does. She's a trace dizzy again by each press, so all three go in a tenth of a second.
- **O is refused in a sealed module,** which is where the help sends her to search (NOTES.md's open
  question). Press `dddddh`, and O at 0:35. H, O, H gets her the whiff at no extra cost.
- **The Tanks gauge gives no warning while TANKS is sealed.** Press `ddddd`, and H when it reads 15%. Forty
  seconds later it still reads 15%. Press H, and the game is lost in 1.7 seconds.
- **One Q in the help ends a game that's under way.** In play it takes two.

### What else was tried, with nothing found
- At each level, 20,000 seeds and the least and greatest: every station is made, with every hole in reach.
- At each level, the simulated player won all of 200 new seeds, and 50 games of random keys had no panic.
- At each level, 100 stations left alone had good air at every handrail until the end. On 100 more, with
  the fans stopped and whiffs allowed, a crumb from the outlet reached a hole before she fainted.
- In 2,600 modules that were opened and sealed again, 650 of them just after a whiff, crumbs hung still
  just when there was no hole.
- Shutting both leaks away and waiting by the fan in TANKS kept the tanks at 100% for half an hour
  (level 1, seed 4), as NOTES.md allows.
- On a real terminal: sizes from 1 by 1 to 300 by 90, a flood of keys, odd keys, an empty packet and both
  pages of help. Also options out of range, and no terminal.

## 2027-01-08, a second look, at f420ffc
The code is as it was, so the whiff's bug above is still open, and is the worse of the two.

### Bug (minor): at the quit prompt, the bottom row lights keys that don't work
- **Input.** Run `tmp/main --level 1 --seed 3`. Press Enter and `dddddq`, and then H.
- **Right answer.** NOTES.md says that a key in the bottom row "is lit just when it would do something". At
  the prompt, every key there but Q only goes back to the game. So H should be unlit, as NOTES.md has O.
- **What it did.** Arrows, Space, M, H and ? stay lit, while F and P are unlit. H leaves the hatch open, and
  ? shows no help. This was seen in the built program.

### For the owner to decide
Each was seen in the built program.
- **A second Enter throws the closing page away.** Win at level 8, and press Enter twice, 50 ms apart.
  Level 1 is already running, and nothing brings the run's figures back.
- **A faint can end the game at once,** though NOTES.md says that it "never loses the game". At level 1,
  seed 3, press `ddddd`, and H when Tanks reads 15%. She faints 43 seconds later, still at 15%. The alarm
  opens the hatch, and the tanks are empty in 1.5 seconds. It's the tanks that lose it, as rule 6 says, so
  this may only need other words. It's the still gauge from above, but here she presses nothing.
- **A module that was left sealed can make her faint twice running.** NOTES.md only says that such air
  "takes a while to clear". At level 1, seed 3, press `dddddddddwwp`. When that's done, press
  `wdddddhaaaaasssssddd` to seal STORES and stand by a fan. After 400 seconds, press `aaawwwwwdddddhwwwww`
  to go in. With everything open and running, she faints at 3 seconds, wakes at 18 and, if she stays, faints
  again at 29. After only 180 seconds sealed, she faints once, at 10 seconds.
- **Alt-Q ends a running game in one press,** since it's read as Esc and then a Q in the help.

### What else was tried, with nothing found
- Whether the fans drain the tanks as a whiff does, on 60 stations at each level. One M or F in TANKS cost
  under 1% of the tanks within a second, and 40 presses of M in two seconds cost about 2% at most. The
  alarm's opening of a sealed, leaking module overfilled the station by 0.12% of the tanks at most.
- On those stations, open and running, with all but one of the first holes mended, the worst handrail
  leveled off at about 2% stale.
- A cracker from every handrail of 200 sealed, leaking modules. The dots never stood still for over 0.3
  seconds, so none looks sound, and a crumb reached a hole within 21 seconds, before any faint.
- "If they split up, each trail has a hole": in 800 drafts at levels 5 to 8, no crumb entered a dead-end
  module that had no hole, open or due.
- A cleverer guesser, who seals each module, reads Pressure, and only patches in one where it falls. She
  won 6 of the first 100 stations at level 1.
- The names on 4,000 lost stations, each with two patches and its other holes marked.
- On a real terminal: the meteors' clock kept time for 30 seconds of steady keys at level 8, with the whole
  packet crumbled. Also Ctrl-Z and `fg`, Ctrl-S, a hangup, a paste, a capital letter, keys typed while the
  screen is too small, NO_COLOR, LC_ALL=C, and TERM as vt100 and dumb.
