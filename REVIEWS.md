# Reviews

## 2027-01-09, at 2541c0b
No bug found. Keys below follow a Space to close the guide, and `_` stands for Space.

### What I tried
- About 22,000 random moves on 150 glaciers at 80 by 24: walking, probing, planting, aiming, sleeping,
  and routes with Space, `c` and `o`. Nothing panicked or was cut off, and Space and `o` never fell.
  Each of some 3,300 uses of `o` matched the same keys by hand, and kept its time unless it stopped.
- 1,500 seeds across the range each gave a glacier, with no crevasse of one square. In seeds 0 to 5,999,
  no ice moves two meters a day.
- The built program in a terminal: the ticket's third case, `o` twice, shrinking and growing the window
  in the planner, Ctrl-Z, Ctrl-C, `NO_COLOR`, piped input, bad seeds, and `n` after the largest seed.

### For the owner to decide
These do what the ticket, README.md or NOTES.md says, but could hurt a player.
1. **The planner gives a time with probing that it could know `o` won't keep.** This is the open question
   in NOTES.md. With `--seed 3`, press `kj` 49 times, and then `zkkkllkkwadkwadp`. It says "To the hut:
   8 steps, 0 calm and 6 lapsed, arriving at 13:20, or at 19:20 with probing." `o` stops at 19:10, two
   steps from the hut, before a footprint that lapsed at 15:00. It says "Probe it, or chance it", but
   there's no light to probe. So six hours of probing end in a gamble or a night out, which could end
   the season. Nothing hidden is needed to foresee the stop. Should the planner warn of it?
2. **`o` can use up the way home without warning.** With `--seed 3`, `rkk_kkk_kkk_rz_kkklk` shows "leave
   by 11:44". `p`, three Tabs and `o` reach S at 16:15. After `e`, the way home has five lapsed steps, and
   there isn't the light to probe them. Should the planner say when a route would leave no proven way home?
3. **`c` can fall on calm ice,** as the guide warns. With `--seed 67`, `rkk_kkk_kkk_rz_phhhhkkc` falls
   through an 18 cm bridge. After that survey on seeds 0 to 399, 1 in 41 calm squares hid a crevasse,
   which is just inside README.md's 1 in 40.
4. **`z` at the hut doesn't ask before day 5,** even at 06:00. So `zz` in a new season gives day 3. It
   can't be undone, and a season isn't saved.

### What's called proved
I took out the stop after a fall in `routes.follow`, in a copy. Every claim still held, and only a test
failed. So it's only tested that a fall stops `c`, which would otherwise walk on from the wrong square.

## 2027-01-09, second review, at c0f3419
No bug found. Keys are written as above, and the four points above are still open.

### What I tried
- 300 whole seasons in the built program, against a separate model of the rules, with 256 colors, 16 and
  `NO_COLOR`. All 56,000 screens matched: the map, the clock, the way home, 7,000 plans of up to 64
  steps, and the last map. They reached all four endings, and 244 were wins. The model's shading used
  the program's own formula, so it checks only the drawing of it.
- Odd input: pastes, the mouse wheel, Alt, function keys, capitals, invalid UTF-8, and 4,000 keys at
  once. Terminals from 1 by 1 to 500 by 200, and a hangup, SIGTERM or SIGQUIT during the time-lapse.
- README.md's figures, on seeds that the tests don't use. The eight tested surveys met their limits on
  2,000 glaciers. Of 300 seasons, the computer player won 165 with stakes, 17 by probing and 12 by luck.

### For the owner to decide
5. **Three single rows miss README.md's "fewer than 1 in 40".** It says that of "three or more lines of
   stakes three squares apart". After the ticket's survey, `rkk_kkk_kkk_rz_`, it's 1 in 36 on seeds 0 to
   99, and 1 in 38 on seeds 0 to 9,999, so point 3's 1 in 41 was a lucky sample. I don't count it as a bug,
   since README.md limits its figures to eight ways of planting, and this isn't one. But it doesn't name
   them, so a player can't tell. Should the figure be reworded, or the shading be more careful?
6. **Calm ice at a survey's edge is four times as risky, and looks the same.** In that survey, on those
   10,000 glaciers, 1 in 76 calm squares among the stakes hid a crevasse, and 1 in 19 just outside them.
   The planner treats both alike. One glacier can be far worse: with `--seed 10162`, 9 of 84 calm squares
   hide one, all on or beyond the outermost stakes, and `rkk_kkk_kkk_rz_pkkkkkkkllllc` falls through a
   27 cm bridge. Should the edge be shaded unsure, or the guide warn of it?
7. **The time with probing also ignores a bridge that's already been probed.** Point 1 is about
   footprints, and probing those wouldn't mend this. With `--seed 3`, `kkklwklwslslwlwp` says "arriving at
   13:30, or at 19:30 with probing", over a 62 cm bridge that's known to hold only before 14:00. `o` stops
   short of it at 14:55, and then there isn't the light to probe the way round. The ticket asks for both
   that time and that stop. Should the planner warn of it?
8. **A refused probe advises a night out, one step from the hut.** With `--seed 3`, press `k`, `kj` 78
   times, and `w`. At 19:05 it says "Press z to stop for the night", while the status line says "Hut 5 min,
   leave by 19:55". Taking that advice spends the bivouac, or ends the season, though `z` asks first.
