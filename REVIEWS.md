# Reviews

## 2027-01-09, at 2541c0b
No bug found. Keys below follow a Space to close the guide, and `_` stands for Space.

### What I tried
- About 22,000 random moves on 150 glaciers at 80 by 24: walking, probing, planting, aiming, sleeping,
  and routes with Space, `c` and `o`. Nothing panicked or was cut off, and Space and `o` never fell.
  Each of some 3,300 uses of `o` matched the same keys by hand, and kept its time unless it stopped.
- 1,500 seeds across the range each gave a glacier, with no crevasse of one square. In seeds 0 to 5,999,
  no ice moves two meters a day.
- The built program in a terminal: the ticket's third case, `o` twice, shrinking and growing the window
  in the planner, Ctrl-Z, Ctrl-C, `NO_COLOR`, piped input, bad seeds, and `n` after the largest seed.

### For the owner to decide
These do what the ticket, README.md or NOTES.md says, but could hurt a player.
1. **The planner gives a time with probing that it could know `o` won't keep.** This is the open question
   in NOTES.md. With `--seed 3`, press `kj` 49 times, and then `zkkkllkkwadkwadp`. It says "To the hut:
   8 steps, 0 calm and 6 lapsed, arriving at 13:20, or at 19:20 with probing." `o` stops at 19:10, two
   steps from the hut, before a footprint that lapsed at 15:00. It says "Probe it, or chance it", but
   there's no light to probe. So six hours of probing end in a gamble or a night out, which could end
   the season. Nothing hidden is needed to foresee the stop. Should the planner warn of it?
2. **`o` can use up the way home without warning.** With `--seed 3`, `rkk_kkk_kkk_rz_kkklk` shows "leave
   by 11:44". `p`, three Tabs and `o` reach S at 16:15. After `e`, the way home has five lapsed steps, and
   there isn't the light to probe them. Should the planner say when a route would leave no proven way home?
3. **`c` can fall on calm ice,** as the guide warns. With `--seed 67`, `rkk_kkk_kkk_rz_phhhhkkc` falls
   through an 18 cm bridge. After that survey on seeds 0 to 399, 1 in 41 calm squares hid a crevasse,
   which is just inside README.md's 1 in 40.
4. **`z` at the hut doesn't ask before day 5,** even at 06:00. So `zz` in a new season gives day 3. It
   can't be undone, and a season isn't saved.

### What's called proved
I took out the stop after a fall in `routes.follow`, in a copy. Every claim still held, and only a test
failed. So it's only tested that a fall stops `c`, which would otherwise walk on from the wrong square.
