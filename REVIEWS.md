# Reviews

## 2027-01-09, of 76cb77e

I played the released site in Chromium, by keys, mouse and touch. That included 9,000 random moves
on drawn walls and patchworks in two tabs, checking Drop, marking, Undo, Redo and reloads, and then
that hints finished the wall. I also tried storage that was really full or blocked, a frozen tab,
Back, double presses, held keys, interrupted drags, odd addresses, 50 patchworks, and 20 walls on a
390 × 700 phone. The setter found a puzzle for each of 4,600 seeds. There were no panics, and two
bugs.

### Bug 1: about two hard patchworks in five need no reading on

- **Input.** Open `?wall=hard-0`, and play as How to play says, with no Suppose. Fill in every tile
  and note that the chart gives, including the notes of glances that have no place. Then find a
  glance with just one place where no card has a cross, put it there, paint in its notes, and
  repeat. That puts G at row 5, column 4, and then C at 1, 1, D at 4, 5, E at 3, 3, F at 1, 5 and I
  at 4, 1.
- **Right answer.** At some point no glance should be down to one place, so that the player has to
  try one and read on. README.md has "Every hard patchwork has one answer, and needs reading on"
  among the rules that must always hold.
- **What it did.** The wall was solved with no trial, and nothing was ever painted from a place that
  was in doubt. A hint before each of the six placings said "only one place where nothing clashes",
  and none said to read on. hard-3 went the same way. On hard-2, a hint said that H's other places
  "clash once you read on from them", when each of them already had a cross. A script that plays
  like this solved 78 of hard-0 to hard-200, and also wall 9, which teaches trials, and walls 11
  and 12.

### Bug 2: after a failed save, a patchwork is erased when there's room to keep it

This loses work, but it takes a full list, full storage and two tabs.

- **Input.** Paint red once on each of small-1 to small-50, in order. Open small-51 in one tab and
  small-50 in another. With storage full, paint red in the first, which says that it couldn't save.
  Make room, and solve small-50 in the second, where Walls now lists 49, ending with small-1. Then
  paint cyan in the first.
- **Right answer.** Walls should list 50, with small-1 still last. Its work was safe in storage
  until that last move, when just 49 other patchworks were unfinished. README.md says that it's
  "dropped only when 50 other unfinished ones are more recent".
- **What it did.** Walls lists 49, and small-1 opens with no work. Starting over on small-50, in
  place of solving it, has the same result.

### For the owner to decide

Each of these follows README.md or lies outside its rules, but could hurt a player. I saw them all.

- **Erasing by hand takes the notes too.** On wall 9 after nine hints, note C's nine colors, put C
  at row 4, column 5, and paint them in. D gets a cross. Erase those nine tiles with C chosen, and
  lift C off. All nine notes are gone, and only Undo brings them back.
- **Unsaved work is replaced without a word.** With storage full, paint five tiles on wall 1. Make
  room, and paint one in a second tab. The first tab's five vanish, Undo is off, and it says only
  that changes couldn't be saved.
- **A slip on a new patchwork costs the oldest one.** With 50 unfinished, paint a tile on another
  and Undo. Walls lists 49, and the oldest is gone for good.
- **A tab from before Mark place changes what Drop gives back.** On wall 9, mark a place for E,
  Suppose C, and unmark E's place. Paint on wall 1 in a tab that still runs 25c1206. Drop then
  doesn't bring E's mark back.
