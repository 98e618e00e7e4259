# Reviews

## 2027-01-09, of 76cb77e

I played the released site in Chromium, by keys, mouse and touch. That included 9,000 random moves
on drawn walls and patchworks in two tabs, checking Drop, marking, Undo, Redo and reloads, and then
that hints finished the wall. I also tried storage that was really full or blocked, a frozen tab,
Back, double presses, held keys, interrupted drags, odd addresses, 50 patchworks, and 20 walls on a
390 × 700 phone. The setter found a puzzle for each of 4,600 seeds. There were no panics, and two
bugs.

### Bug 1: about two hard patchworks in five need no reading on

- **Input.** Open `?wall=hard-0`, and play as How to play says, with no Suppose. Fill in every tile
  and note that the chart gives, including the notes of glances that have no place. Then find a
  glance with just one place where no card has a cross, put it there, paint in its notes, and
  repeat. That puts G at row 5, column 4, and then C at 1, 1, D at 4, 5, E at 3, 3, F at 1, 5 and I
  at 4, 1.
- **Right answer.** At some point no glance should be down to one place, so that the player has to
  try one and read on. README.md has "Every hard patchwork has one answer, and needs reading on"
  among the rules that must always hold.
- **What it did.** The wall was solved with no trial, and nothing was ever painted from a place that
  was in doubt. A hint before each of the six placings said "only one place where nothing clashes",
  and none said to read on. hard-3 went the same way. On hard-2, a hint said that H's other places
  "clash once you read on from them", when each of them already had a cross. A script that plays
  like this solved 78 of hard-0 to hard-200, and also wall 9, which teaches trials, and walls 11
  and 12.

### Bug 2: after a failed save, a patchwork is erased when there's room to keep it

This loses work, but it takes a full list, full storage and two tabs.

- **Input.** Paint red once on each of small-1 to small-50, in order. Open small-51 in one tab and
  small-50 in another. With storage full, paint red in the first, which says that it couldn't save.
  Make room, and solve small-50 in the second, where Walls now lists 49, ending with small-1. Then
  paint cyan in the first.
- **Right answer.** Walls should list 50, with small-1 still last. Its work was safe in storage
  until that last move, when just 49 other patchworks were unfinished. README.md says that it's
  "dropped only when 50 other unfinished ones are more recent".
- **What it did.** Walls lists 49, and small-1 opens with no work. Starting over on small-50, in
  place of solving it, has the same result.

### For the owner to decide

Each of these follows README.md or lies outside its rules, but could hurt a player. I saw them all.

- **Erasing by hand takes the notes too.** On wall 9 after nine hints, note C's nine colors, put C
  at row 4, column 5, and paint them in. D gets a cross. Erase those nine tiles with C chosen, and
  lift C off. All nine notes are gone, and only Undo brings them back.
- **Unsaved work is replaced without a word.** With storage full, paint five tiles on wall 1. Make
  room, and paint one in a second tab. The first tab's five vanish, Undo is off, and it says only
  that changes couldn't be saved.
- **A slip on a new patchwork costs the oldest one.** With 50 unfinished, paint a tile on another
  and Undo. Walls lists 49, and the oldest is gone for good.
- **A tab from before Mark place changes what Drop gives back.** On wall 9, mark a place for E,
  Suppose C, and unmark E's place. Paint on wall 1 in a tab that still runs 25c1206. Drop then
  doesn't bring E's mark back.

## 2027-01-09, a second review, of d71a8f2

The code is the same, so I looked where the review above didn't, in the released site in Chromium.

- A solver of my own read the 12 drawn walls and 88 patchworks from the page, taking the glances
  from their pixels, and searched every path. Each had one answer. Entering it won at the last tile
  and no sooner, with the right jumps and tally.
- I tried 13 screens from 320 × 568 to 1920 × 1080, high contrast, other keyboard layouts, keys
  behind dialogs, the stare, leaving a wall in mid-replay, and a restart of the browser's graphics.
- I tried a page that Back restores, a save that's cut short, and closing a tab that couldn't save.
  With 69 well-filled patchworks saved, a move takes about 0.05 s. Two tabs then lost a save when
  they moved 20 ms apart, and none at 50 ms.

There were no panics, and two more bugs. Neither loses painted work. Bugs 1 and 2 are still open.

### Bug 3: the pictures go blank when the browser's graphics restart, and some stay blank

A browser restarts its graphics after a driver reset, and a phone may do so to free memory.

- **Input.** Open wall 9, and follow two hints. Restart Chromium's graphics process, as the DevTools
  command `Browser.crashGpuProcess` does. Wait five seconds, and follow two more hints.
- **Right answer.** The page is drawn again once the browser restores its canvases, which it did.
  SPEC.md has the player work from the glances and a displayed chart.
- **What it did.** The wall, the chart, the bench, all seven glances' cards and all seven paints went
  blank, with no message. Moves brought back the wall, the chart and the bench. The cards stayed
  blank until another wall was opened, and the paints stayed blank even then, until a reload.

### Bug 4: a page that missed Start over on a patchwork brings the cleared work back

- **Input.** In one tab, open `?wall=small-7` and follow three hints. Enter the address
  `?wall=small-8`. From Walls, choose Small patchwork 7, and Start over and agree. Go Back to
  small-8, paint red, and Undo. Go Back again, to small-7, and follow a hint.
- **Right answer.** small-7 is clear, so the hint leaves 1 tile painted. That's what happens without
  the paint and Undo on small-8, and on wall 3 in place of small-7. README.md says that a tab which
  has missed another's work shows that work and doesn't make its move, and that Start over "never
  asks about work that's gone".
- **What it did.** Back showed the three cleared tiles, and pressing Start over asked about them.
  The hint saved them again without a word, and Walls listed 4 tiles painted. Starting over on
  small-8, in place of the Undo, has the same result. So does a second tab that's frozen meanwhile.

### For the owner to decide

I saw each of these.

- **A large patchwork gives away the hard one with its number.** large-4711 and hard-4711 have the
  same 49 colors, as did all 22 pairs that I tried. Five pairs had the same path too.
- **A damaged save is set aside without a word.** Solve wall 1, cut five characters off `progress`
  in storage, and reload. Every wall is fresh, and no notice says why. The old text is kept as
  `progress.unread`, but the page has no way back to it.
- **The letter keys do nothing on a Russian keyboard layout.** I tried H, N, O and B. Ctrl+Z works.
- **On a phone, the notice of a failed save covers a trial's buttons.** On wall 12 at 390 × 700,
  Dismiss lies over Rule out until the page is scrolled, and each failed save brings it back.
- **On a small phone, the stare's dot jumps just as the colors go.** On wall 1 at 360 × 640 it moves
  13 pixels, while the player is told to keep their eyes on it. At 390 × 700 it moves 3.
