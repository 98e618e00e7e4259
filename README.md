# Tiles Behind the Afterimage

A puzzle on a 2D canvas. Staring at a tile leaves its opposite color floating over the next thing
you see. You get several small glances at a tiled wall, each tinted by the ghost of the one before,
and you work out the wall's true colors and where each glance landed.

There are twelve drawn walls, which get harder, and patchworks without end: small, medium, large and
hard. A solved wall shows the jumps that were found, replays the eye's journey, and can be seen as a
real afterimage.

    stet run --watch     # serves it at http://127.0.0.1:8080, with Node 22.15 or later
    stet test --scripts  # the page tests and the script need Chromium
    stet prove
    stet release         # writes the site to site/dist

## How to play

- Choose a glance. The bench shows it as a sum: the tiles you'd just left, their ghost, the tiles
  you landed on, and what you saw.
- Where one tile of a mixture is known, the chart lights its row or column. Pick the color that you
  saw there, and the other tile is painted. Pinned tiles are true. A narrow screen repeats the lit
  row or column just under the wall.
- A "?" is an unknown jump. That glance's colors are notes until it has a place. Press the wall
  where they fit, drag the frame if need be, and paint the notes in.
- A hint points out a mistake, or else says where to look. Press it again to have the step made.
  If a glance is down to one place with no cross, counting your notes, a hint that places a glance
  names such a one.

It all works by keyboard too, and "How to play" lists the keys. A wall's address names its puzzle,
so it can be shared.

About two hard patchworks in five can be solved by notes alone, so they aren't dealt. Hard, in
Walls, passes over them, and Next wall goes to the next higher number that needs reading on, going
round to 0 after the last. The easier ones still open by address and from the unfinished list, with
their work.

## Trials and marks

- **Suppose** (S) begins a trial of the chosen glance's place. Until it ends, that glance and those
  joined to it stay put, hints are off, and the tiles that it paints look tentative.
- **Read on** (R) paints what the chart tells from the wall, a tile at a time, from the earliest
  glance and in reading order. It stops once a card has a cross, or nothing's left.
- **Keep** (K) makes the trial's work ordinary, and so does solving the wall. **Drop** (D) puts
  everything back. **Rule out** (X) drops it, lifts the glance and marks its place.
- **Mark place** (B) marks where the chosen glance is, if it's placed and can be moved, and leaves
  it there. On a place that has a mark it's **Unmark place**, and removes just that one.
- A mark shows while its glance, or one joined to it, is chosen. It's only a reminder, though a hint
  points out one that's on the true place. **Clear marks** (M) works outside a trial.

Each of these is one move, and trials and marks are saved as work. These must always hold.

- Dropping a trial restores exactly the work that it began with, whatever happened in between.
- Read on paints only what the chart forces from the wall on show, and never consults the answer. If
  all the work is right, so is all that it paints.
- Every hard patchwork that Walls or Next wall deals has one answer, and needs reading on even with
  every note taken, but never a guess.
- Mark place and Unmark place add or remove that one mark, and change no tile, note, place or other
  mark.
- Marking gives nothing away. The page responds in the same way on the true place as on a false one.

## What's kept

The browser keeps the work on each drawn wall, on the 50 unfinished patchworks that were last moved
on, and on the last 20 solved ones. A patchwork is unfinished if it has work that doesn't solve it,
and opening one isn't a move. Walls lists the unfinished ones, latest first. These must always hold.

- An unfinished patchwork's work is dropped only when 50 other unfinished ones are more recent, and
  a drawn wall's work never is.
- While there's room, every move is saved, and no save erases another tab's work that the player
  hasn't seen.
- Start over clears only the work that the player agreed to clear. If that work changes while the
  question is open, the question closes.
- What Start over cleared comes back only by Undo. A page that missed it, in a frozen tab or behind
  Back, follows it by its next move at the latest.

Work that couldn't be saved stays in its tab, even on walls that it has left, and the tab's next
move saves it all once there's room. If another tab has meanwhile saved work on the same wall, that
work stands. Each save that fails brings the notice back, even if it was dismissed. It drops no
patchwork, though Walls lists only the latest 50.

## Limits

- A browser that crashes can lose the last minute of saves.
- If two tabs save at nearly the same time, one save may be lost, since a browser has no lock on
  this storage. With 69 patchworks saved, one was lost with moves 20 ms apart, and none at 50 ms.
- Storage lists the last 100 times that a patchwork was cleared, by Start over or by any move that
  left it with no work. A page that has missed more than 100 can't tell whether a patchwork that has
  gone from storage was cleared or dropped, and counts its work as cleared. It keeps unsaved work on
  a patchwork that wasn't in storage when it last looked.
- Emptying storage loses that list, and so does a save in a tab that still runs a version from
  before it. A page that missed Start over before then may not follow it.
- Erasing a glance's cells by hand takes its notes along with the paint, and only Undo brings them
  back.
- When another tab's save replaces work that couldn't be saved, the page doesn't say so, and Undo
  can't bring it back.
- With 50 unfinished patchworks, one move on another drops the oldest for good, even if it's undone.
- A save in a tab that runs a version from before Mark place makes an open trial forget its earlier
  marks. Drop then leaves the marks as they are.
- A damaged save is set aside with no notice, and every wall starts afresh. The text is kept in
  storage as `progress.unread`, but the page has no way back to it.
- A large patchwork has the same colors as the hard one with its number, and sometimes the same
  path, so one gives the other away.
- The letter keys do nothing on a Russian keyboard layout, though Ctrl+Z works.
- On a phone, the notice of a failed save can cover a trial's words and part of its buttons until
  the page is scrolled, and each failed save brings it back.
- On a small phone, the stare's dot jumps just as the colors go, by 13 pixels at 360 × 640.
- Stet's pages are experimental, and this one is tested in Chromium alone.

## What was decided where the brief is silent

- A ghost is the opposite of the *true* tile that the eye just left, and lasts for one glance.
- The eye begins with a stare at a marked place. Only its ghost is remembered, so every view is
  tinted, and it takes pinned tiles to fix the colors.
- There are six hues and gray. Opposites cancel to gray, and two hues that flank a third mix to it.
  The rest of the chart is make-believe, so that each color comes once in every row and column.
- Every puzzle has just one answer, for its path as well as its colors.
- Any move, a hint or one of the game's keys ends a drag, and doesn't put the glance down.
- Painting or erasing a cell of a glance replaces that cell's note. Other glances' notes on the same
  tile stay under the paint, and go only if the tile is erased while it's blank.
- A held key acts once, except for the arrows, N, P, Undo and Redo.
- If a tab has missed another's work on its wall, its next move isn't made. It shows that work, and
  says why. Pressing Start over counts as a move for that, so it never asks about work that's gone.
- A patchwork with only notes, marks or a placed glance is unfinished, and is listed with 0 tiles
  painted.
- A patchwork that's dropped stays in a tab that has it open, and its next move saves it again.
- A tile is tentative if its color isn't the one that it had at Suppose. So one that's erased and
  painted the same again looks ordinary, since Drop would leave it so.
- A cross that comes from a note stops Read on too, as it's on a card. When Read on paints up to a
  cross it turns to that glance, and Rule out turns to the supposed one.
- A mark belongs to all the glances that are joined. Clear marks clears it for them all, ruling a
  place out twice leaves one mark, and a hint names it by the first of them.
- In a trial, a glance that isn't on trial can be moved, so its place can be marked or unmarked.
  That's part of the trial's work: Keep keeps it, and Drop and Rule out put the marks back as they
  were at Suppose.
- In the middle of a drag, Mark place and Unmark place are about the place that the glance goes back
  to, since a press ends the drag.
- A hard patchwork has 3 × 3 glances and six unknown jumps.
- A phone that's under 736 pixels high leaves out the tagline, to fit the wall with its buttons.

## The rules that it keeps

These are proved, for calls that don't panic or run forever.

| Rule | Where, in site/src |
|-|-|
| Any two of a mixture's tile, ghost and seen color settle the third. Gray is seen just when the two tiles are alike. Each color names a symbol of its own. | color.stet |
| Each step of the deduction is true of every solution, so none is a guess. | deduce.stet |
| Every puzzle that can be played has a solution, in which each glance is on the wall, follows its given jump, and shows what the chart says. | level.stet |
| It has no other solution. In particular, the true tiles rule out a wholesale shift of colors. | level.stet |
| Each glance shows a color in every cell of its frame, and every tile to be solved is behind one of those. The opening stare doesn't count. | level.stet |
| The player's board always keeps the true tiles, the start and the given jumps. | work.stet |
| However far a glance is dragged, it and those that move with it stay on the wall. One that can be moved lands just where it's put, if there's room, and one that's on trial stays put. | attempt.stet, drag.stet |
| Painting or erasing one cell keeps every other cell's note, except that erasing a blank tile takes the notes that lie on it. It never paints a pinned tile. | work.stet |
| A board counts as solved just when it has the answer's colors and path. | work.stet |
| A mixture earns a tick just when its two colors agree with the chart, and a cross just when they don't. A wall that breaks a rule always earns a cross, and work with no mistake earns none. | work.stet |
| A glance's card earns a tick just when the wall explains it, and the player has won just when every card has. | work.stet |
| Drop gives back exactly the work that there was at Suppose, after any painting, erasing, noting, moving, lifting, marking or Read on. Each of those moves is followed by a check that keeps the trial if the wall is solved, and that check is only tested. | trial.stet, attempt.stet, work.stet, reading.stet |
| Rule out is Drop, with the supposed glances lifted and just that place marked. Clear marks takes just the marks of the chosen glance and those joined to it. Marks make no difference to a cross, a tick or a win. | trial.stet |
| A glance's place can be marked just when the glance is placed and can be moved. A press adds that mark, or removes it if it's there, and changes no tile, note, place or other mark. For any other glance it does nothing. Marking can't see the answer, but that the page responds alike on a true place and a false one is only tested. | trial.stet |
| Read on only paints blank tiles, and can't see the answer. Any other colors there would clash with the wall on show, and if that wall is right, so is all that it paints. It paints nothing if a card has a cross, and otherwise goes on until one has or nothing's left. Its order, and stopping at the very first cross, are only tested. | reading.stet |
| There's no hint in a trial. A mark is only called wrong if it's on the true place, after every other mistake and before any step. Following that hint removes that mark alone, and no other hint removes one. | hint.stet |
| A hint never gives a wrong color or place, and never calls a right tile, place or note wrong. If it says that the notes are right, they are. For notes, that's proved just of those that show. One that a painted tile hides isn't judged, which is only tested. | hint.stet |
| If a hint says that a glance can tell you a tile, the other tile of that mixture is known. If it says that a glance has only one place where nothing clashes, putting it in any other earns a cross, counting the player's notes. It only says to read on if that's so of no glance. | hint.stet, noting.stet |
| Following a hint does what its button offers. It changes no tile or place that was right, and what it does change ends up right or blank. The only note that it takes away is one that it called wrong. | hint.stet |
| A move records its wall's work, and a drawn wall's title if it's solved, and makes that wall the most recent. It keeps the work on every other wall, and the list of solved ones. Saved work is loaded if it fits its wall, and what's loaded always fits. | progress.stet |
| Making room for a save alters no work, and drops none from a drawn wall. It drops an unfinished patchwork only if it keeps 50 more recent unfinished ones. Telling which are unfinished, and that nothing's dropped unless the save succeeds, are only tested. | progress.stet |
| A tab that couldn't save keeps what other tabs have since saved, its own work on the walls that they left alone, and every title. It gives up work that they've cleared, or that has gone when it can't tell why. Which patchworks it then takes for the more recent is only tested. | progress.stet |
| A move that clears a patchwork is listed, so that no page which missed it takes that patchwork for a dropped one. Adding to the list hides nothing on it. Cutting it short misleads no page, and leaves in doubt only one that has missed over 100. That nothing else alters the list, that a page acts on it, and that a clearing which couldn't be saved is listed later, are only tested. | clearings.stet, progress.stet |
| Start over only clears work after the player has agreed to a question. That rests on Stet's experimental model of a page. That it's the same work as was asked about is only tested. | app.stet |

But for the rule on Start over, the proofs stop at those files' answers. None says what the page
does with a click or a key, what it draws or says, or what the browser stores.

Three rules are checked at run time, on every call.

- The setter isn't proved. It drafts puzzles, and `Level.of` checks each one, by deducing it and
  seeing that its glances are whole and cover its tiles. What's proved is that a puzzle which passes
  has the properties above. The page can hold no other kind.
- Before a hard patchwork is dealt, the page plays it with every note taken and no reading on, and
  passes over it if that solves it. It's proved that `deal` and `WallId.next` give none that skips
  this check. That the check plays as a player would, that no harder one is passed over, and that
  the buttons use it, are only tested.
- `Work.new` checks that the player's work fits the wall, and panics if it doesn't. Each move is
  proved to keep it so, but not that the page makes only those moves.

These are only tested.

- The setter finds a puzzle for each drawn wall and for generated seeds, and its answer is the
  picture that it was set from.
- An address goes on naming the same puzzle, colors and all, for each drawn wall and twelve recorded
  patchworks. Work in today's saved form goes on loading.
- The chart's 49 entries match a table that was worked out by hand.
- Outside a trial, there's always a hint until the wall is solved, and following hints finishes it
  from any mess. A hint puts the cursor on what it speaks of, and names each mistake in words of its
  own.
- The hint on show is the one for the present board, and a cursor that's in no glance is on a tile
  that none covers. Those are `tested claim`s in game.stet, which are checked after every event in
  the page tests.
- From a fresh start, hints solve hard-0 to hard-200, the last hard patchwork and generated ones,
  and say to read on at least once. Each time, several places have no cross, and Read on finds a
  cross in all but the true place.
- A slow model of a player who takes notes is stopped by the hard patchworks that Walls and Next
  wall deal, and solves those that Next wall passes over.
- Read on matches a slow model of its rule. Each trial command is one move, through Undo, a reload
  and a second tab, and solving the wall ends a trial.
- Marking or unmarking is one move too, its button keeps the focus, and a held B acts once.
- On a 390 × 700 screen, the whole wall is in view with the lit row or column, Mark place and a
  trial's buttons.
- An interrupted drag changes nothing.
- The words, the jumps' arrows, and what's drawn. Tests read back from the canvases each color's
  symbol on tiles, tentative tiles, discs, ghosts and notes, and the pins, ticks, crosses, marks,
  frames and cursor. The stare at the end has no symbols, since they'd spoil the illusion.
- No frame's letter, mark or cross covers another, wherever the glances are.
- Every picture comes back without a move when the browser's graphics restart, in a dialog too.
  test/graphics_restart.mjs restarts Chromium's.
- The keys can put the cursor on every tile and every note.
- Two tabs match a model as they play at random, while storage fills and empties.
- With a full list, failed saves and frozen tabs, no patchwork is dropped until 50 are more recent,
  a dropped one stays on screen, and no cleared tile is saved again.
- The patchworks that are kept match two plain queues, of 50 and 20. Walls lists the unfinished ones
  with the right counts, including those that an earlier version saved.
- Start over's question: its focus, the keys, and its closing on Back or another tab's move.
- The rest of saving, Undo, the other keys, and fitting a phone.

How fast a hard patchwork opens was measured by hand, in Chromium: about 0.15 s, as a large one
does, and 0.3 s at worst for hard-0 to hard-200. Dealing one takes about twice as long, since it may
have to try several, and the slowest of 60 took 0.8 s.

## The code

The rules are in the table's files, with puzzle.stet, and have no vars or views. The lemmas about
hints and notes are in site/src/proofs. setter, gallery and catalog make the walls. game.stet has
the state, and store.stet keeps it in the browser. The `*_scene` files turn it into lists of marks,
which art.stet and faces.stet paint, and words.stet has what the page says about it.

The page uses Stet's look, icons, dialog, toasts, shortcuts and extra/undo. It leaves out
extra/data_table, since the chart is a fixed picture and the unfinished patchworks are buttons in
one order, and extra/gestures, which pans and zooms, where a frame here snaps from tile to tile. It
draws its own notice of a failed save, since the storage slot's doesn't return once it's dismissed.
