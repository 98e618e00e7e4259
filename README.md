# Tiles Behind the Afterimage

This is a puzzle that you play in a browser. Staring at a tile leaves its opposite color floating
over the next thing you see. You get several small glances at a tiled wall, each tinted by the ghost
of the one before, and you use a mixing chart to work out the wall's true colors and where each
glance landed.

There are twelve drawn walls, which get harder, and patchworks without end: small, medium, large and
hard. A solved wall shows the jumps that you found, replays the eye's journey, and can be seen as a
real afterimage.

## Solve your first wall

With Stet and Node 22.15 or later, run this in the project's folder.

    stet run --watch

1. Open <http://127.0.0.1:8080/?wall=1>. The four pinned tiles are true, and the cursor is on the
   top left tile. The page says "The green tile left a magenta ghost, and you saw cyan."
2. Click the cyan disc in the chart's lit row. It's in the red column, so the tile is painted red,
   and the cursor moves on.
3. You can read the rest in the same way, or use the paints under the wall. Paint yellow, yellow and
   green, which explains glances A and B.
4. Click **Go to glance C**, and paint blue and magenta.
5. Click **Go to glance D**, and paint green and cyan.

The wall is solved. The page gives its title, Ribbon, and says "You recovered 8 tiles, from 4
glances and 4 true tiles." From a fresh wall, the keys `2 3 3 4 n n 6 7 n 4 5` do the same.

## How to play

Choose a glance, and the bench shows it as a sum: the tiles that you'd just left, their ghost, the
tiles that you landed on, and what you saw. Where one tile of a mixture is known, the chart lights
its row or column, which a narrow screen repeats under the wall. Pick the color that you saw there,
and the other tile is painted.

A "?" is an unknown jump, and that glance's colors are notes until it has a place. Press the wall
where they fit, drag the frame if need be, and paint the notes in. If several places fit, try one.

- **Suppose** (S) begins a trial of the chosen glance's place. Until it ends, that glance and those
  joined to it stay put, hints are off, and the tiles that it paints look tentative.
- **Read on** (R) paints what the chart tells from the wall, a tile at a time, from the earliest
  glance and in reading order. It stops once a card has a cross, or nothing's left.
- **Keep** (K) makes the trial's work ordinary, and so does solving the wall. **Drop** (D) puts
  everything back. **Rule out** (X) drops the trial, lifts the glance and marks its place.
- **Mark place** (B) marks where the chosen glance is, if it's placed and can be moved, and leaves
  it there. On a place that has a mark, the button is **Unmark place**. **Clear marks** (M) works
  outside a trial.

Each of these is one move for Undo. A mark shows while its glance, or one joined to it, is chosen.
It's only a reminder, though a hint points out one that's on the true place.

A hint points out a mistake, or else says where to look, and a second press makes the step. If a
glance is down to one place with no cross, counting your notes, a hint that places a glance names
such a one. Everything works by keyboard too, and "How to play" on the page lists the keys.

A wall's address names its puzzle, so you can share it. The browser keeps your work, with its trial
and marks, on each drawn wall, on the 50 unfinished patchworks that you last moved on, and on the
last 20 solved ones. Walls lists the unfinished ones, latest first.

## The rules that must always hold

1. Every mixture comes from the one fixed chart, and each color has a symbol of its own.
2. Every puzzle has just one answer, for its path as well as its colors, and never takes a guess. So
   its true tiles rule out a wholesale shift of colors.
3. Every tile to be solved appears in at least one glance.
4. Every hard patchwork that Walls or Next wall deals needs reading on, even with every note taken.
5. Dropping a trial restores exactly the work that it began with, whatever happened in between.
6. Read on paints only what the chart forces from the wall on show, and never consults the answer.
   If all the work is right, so is all that it paints.
7. Mark place and Unmark place add or remove that one mark, and change no tile, note, place or other
   mark. The page responds in the same way on the true place as on a false one.
8. An unfinished patchwork's work is dropped only when 50 other unfinished ones are more recent, and
   a drawn wall's work never is.
9. While there's room, every move is saved, and no save erases another tab's work that the player
   hasn't seen.
10. Start over clears only the work that the player agreed to clear, so its question closes if that
    work changes. What it cleared comes back only by Undo. A page that missed it, in a frozen tab or
    behind Back, follows it by its next move at the latest.

## What was decided where the brief is silent

**The puzzle.** A ghost is the opposite of the *true* tile that the eye just left, and lasts for one
glance. The eye begins with a stare at a given place, of which only the ghost is remembered, so
every view is tinted and it takes pinned tiles to fix the colors. There are six hues and gray.
Opposites cancel to gray, and two hues that flank a third mix to it. The rest of the chart is
make-believe, so that each color comes once in every row and column. The stare at the end has no
symbols, since they'd spoil the illusion.

**Hard patchworks.** These have 3 × 3 glances and six unknown jumps. About two in five, such as
hard-0, can be solved by notes alone, so they aren't dealt, though they open by address and from the
unfinished list. Next wall goes to the next higher number that needs reading on, and round to 0
after the last.

**Playing.**

- Any move, a hint or one of the game's keys ends a drag, and doesn't put the glance down. So Mark
  place and Unmark place are then about the place that the glance goes back to.
- Painting or erasing a cell of a glance replaces that cell's note. Other glances' notes on the same
  tile stay under the paint, and go only if the tile is erased while it's blank.
- A held key acts once, except for the arrows, N, P, Undo and Redo.
- A tile is tentative if its color isn't the one that it had at Suppose, so one that's erased and
  painted the same again looks ordinary.
- A cross that comes from a note stops Read on too. When Read on paints up to a cross it turns to
  that glance, and Rule out turns to the supposed one.
- A mark belongs to all the glances that are joined. Clear marks clears it for them all, ruling a
  place out twice leaves one mark, and a hint names it by the first of them.
- In a trial, the other glances can be moved, marked and unmarked. Keep keeps those marks, and Drop
  and Rule out put them back as they were at Suppose.
- A phone that's under 736 pixels high leaves out the tagline, to fit the wall with its buttons.

**Saving.**

- A patchwork is unfinished if it has work that doesn't solve it, and opening one isn't a move. One
  with only notes, marks or a placed glance is listed with 0 tiles painted.
- A patchwork that's dropped stays in a tab that has it open, and its next move saves it again.
- If a tab has missed another's work on its wall, its next move isn't made. It shows that work, and
  says why. Pressing Start over counts as a move for that, so it never asks about work that's gone.
- Work that couldn't be saved stays in its tab, even on walls that it has left, and the tab's next
  move saves it all once there's room. If another tab has meanwhile saved work on the same wall,
  that work stands.
- Each save that fails brings the notice back, even if it was dismissed. It drops no patchwork,
  though Walls lists only the latest 50.

## What's proved

`stet prove` proves these of the functions in site/src, for calls that don't panic or run forever.
Only the last is about the page itself. None says what it draws or says, or what the browser stores.

- **Puzzles.** Any two of a mixture's tile, ghost and seen color settle the third. Every puzzle that
  can be played has just one answer, in which each glance is on the wall, follows its given jump and
  shows what the chart says. It keeps rule 3, and no step of the deduction is a guess.
- **Moves.** The board always keeps the true tiles, the start and the given jumps. A glance that can
  be moved lands where it's put if there's room, and none leaves the wall. Painting or erasing a
  cell keeps every other cell's note, except that erasing a blank tile takes the notes on it.
- **Winning.** A mixture earns a cross just when its colors disagree with the chart, and a card
  earns a tick just when the wall explains it. The player wins just when every card has one, which
  is just when the board has the answer's colors and path. Marks make no difference to any of that.
- **Trials and marks.** Drop keeps rule 5 after any painting, erasing, noting, moving, lifting,
  marking or Read on. Rule out is Drop, with the supposed glances lifted and their place marked.
  Read on keeps rule 6, paints only blanks, and goes on until a card has a cross or nothing's left.
  Marking changes just that mark and can't see the answer, and Clear marks takes just those of the
  joined glances.
- **Hints.** A hint never gives a wrong color or place, or calls a right tile, place, mark or
  visible note wrong. It names a wrong mark after every other mistake and before any step. It says
  that a glance has only one place with no clash only if every other earns a cross, and says to read
  on only if that's so of no glance. Following it does what its button offers, and changes no tile
  or place that was right.
- **Saving.** A move records its wall's work and keeps all other work and titles, and saved work is
  loaded just if it fits its wall. Making room keeps rule 8. A tab that couldn't save keeps what
  others have since saved, its own work on the walls that they left alone, and every title, and
  gives up what counts as cleared. A cleared patchwork is listed, and cutting the list short leaves
  in doubt only a page that has missed over 100.
- **Start over** clears work only after the player has agreed to a question. This rests on Stet's
  experimental model of a page.

Three things are checked on every call, and the proofs rest on those checks. The setter isn't
proved, so `Level.of` checks each puzzle, and the page can hold no other kind. Before a hard
patchwork is dealt, the page plays it with notes alone, and passes over it if that solves it.
`Work.new` panics if the player's work doesn't fit the wall, though each move is proved to keep it
fitting.

## What's only tested

`stet test --scripts` runs the tests, some of which need Chromium. Only they cover the following.

- **Puzzles.** The chart matches a table that was worked out by hand. The setter finds a puzzle for
  each drawn wall and for generated seeds, and 24 addresses name their recorded puzzles. For rule 4,
  a slow model of a player with notes solves just the hard patchworks that are passed over.
- **Hints.** Outside a trial there's always a hint until the wall is solved, and following hints
  finishes it from any mess. A hint is for the present board, puts the cursor on what it speaks of,
  and doesn't judge a note that paint hides. When it says to read on, Read on finds the true place.
- **Trials and marks.** Read on matches a slow model, in its order and in stopping at the very first
  cross. A move that solves the wall ends a trial, and painting that doesn't leaves it open. Each
  command is one move, and the page responds alike to a mark on a true place and on a false one.
- **Saving.** The page keeps rules 8 to 10, as tabs play at random, freeze and fill storage. That
  includes telling which patchworks are unfinished, which are the more recent after a merge, and
  which count as cleared, and that a failed save drops none. Earlier versions' saves still open.
- **The page.** Buttons and keys make the right moves, an interrupted drag changes nothing, and the
  keys reach every tile and note. The wall and its buttons fit a 390 × 700 screen.
- **Words and pictures.** Tests read back the words, and the colors, symbols and signs on the
  canvases. No letter, mark or cross covers another, and every picture comes back when the browser's
  graphics restart.

Speed was measured by hand, in Chromium. A hard patchwork opens in about 0.15 s, and in 0.3 s at
worst for hard-0 to hard-200. Dealing one takes about twice as long, and 0.8 s at worst in 60 tries.

## Limits

- A browser that crashes can lose the last minute of saves.
- If two tabs save at nearly the same time, one save may be lost, since a browser has no lock on
  this storage. With 69 patchworks saved, one was lost with moves 20 ms apart, and none at 50 ms.
- Storage lists the last 100 times that a patchwork was cleared, by Start over or by any move that
  left it with no work. A page that has missed more than 100 can't tell whether a patchwork that has
  gone from storage was cleared or dropped, and counts its work as cleared. It keeps unsaved work on
  a patchwork that wasn't in storage when it last looked.
- Emptying storage loses that list, and so does a save in a tab that still runs a version from
  before it. A page that missed Start over before then may not follow it.
- Erasing a glance's cells by hand takes its notes along with the paint, and only Undo brings them
  back.
- When another tab's save replaces work that couldn't be saved, the page doesn't say so, and Undo
  can't bring it back.
- With 50 unfinished patchworks, one move on another drops the oldest for good, even if it's undone.
- A save in a tab that runs a version from before Mark place makes an open trial forget its earlier
  marks. Drop then leaves the marks as they are.
- A damaged save is set aside with no notice, and every wall starts afresh. The text is kept in
  storage as `progress.unread`, but the page has no way back to it.
- A large patchwork has the same colors as the hard one with its number, and sometimes the same
  path, so one gives the other away.
- The letter keys do nothing on a Russian keyboard layout, though Ctrl+Z works.
- On a phone, the notice of a failed save can cover a trial's words and part of its buttons until
  the page is scrolled, and each failed save brings it back.
- On a small phone, the stare's dot jumps just as the colors go, by 13 pixels at 360 × 640.
- Stet's pages are experimental, and this one is tested in Chromium alone.

## The code

The rules are in site/src, with their claims, in files that have no vars or views. Begin with
puzzle.stet, level.stet and work.stet, and with progress.stet for what's saved. setter.stet,
gallery.stet and catalog.stet make the walls. game.stet has the state, and its `carry_out` says how
to add a move. store.stet keeps the state in the browser. The `*_scene` files turn it into layers,
which art.stet and faces.stet paint, and words.stet has what the page says. The tests of saving and
of other tabs are in site/src/saving. `stet release` writes the site to site/dist.

The page uses Stet's look, icons, dialog, toasts, shortcuts and extra/undo. It leaves out
extra/data_table, since the chart is a fixed picture and the unfinished patchworks are buttons in
one order, and extra/gestures, which pans and zooms, where a frame here snaps from tile to tile. It
draws its own notice of a failed save, since the storage slot's doesn't return once it's dismissed.
