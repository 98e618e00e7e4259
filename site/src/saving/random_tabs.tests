// Tabs play patchworks at random, with the list full, while storage fills up and tabs are frozen.
// They take the steps of store.stet and game.stet without a page, so that many games can be tried.
import ../attempt { Attempt }
import ../catalog { WallId }
import ../grid { Spot }
import ../progress { Progress }
import ../samples { at }

// The two oldest, the latest, and two that are new.
table Patchwork | seed: u32 {
  oldest        | 1
  older         | 2
  latest        | 50
  new           | 51
  newer         | 52
}

fn Patchwork.wall(self) -> WallId { :patchwork(:small, @seed) }

type Move = paint | paint_and_undo | solve | start_over | wait_for_fifty_others
type Player = ann | bo
data Turn { player: Player, patchwork: Patchwork, move: Move, is_full: Bool, is_heard: Bool }

// A move that's yet to be saved, with the tiles that Start over or Undo has cleared on the way to
// it.
data Unsaved { time: Int, work: Attempt, cleared: List<Spot> }

// `shown` is the work on the wall that's open, and `looked_at` is when the tab last read storage.
data Tab {
  seen: Progress,
  progress: Progress,
  has_failed: Bool = false,
  open: Text = "",
  shown: Attempt = Attempt {},
  looked_at: Int = 0,
  unsaved: Map<Text, Unsaved> = Map(),
}

// For each wall, the maps have when its last saved move was made, when that reached storage, and
// when a move that left no work last did.
data World {
  stored: Progress = Progress {},
  tabs: List<Tab> = [],
  time: Int = 0,
  moved_at: Map<Text, Int> = Map(),
  saved_at: Map<Text, Int> = Map(),
  cleared_at: Map<Text, Int> = Map(),
  cleared_tiles: Set<Spot> = Set(),
}

// Each move paints a tile of its own, so no two leave the same work.
fn painted_on(take work: Attempt, time: Int) -> Attempt {
  work.paint[at(time, 0)] = :red
  work
}

// A third tab paints on fifty patchworks.
fn World.play_fifty(edit self, first: Int) {
  for seed in first..first + 50 {
    @time += 1
    @stored.record(:patchwork(:small, u32(seed)), painted_on(Attempt {}, @time), false)
    @moved_at["small-{seed}"] = @time
    @saved_at["small-{seed}"] = @time
  }

  @stored.tidy()
}

// The work on the open wall only goes if someone has cleared it.
fn World.catch_up(edit self, me: Int) {
  edit tab = @tabs[me]
  cleared = @cleared_at.filter((_, time) => time > tab.looked_at)
  if tab.has_failed { tab.progress.take_in(tab.seen, @stored) } else { tab.progress = @stored }
  if tab.progress.fate_of(tab.open, tab.seen) != :dropped {
    theirs = tab.progress.attempts.get(tab.open) else Attempt {}
    if theirs == (Attempt {}) and tab.shown != theirs { expect cleared.has(tab.open) }
    tab.shown = theirs
  }

  // What another tab has saved on a wall stands, even over a Start over that couldn't be saved.
  tab.unsaved.retain((key, _) => match @stored.attempts.get(key) {
    some(work) => tab.seen.attempts.get(key) == work
    none => not cleared.has(key)
  })

  tab.seen = @stored
  tab.looked_at = @time
}

fn World.play(edit self, turn: Turn) {
  @time += 1
  (me, key) = (Int(turn.player), turn.patchwork.wall().key())
  if @tabs[me].open != key {
    @tabs[me].open = key
    @tabs[me].shown = @tabs[me].progress.attempts.get(key) else Attempt {}
  }

  @catch_up(me)
  shown = copy @tabs[me].shown
  was_solved = @tabs[me].progress.kinds.get(key) == :solved
  match turn.move {
    :paint | :solve => @record(turn, painted_on(shown, @time), turn.move == :solve)
    :start_over => if shown != (Attempt {}) { @record(turn, Attempt {}, false) }
    :paint_and_undo => {
      @record(turn, painted_on(shown, @time), false)
      @record(turn, shown, was_solved)
    }
    :wait_for_fifty_others => @play_fifty(100)
  }

  if turn.is_heard { @catch_up(1 - me) }
}

fn World.record(edit self, turn: Turn, work: Attempt, is_solved: Bool) {
  (me, wall) = (Int(turn.player), turn.patchwork.wall())
  edit tab = @tabs[me]
  var cleared: List<Spot> = tab.unsaved.get(wall.key())?.cleared else []
  if work == (Attempt {}) { cleared.extend(tab.shown.paint.keys()) }
  tab.unsaved[wall.key()] = Unsaved { time: @time, work, cleared }
  tab.shown = work
  tab.progress.record(wall, work, is_solved)
  tab.has_failed = turn.is_full
  if turn.is_full { return }
  tab.progress.tidy()
  earlier = replace(edit @stored, tab.progress)
  moves = replace(edit tab.unsaved, Map())
  @expect_a_fair_save(earlier, moves)
  @catch_up(me)
}

// A save keeps its tab's moves, unless fifty others have been played since. Any other patchwork
// that it leaves out has 50 that are more recent, and no cleared tile is back.
fn World.expect_a_fair_save(edit self, earlier: Progress, moves: Map<Text, Unsaved>) {
  for key, move in moves {
    if not move.cleared.is_empty() { @cleared_at[key] = @time }
    @moved_at[key] = move.time
    @saved_at[key] = @time
    for tile in move.cleared { @cleared_tiles.add(tile) }
    is_too_old = move.time < (@saved_at.get("small-100") else 0) and not @stored.attempts.has(key)
    expect is_too_old or (@stored.attempts.get(key) else Attempt {}) == move.work
  }

  kept = @stored.unfinished().map(it => @saved_at[it.wall.key()])
  expect kept.size == @stored.kinds.count((_, kind) => kind == :unfinished)
  for key, _ in earlier.attempts {
    if @stored.attempts.has(key) or moves.has(key) { continue }
    expect kept.count(time => time > @moved_at[key]) == 50
  }

  for _, work in @stored.attempts {
    expect work.paint.all((tile, _) => not @cleared_tiles.has(tile))
  }
}

test "work only goes for fifty more recent or for Start over, and what's cleared stays so" (
  turns: List<Turn>,
) {
  var world = World {}
  world.play_fifty(1)
  world.tabs = List.filled(2, Tab { seen: world.stored, progress: world.stored })
  for turn in turns { world.play(turn) }
}
