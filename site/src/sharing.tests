// Tabs play patchworks at random, with the list full, while storage fills up and tabs are frozen.
// They take the steps of store.stet without a page, so that thousands of games can be tried.
import ./attempt { Attempt }
import ./catalog { WallId }
import ./progress { Progress }
import ./samples { at }

// The two oldest, the latest, and two that are new.
table Patchwork | seed: u32 {
  oldest        | 1
  older         | 2
  latest        | 50
  new           | 51
  newer         | 52
}

fn Patchwork.wall(self) -> WallId { :patchwork(:small, @seed) }

type Move = paint | paint_and_undo | solve | start_over
type Player = ann | bo
data Turn { player: Player, patchwork: Patchwork, move: Move, is_full: Bool, is_heard: Bool }

// `unsaved` has the time and the result of each move that's waiting to be saved.
data Tab {
  seen: Progress,
  progress: Progress,
  has_failed: Bool = false,
  unsaved: Map<Text, (Int, Attempt?)> = Map(),
}

fn Tab.catch_up(edit self, stored: Progress) {
  if @has_failed { @progress.take_in(@seen, stored) } else { @progress = stored }
  @seen = stored
}

// `saved_at` has the time when a move on each wall last reached storage.
data World { stored: Progress, tabs: List<Tab>, saved_at: Map<Text, Int>, time: Int }

fn with_a_full_list() -> World {
  var stored = Progress {}, saved_at = Map<Text, Int>()
  for seed in 1..=50 {
    stored.record(:patchwork(:small, u32(seed)), painted_on(Attempt {}, seed), false)
    saved_at["small-{seed}"] = seed
  }

  World { stored, tabs: List.filled(2, Tab { seen: stored, progress: stored }), saved_at, time: 50 }
}

// Each move paints a tile of its own, so no two leave the same work.
fn painted_on(take work: Attempt, time: Int) -> Attempt {
  work.paint[at(time, 0)] = :red
  work
}

fn World.play(edit self, turn: Turn) {
  @time += 1
  key = turn.patchwork.wall().key()
  edit tab = @tabs[Int(turn.player)]
  tab.catch_up(@stored)
  shown = copy (tab.progress.attempts.get(key) else Attempt {})
  was_solved = tab.progress.kinds.get(key) == :solved
  match turn.move {
    :paint | :solve => @record(turn, painted_on(shown, @time), turn.move == :solve)
    :start_over => if shown != (Attempt {}) { @record(turn, Attempt {}, false) }
    :paint_and_undo => {
      @record(turn, painted_on(shown, @time), false)
      @record(turn, shown, was_solved)
    }
  }

  if turn.is_heard { @tabs[1 - Int(turn.player)].catch_up(@stored) }
}

fn World.record(edit self, turn: Turn, work: Attempt, is_solved: Bool) {
  wall = turn.patchwork.wall()
  edit tab = @tabs[Int(turn.player)]
  tab.progress.record(wall, work, is_solved)
  tab.unsaved[wall.key()] = (@time, if work == (Attempt {}) { none } else { work })
  tab.has_failed = turn.is_full
  if turn.is_full { return }
  tab.progress.tidy()
  earlier = replace(edit @stored, tab.progress)
  tab.catch_up(@stored)
  @expect_no_loss(earlier, replace(edit tab.unsaved, Map()))
}

// A save keeps its tab's moves, unless another tab has played the same wall since. Any other
// unfinished patchwork that it takes from storage has 50 that are more recent.
fn World.expect_no_loss(edit self, earlier: Progress, moves: Map<Text, (Int, Attempt?)>) {
  for key, (time, work) in moves {
    is_overtaken = time < (@saved_at.get(key) else 0)
    if is_overtaken and @stored.attempts.get(key) == earlier.attempts.get(key) { continue }
    @saved_at[key] = @time
    expect @stored.attempts.get(key) == work
  }

  kept = @stored.unfinished().map(it => @saved_at[it.wall.key()])
  expect kept.size == @stored.kinds.count((_, kind) => kind == :unfinished)
  for key, _ in earlier.attempts {
    if @stored.attempts.has(key) or moves.get(key) is some((_, none)) { continue }
    expect kept.count(time => time > @saved_at[key]) == 50
  }
}

test "a patchwork is only dropped for fifty that are more recent, whichever saves fail" (
  turns: List<Turn>,
) {
  var world = with_a_full_list()
  for turn in turns { world.play(turn) }
}
