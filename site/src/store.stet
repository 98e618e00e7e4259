// Keeps the player's progress in the browser, where every tab shares it.
import storage
import ./progress { Progress }

const storage_key = "progress"

// `on.outside_change` is told what storage held when this tab last looked.
pub helper store(on.outside_change: Progress) {
  // A slot whose save has failed stops hearing other tabs. So one slot only reads, and one writes.
  live reader = storage.slot(storage_key, Progress {}, on.outside_change: take_in())
  live writer = storage.slot(storage_key, Progress {}, shows_notice: false)

  live stored = @reader.value.with_kinds()

  // `seen` is what storage last held. `progress` is that, with any work that couldn't be saved.
  var seen = @stored
  pub var progress = @stored
  pub var shows_warning = false

  // A tab that was frozen hasn't heard what the others saved.
  pub fn catch_up() { @reader.read_again() }

  fn take_in() {
    now = copy @stored

    // Storage that's been emptied to make room holds nobody's move.
    is_emptied = @reader.found is none
    if is_emptied { @seen = Progress { clearings: @seen.clearings } }
    was = copy @seen
    if @writer.has_failed { @progress.take_in(was, now) } else { @progress = now }
    @seen = now
    on.outside_change(if is_emptied { now } else { was })
  }

  pub fn change(make_change: fn(edit Progress)) {
    catch_up()
    make_change(edit @progress)
    var kept = copy @progress
    kept.tidy()
    @writer.set(kept)
    if not @writer.has_failed { @progress = kept }
    @shows_warning = @writer.has_failed
    catch_up()
  }

  pub fn dismiss_warning() { @shows_warning = false }
}
