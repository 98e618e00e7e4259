// Keeps the player's progress in the browser, where every tab shares it.
import storage
import ./progress { Progress }

const storage_key = "progress"

// `on.outside_change` is told what storage held when this tab last looked.
pub helper store(on.outside_change: Progress) {
  // A slot whose save has failed stops hearing other tabs. So one slot only reads, and one writes.
  live reader = storage.slot(storage_key, Progress {}, on.outside_change: follow_storage())
  live writer = storage.slot(storage_key, Progress {}, shows_notice: false)

  live stored = @reader.value.with_kinds()

  // `seen` is what storage last held. `progress` is that, with any work that couldn't be saved.
  var seen = @stored
  pub var progress = @stored
  pub var shows_warning = false

  // A tab that was frozen hasn't heard what the others saved.
  pub fn catch_up() { @reader.read_again() }

  fn follow_storage() {
    if @reader.found is none { forget_what_was_stored() }
    was = replace(edit @seen, @stored)
    if @writer.has_failed { @progress.take_in(was, @seen) } else { @progress = @seen }
    on.outside_change(was)
  }

  // Storage that's been emptied to make room holds nobody's move, so the tab goes on as if it had
  // always been empty. The clearings that it listed mustn't pass for ones that are yet to be saved.
  fn forget_what_was_stored() {
    @progress.clearings = @progress.clearings.unsaved(@seen.clearings)
    @seen = Progress {}
  }

  pub fn change(make_change: fn(edit Progress)) {
    catch_up()
    make_change(edit @progress)
    var kept = copy @progress
    kept.tidy()
    @writer.set(kept)
    if not @writer.has_failed { @progress = kept }
    @shows_warning = @writer.has_failed
    catch_up()
  }

  pub fn dismiss_warning() { @shows_warning = false }
}
