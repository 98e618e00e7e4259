// Keeps the player's progress in the browser, where every tab shares it.
import storage
import ./progress { Progress }

const storage_key = "progress"

pub helper store(on.outside_change) {
  // A slot whose save has failed stops hearing other tabs. So one slot only reads, and one writes.
  live reader = storage.slot(storage_key, Progress {}, on.outside_change: take_in())
  live writer = storage.slot(storage_key, Progress {}, shows_notice: false)

  live stored = @reader.value.with_kinds()

  // `seen` is what storage last held. `progress` is that, with any work that couldn't be saved.
  var seen = @stored
  pub var progress = @stored
  pub var shows_warning = false

  // A tab that was frozen hasn't heard what the others saved.
  pub fn catch_up() { @reader.read_again() }

  fn take_in() {
    now = copy @stored
    if not @writer.has_failed {
      @progress = now
    } else if @reader.found is not none {
      // Storage that's been emptied to make room holds nobody's move.
      @progress.take_in(@seen, now)
    }

    @seen = now
    on.outside_change()
  }

  pub fn change(make_change: fn(edit Progress)) {
    catch_up()
    make_change(edit @progress)
    var kept = copy @progress
    kept.tidy()
    @writer.set(kept)
    if not @writer.has_failed { @progress = kept }
    @shows_warning = @writer.has_failed
    catch_up()
  }

  pub fn dismiss_warning() { @shows_warning = false }
}
