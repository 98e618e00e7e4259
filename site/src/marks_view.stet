// The list of the chosen glance's marks, and the button that clears them.
import ./game
import ./words

pub view Marks() {
  live listed = words.describe_marks(game.work, game.focus.number)

  <div class="marks" tabindex="-1">
    <p id="marks" role="status">{@listed else ""}</p>
    if @listed is not none and game.work.attempt.trial is none {
      <button class="small" on.click={game.carry_out(:clear_marks)}>"Clear marks"</button>
    }
  </div>
}
