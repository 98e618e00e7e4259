// The buttons that begin and end a trial, and the words that say how it stands.
import ./game
import ./trial { can_suppose }
import ./words

// It takes the focus when one of its buttons goes away, so that Tab goes on from here.
pub view TrialPanel() {
  live is_open = game.work.attempt.trial is not none

  fn suppose() {
    game.carry_out(:suppose)
    if @is_open { Window.focus("read-on") }
  }

  <div class="trial" class.is-open={@is_open} role="group" aria-label="Trial" tabindex="-1">
    if @is_open {
      <div class="orders">
        <button
          id="read-on"
          class="primary"
          title="Paint what the chart tells"
          on.click={game.carry_out(:read_on)}
        >
          "Read on"
        </button>
        <button title="Keep the trial's work" on.click={game.carry_out(:keep)}>"Keep"</button>
        <button title="Put everything back" on.click={game.carry_out(:drop)}>"Drop"</button>
        <button
          title="Put everything back, and mark this place"
          on.click={game.carry_out(:rule_out)}
        >
          "Rule out"
        </button>
      </div>
    } else if can_suppose(game.work, game.focus.number) {
      <button title="Begin a trial of this place" on.click={suppose()}>"Suppose"</button>
    }
    <p id="trial" role="status">
      {words.describe_trial(game.work) else ""}
      if @is_open and game.last_reading is some(report) { " {words.describe_reading(report)}" }
    </p>
  </div>
}
