// The chart, and the words beside it that say how to read it.
import icons { Icon }
import ./canvas { Clickable }
import ./chart_scene { Lit, chart_scene, lit_for, picked_color }
import ./focus { next_glance }
import ./game
import ./words

pub view Chart() {
  live role = game.focus.role()
  live lit = game.focus.mixture(game.work).map(mixture => lit_for(mixture, @role)) else Lit.nothing

  <div id="chart">
    <Clickable
      scene={chart_scene(@lit)}
      label={words.describe_chart(@lit)}
      on.pick={if picked_color(value, @role) is some(color) { game.paint(color) }}
    />
  </div>
}

pub view Advice() {
  <p id="advice" role="status">{words.advice(game.work, game.focus)}</p>
  if next_glance(game.work, game.focus.number) is some(next) {
    <button class="primary" on.click={game.choose_glance(next)}>
      "Go to {words.glance_name(next)}"
      <Icon name={icons.arrow_right}/>
    </button>
  }
}

pub view Lesson() {
  if game.wall.lesson() is some(lesson) { <p class="lesson">{lesson}</p> }
}

// One button asks for a hint and then follows it, so it keeps the focus.
pub view Hints() {
  live wording = game.hint.map(hint => words.describe_hint(hint))
  live is_off = game.work.attempt.trial is not none

  <div class="hints" class.is-open={@wording is not none} class.is-off={@is_off}>
    <p id="hint" role="status">
      if @is_off {
        "Hints are off in a trial, since they'd give its result away."
      } else {
        {@wording?.0 else ""}
      }
    </p>
    <button disabled={@is_off} on.click={game.take_hint()}>
      <Icon name={icons.lightbulb}/>{@wording?.1 else "Hint"}
    </button>
  </div>
}
