// The chart, and the words beside it that say how to read it.
import icons { Icon }
import ./canvas { Canvas, Clickable }
import ./chart_scene { Lit, chart_scene, choice_scene, lit_for, picked_color }
import ./focus { next_glance }
import ./game
import ./scene { swatch }
import ./words

live role = game.focus.role()
live mixture = game.focus.mixture(game.work)
live lit = @mixture.map(it => lit_for(it, @role)) else Lit.nothing

pub view Chart() {
  <div id="chart">
    <Clickable
      scene={chart_scene(@lit)}
      label={words.describe_chart(@lit)}
      on.pick={if picked_color(value, @role) is some(color) { game.carry_out(:paint(color)) }}
    />
  </div>
}

// The lit row or column by itself, for a screen that has no room for the chart beside the wall.
pub view LitLine() {
  <div
    id="lit-line"
    role="group"
    aria-label="The chart's lit {if @role == :now { "row" } else { "column" }}"
  >
    if @mixture is some(shown) and @lit != :nothing {
      <figure>
        <Canvas scene={swatch(:seen(shown.seen))} role="img" aria-label={shown.seen.name}/>
        <figcaption>"You saw"</figcaption>
      </figure>
      for choice in @lit.choices() {
        <button
          class="plain"
          aria-label="Pick {choice.seen.name}, which paints {choice.tile.name}"
          on.click={game.carry_out(:paint(choice.tile))}
        >
          <Canvas scene={choice_scene(choice)} aria-hidden="true"/>
        </button>
      }
    } else {
      <p>"The chart's lit row or column shows here, once the mixture's other tile is known."</p>
    }
  </div>
}

pub view Advice() {
  <p id="advice" role="status">{words.advice(game.work, game.focus)}</p>
  if next_glance(game.work, game.focus.number) is some(next) {
    <button class="primary" on.click={game.choose_glance(next)}>
      "Go to {words.glance_name(next)}"
      <Icon name={icons.arrow_right}/>
    </button>
  }
}

pub view Lesson() {
  if game.wall.lesson() is some(lesson) { <p class="lesson">{lesson}</p> }
}

// One button asks for a hint and then follows it, so it keeps the focus.
pub view Hints() {
  live wording = game.hint.map(hint => words.describe_hint(hint))
  live is_off = game.work.attempt.trial is not none

  <div class="hints" class.is-open={@wording is not none} class.is-off={@is_off}>
    <p id="hint" role="status">
      if @is_off {
        "Hints are off in a trial, since they'd give its result away."
      } else {
        {@wording?.0 else ""}
      }
    </p>
    <button disabled={@is_off} on.click={game.carry_out(:hint)}>
      <Icon name={icons.lightbulb}/>{@wording?.1 else "Hint"}
    </button>
  </div>
}
