// What's shown once a wall is solved.
import icons { Icon }
import ./canvas { Canvas }
import ./finale_scene { solved_scene }
import ./game
import ./replay
import ./stare { Stare }
import ./words

pub view SolvedWall() {
  <Canvas
    scene={solved_scene(game.work.level, replay.beat)}
    id="wall"
    class="solved"
    role="img"
    aria-label={words.describe_wall(game.work)}
  />
}

pub view Congratulations(on.browse) {
  var is_staring = false
  live puzzle = game.work.puzzle()

  <section class="finale" aria-label="Solved">
    <p class="eyebrow">"Every glance is explained"</p>
    <h2>{game.wall.title()}</h2>
    <p id="tally">{words.tally(@puzzle)}</p>
    <div class="row">
      if game.wall.has_next() {
        <button class="primary" autofocus on.click={game.go_to(game.wall.next() else return)}>
          "Next wall" <Icon name={icons.arrow_right}/>
        </button>
      } else {
        <button class="primary" autofocus on.click={on.browse()}>"Choose another wall"</button>
      }
      <button on.click={replay.play(@puzzle.seen_glances())}>
        <Icon name={icons.play}/>"Replay the glances"
      </button>
    </div>
    <div class="trick">
      <p>
        "The puzzle's ghosts are make-believe, but your eyes have real ones. They can paint this wall on an empty screen."
      </p>
      <button on.click={@is_staring = true}>
        <Icon name={icons.eye}/>"Try it with your own eyes"
      </button>
    </div>
  </section>
  if @is_staring {
    <Stare level={game.work.level} on.close={@is_staring = false}/>
  }
}
