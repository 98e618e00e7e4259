// The wall, and the tools under it.
import icons { Icon }
import ./attempt { Attempt }
import ./canvas { Canvas, point_in }
import ./color { Color }
import ./game
import ./grid { Spot }
import ./scene { swatch }
import ./wall_scene { wall_lattice, wall_scene }
import ./words

pub view Toolbar() {
  <header>
    <h2>{game.wall.label()}</h2>
    <button
      class="ghost icon"
      aria-label="Undo"
      title="Undo"
      disabled={not game.history.can_undo()}
      on.click={game.carry_out(:undo)}
    >
      <Icon name={icons.undo_2}/>
    </button>
    <button
      class="ghost icon"
      aria-label="Redo"
      title="Redo"
      disabled={not game.history.can_redo()}
      on.click={game.carry_out(:redo)}
    >
      <Icon name={icons.redo_2}/>
    </button>
    <button
      class="ghost icon"
      aria-label="Start over"
      title="Start over"
      disabled={game.work.attempt == Attempt {}}
      on.click={game.ask_to_start_over()}
    >
      <Icon name={icons.rotate_ccw}/>
    </button>
  </header>
}

pub view Wall() {
  live picture = wall_scene(game.work, game.focus)

  fn spot_under(event: PointerEvent) -> Spot {
    wall_lattice(game.work.puzzle().wall).spot_at(point_in(@picture, event))
  }

  <Canvas
    scene={@picture}
    id="wall"
    class.movable={game.work.attempt.can_move(game.work.puzzle(), game.focus.number)}
    role="img"
    aria-label={words.describe_wall(game.work)}
    on.pointerdown={if event.button == 0 { game.press_wall(event.id, spot_under(event)) }}
    on.pointermove={game.move_on_wall(event.id, spot_under(event))}
    on.pointerup={game.release_wall(event.id)}
    on.pointercancel={game.cancel_drag()}
  />
}

// Says where the chosen glance is, and has the buttons for one that can be moved.
pub view Whereabouts() {
  live number = game.focus.number
  live is_movable = game.work.attempt.can_move(game.work.puzzle(), @number)

  // A drag can turn the page to another glance, and ending it would turn the page back.
  fn lift_off() {
    game.choose_glance(@number)
    game.carry_out(:lift)
  }

  <div class="whereabouts">
    <p id="whereabouts" role="status">{words.whereabouts(game.work, @number)}</p>
    if @is_movable and game.work.board.places.has(@number) {
      <div class="moves">
        if game.work.can_copy_notes(@number) {
          <button class="small primary" on.click={game.carry_out(:copy_notes)}>
            "Paint in my notes"
          </button>
        }
        // One button marks and unmarks, so it keeps the focus.
        if game.is_marked is some(is_marked) {
          <button id="mark-place" class="small" on.click={game.carry_out(:toggle_mark)}>
            if is_marked { "Unmark place" } else { "Mark place" }
          </button>
        }
        <button class="small" on.click={lift_off()}>"Lift off"</button>
      </div>
    }
  </div>
}

pub view Palette() {
  <div class="paints" role="group" aria-label="Paints">
    for i, color in Color.all key i {
      <button
        class="plain"
        aria-label="Paint {color.name}"
        title="{color.name}, {color.symbol}"
        on.click={game.carry_out(:paint(color))}
      >
        <Canvas scene={swatch(:tile(color))} aria-hidden="true"/>
        <small>{color.name}</small>
        <kbd aria-hidden="true">"{i + 1}"</kbd>
      </button>
    }
    <button class="plain" aria-label="Erase" on.click={game.carry_out(:paint(none))}>
      <span class="eraser"><Icon name={icons.eraser}/></span>
      <small>"erase"</small>
    </button>
  </div>
}
