// The row of glances, and the bench where one of them is taken apart.
import browser
import icons { Icon }
import ./attempt { Slot }
import ./canvas { Canvas, Clickable }
import ./color { Color, opposite }
import ./deduce { Role }
import ./game
import ./glance_scene { ghost_scene, judged_scene, seen_scene, tiles_scene }
import ./replay
import ./scene { Scene, patch_lattice }
import ./words { color_name, describe_block, glance_letter, glance_name }
import ./work { Mixture, slot_for }

// On a narrow screen the row scrolls, so this keeps the chosen glance in its middle.
task reveal_chosen_glance {
  restart on game.wall, game.focus.number

  await next_draw()
  row = document.get_element_by_id("glances") else return
  card = document.get_element_by_id("glance-{game.focus.number}") else return
  (outer, inner) = (row.get_bounding_client_rect(), card.get_bounding_client_rect())
  row.scroll_left += inner.x + inner.width / 2.0 - outer.x - outer.width / 2.0
}

pub view Glances() {
  <ol id="glances" class="glances" aria-label="Glances, in order">
    <li class="start"><Icon name={icons.eye}/><small>"Start"</small></li>
    for number in game.work.puzzle().seen_glances() {
      <li id="glance-{number}">
        <Jump number={number}/>
        <GlanceCard number={number}/>
      </li>
    }
  </ol>
}

// The jump to a glance. One that wasn't given shows once the wall is solved.
view Jump(number: Int) {
  live given = game.work.puzzle().glances[number].jump
  live is_found = @given is none and game.is_solved
  live jump = if @is_found {
    game.work.board.places[number].minus(game.work.board.places[number - 1])
  } else {
    @given
  }

  <span
    class="jump"
    class.unknown={@jump is none}
    class.found={@is_found}
    role="img"
    aria-label="{words.describe_jump(@jump)}{if @is_found { ", which you found" } else { "" }}"
  >
    if @jump is some(move) {
      if move.x != 0 {
        <span>"{if move.x < 0 { "←" } else { "→" }}{move.x.abs()}"</span>
      }
      if move.y != 0 {
        <span>"{if move.y < 0 { "↑" } else { "↓" }}{move.y.abs()}"</span>
      }
    } else {
      <span>"?"</span>
    }
  </span>
}

view GlanceCard(number: Int) {
  live standing = game.work.standing(number)

  <button
    class="plain glance is-{@standing.name}"
    aria-label="Glance {glance_letter(number)}, {@standing.label}"
    aria-pressed={game.focus.number == number}
    on.click={if game.is_solved { replay.play([number]) } else { game.choose_glance(number) }}
  >
    <Canvas scene={seen_scene(game.work, number)} aria-hidden="true"/>
    <span>
      {glance_letter(number)}
      match @standing {
        :explained => <Icon name={icons.check}/>
        :clashing => <Icon name={icons.x}/>
        :unplaced => <Icon name={icons.map_pin_off}/>
        :open => {}
      }
    </span>
  </button>
}

pub view Bench() {
  live number = game.focus.number

  <div class="sum">
    <Term
      caption="Under {glance_name(@number - 1)}"
      colors={describe_tiles(:before)}
      scene={tiles_scene(game.work, game.focus, :before)}
      role={:before}
    />
    <span aria-hidden="true">"→"</span>
    <Term
      caption="Their ghost"
      colors={describe_mixtures(it => it.before.map(color => opposite(color)))}
      scene={ghost_scene(game.work, game.focus)}
      role={:before}
    />
    <span aria-hidden="true">"+"</span>
    <Term
      caption="Under {glance_name(@number)}"
      colors={describe_tiles(:now)}
      scene={tiles_scene(game.work, game.focus, :now)}
      role={:now}
    />
    <span aria-hidden="true">"="</span>
    <Term
      caption="You saw"
      colors={describe_mixtures(it => it.seen)}
      scene={judged_scene(game.work, game.focus)}
      role={:now}
    />
  </div>
}

fn describe_mixtures(part: fn(Mixture) -> Color?) -> Text {
  describe_block(game.work.puzzle().view, cell => {
    color_name(part(game.work.mixture(Slot { number: game.focus.number, cell })))
  })
}

fn describe_tiles(role: Role) -> Text {
  describe_block(game.work.puzzle().view, cell => {
    slot = slot_for(Slot { number: game.focus.number, cell }, role)
    is_tentative = game.work.spot_of(slot) is some(spot) and game.work.is_tentative(spot)
    color_name(game.work.color_in(slot), is_tentative: is_tentative)
  })
}

// A click on a term puts the cursor on the tile in that `role`.
view Term(caption: Str, colors: Str, scene: Scene, role: Role) {
  <figure>
    <Clickable
      scene={scene}
      label="{caption}: {colors}"
      on.pick={game.choose_cell(patch_lattice.spot_at(value), role)}
    />
    <figcaption>{caption}</figcaption>
  </figure>
}
