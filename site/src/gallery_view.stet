// The dialog for choosing a wall.
import ./canvas { Canvas }
import ./catalog { ExhibitNumber, Scale, WallId, deal, extent_of }
import ./gallery { exhibits }
import ./game
import ./mosaic { read_picture }
import ./panel { Panel }
import ./progress { Kind }
import ./scene { patch }

pub view Gallery(on.close) {
  fn play(wall: WallId) {
    game.go_to(wall)
    on.close()
  }

  <Panel class="gallery" title="Walls" on.close={on.close()}>
    <ul class="exhibits">
      for number in 1..=exhibits.size {
        <li><ExhibitCard number={ExhibitNumber(number)} on.choose={play(value)}/></li>
      }
    </ul>
    <h3>"A new patchwork"</h3>
    <p>
      "Patchworks never run out, and have no picture to guess from. To share one, send its address."
    </p>
    <div class="row">
      for scale in Scale.all {
        extent = extent_of(scale)
        <button on.click={play(deal(scale, u32(Random.below(1_000_000))))}>
          "{scale.label}, {extent.width} × {extent.height}"
        </button>
      }
    </div>
    <UnfinishedList on.choose={play(value)}/>
  </Panel>
}

view UnfinishedList(on.choose: WallId) {
  live patchworks = game.progress.unfinished()

  if not @patchworks.is_empty() {
    <h3>"Unfinished patchworks"</h3>
    <p>"The latest {Kind.unfinished.kept} are kept."</p>
    <ul class="unfinished" aria-label="Unfinished patchworks">
      for patchwork in @patchworks key patchwork.wall.key() {
        tally = "{patchwork.tiles_painted.with_noun("tile", "tiles")} painted"
        <li>
          <button
            class="plain"
            aria-label="{patchwork.wall.label()}, {tally}"
            aria-current={game.wall == patchwork.wall}
            on.click={on.choose(patchwork.wall)}
          >
            <b>{patchwork.wall.label()}</b>
            <small>{tally}</small>
          </button>
        </li>
      }
    </ul>
  }
}

view ExhibitCard(number: ExhibitNumber, on.choose: WallId) {
  live wall = WallId.exhibit(number)
  live mosaic = read_picture(exhibits[number - 1].picture)
  live is_solved = game.progress.solved.has(@wall.key())
  live caption = if @is_solved {
    @wall.title()
  } else if game.progress.attempts.has(@wall.key()) {
    "begun"
  } else {
    "{@mosaic.extent.width} × {@mosaic.extent.height}"
  }

  <button
    class="plain exhibit"
    aria-label="{@wall.label()}, {@caption}"
    aria-current={game.wall == @wall}
    autofocus={game.wall == @wall}
    on.click={on.choose(@wall)}
  >
    <Canvas
      scene={patch(@mosaic.extent, spot => if @is_solved {
        :tile(@mosaic.tiles[spot])
      } else {
        :blank
      })}
      aria-hidden="true"
    />
    <span><b>{@wall.label()}</b>{@caption}</span>
  </button>
}
