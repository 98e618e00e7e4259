import icons { Icon }
import ./chart_view { Advice, Chart }
import ./game
import ./glance_views { Bench, Glances }
import ./wall_view { Palette, Wall }

view Page() {
  <div class="page dark">
    <header class="masthead">
      <h1>"Tiles Behind the " <em>"Afterimage"</em></h1>
    </header>
    <main>
      <Glances/>
      <section class="easel" aria-label="The wall">
        <header>
          <h2>{game.wall.label()}</h2>
          <button
            class="ghost icon"
            aria-label="Undo"
            disabled={not game.history.can_undo()}
            on.click={game.undo_move()}
          >
            <Icon name={icons.undo_2}/>
          </button>
          <button
            class="ghost icon"
            aria-label="Redo"
            disabled={not game.history.can_redo()}
            on.click={game.redo_move()}
          >
            <Icon name={icons.redo_2}/>
          </button>
        </header>
        <Wall/>
        <Palette/>
      </section>
      <section class="desk" aria-label="The chosen glance">
        <Bench/>
        <Chart/>
        <div class="coach"><Advice/></div>
      </section>
    </main>
  </div>
}
