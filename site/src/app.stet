import icons { Icon }
import widgets/toasts
import ./chart_view { Advice, Chart, Hints }
import ./finale { Congratulations, SolvedWall }
import ./gallery_view { Gallery }
import ./game
import ./glance_views { Bench, Glances }
import ./keys
import ./wall_view { Palette, Toolbar, Wall, Whereabouts }

view Page() {
  var shows_gallery = false

  <div class="page dark" on.keydown={keys.press(event)}>
    <header class="masthead">
      <h1>"Tiles Behind the " <em>"Afterimage"</em></h1>
      <button class="ghost" on.click={@shows_gallery = true}>
        <Icon name={icons.layout_grid}/>"Walls"
      </button>
    </header>
    <main>
      <Glances/>
      <section class="easel" aria-label="The wall">
        <Toolbar/>
        if game.is_solved {
          <SolvedWall/>
        } else {
          <Wall/>
          <Whereabouts/>
          <Palette/>
        }
      </section>
      if game.is_solved {
        <Congratulations key={game.wall.key()} on.browse={@shows_gallery = true}/>
      } else {
        <section class="desk" aria-label="The chosen glance">
          <Bench/>
          <Chart/>
          <div class="coach"><Advice/><Hints/></div>
        </section>
      }
    </main>
    if @shows_gallery { <Gallery on.close={@shows_gallery = false}/> }
    <toasts.ToastList/>
  </div>
}
