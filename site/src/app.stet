import icons { Icon }
import widgets/dialog
import widgets/toasts
import ./chart_view { Advice, Chart, Hints, Lesson, LitLine }
import ./finale { Congratulations, SolvedWall }
import ./gallery_view { Gallery }
import ./game
import ./glance_views { Bench, Glances }
import ./help { Help }
import ./keys
import ./marks_view { Marks }
import ./trial_view { TrialPanel }
import ./wall_view { Palette, Toolbar, Wall, Whereabouts }

// No button or key starts over unless the player has just agreed to it.
claim before game.start_over() { dialog.confirm returned true }

view Page() {
  var shows_gallery = false
  var shows_help = false

  <div class="page dark" on.keydown={keys.press(event)}>
    <header class="masthead">
      <h1>"Tiles Behind the " <em>"Afterimage"</em></h1>
      <p>"Each glance is tinted by the ghost of the last. Recover the wall's true colors."</p>
      <button class="ghost" aria-label="How to play" on.click={@shows_help = true}>
        <Icon name={icons.circle_question_mark}/><span class="wide-only">"How to play"</span>
      </button>
      <button class="ghost" aria-label="Walls" on.click={@shows_gallery = true}>
        <Icon name={icons.layout_grid}/><span class="wide-only">"Walls"</span>
      </button>
    </header>
    <main>
      <Glances/>
      <section class="easel" aria-label="The wall">
        <Toolbar/>
        if game.is_solved {
          <SolvedWall/>
        } else {
          <Wall/>
          <Whereabouts/>
          <Palette/>
        }
      </section>
      if game.is_solved {
        <Congratulations key={game.wall.key()} on.browse={@shows_gallery = true}/>
      } else {
        <section class="desk" aria-label="The chosen glance">
          <LitLine/>
          <Bench/>
          <Chart/>
          <div class="coach"><TrialPanel/><Marks/><Lesson/><Advice/><Hints/></div>
        </section>
      }
    </main>
    if game.shows_save_warning {
      <div class="save-warning">
        <p role="alert">"Your changes couldn't be saved on this device."</p>
        <button class="small" on.click={game.dismiss_save_warning()}>"Dismiss"</button>
      </div>
    }
    if @shows_gallery { <Gallery on.close={@shows_gallery = false}/> }
    if @shows_help { <Help on.close={@shows_help = false}/> }
    <dialog.ConfirmDialog/>
    <toasts.ToastList/>
  </div>
}
