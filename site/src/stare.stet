// Lets the player see a solved wall as a real afterimage, by staring at its opposite colors.
import ./canvas { Canvas }
import ./finale_scene { stare_scene }
import ./level { Level }
import ./panel { Panel }

const staring_seconds = 20

type Stage = ready | staring(seconds_left: Int) | blank

pub view Stare(level: Level, on.close) {
  var stage = Stage.ready

  action stare() {
    restart if running

    for left in reverse 1..=staring_seconds {
      @stage = :staring(left)
      await sleep(1s)
    }

    @stage = :blank
  }

  <Panel class="stare" title="Your own afterimage" on.close={on.close()}>
    <Canvas
      scene={stare_scene(level, is_blank: @stage == :blank)}
      role="img"
      aria-label={
        if @stage == :blank { "An empty grid" } else { "The wall in its opposite colors" }
      }
    />
    <footer>
      <p id="stare-advice" role="status">
        match @stage {
          :ready => "These are the wall's opposite colors. Press Begin, and stare at the dot for {staring_seconds} seconds."
          :staring(_) => "Keep your eyes on the dot, even after the colors go."
          :blank => "The grid is empty. Any color that you see in it is your own eyes' doing. Blink to bring it back."
        }
      </p>
      <button class="primary" autofocus on.click={stare()}>
        match @stage {
          :ready => "Begin"
          :staring(left) => "{left} s"
          :blank => "Again"
        }
      </button>
    </footer>
  </Panel>
}
