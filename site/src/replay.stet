// Plays the eye's journey again on a solved wall.
import ./catalog { WallId }
import ./finale_scene { Beat }
import ./game

const glance_ms = 1100.0

var playing: (WallId, Beat)? = none

// A beat of one wall means nothing on the next, which may be drawn before the replay is stopped.
pub live beat: Beat? = if @playing is some((wall, now)) and wall == game.wall { now } else { none }

pub action play(numbers: List<Int>) {
  restart if running

  wall = copy game.wall
  for number in numbers {
    game.choose_glance(number)
    began = await Window.next_frame()
    var progress = 0.0
    while progress < 1.0 {
      @playing = (wall, Beat { number, progress })
      now = await Window.next_frame()
      progress = (now - began) / glance_ms
    }
  }

  @playing = none
}

task play_once_solved {
  restart on game.wall, game.is_solved

  play.stop()
  @playing = none
  if game.is_solved and not Window.matches_media("(prefers-reduced-motion: reduce)") {
    // The picture gets a moment to itself first.
    await sleep(1200ms)
    if not play.running { play(game.work.puzzle().seen_glances()) }
  }
}
