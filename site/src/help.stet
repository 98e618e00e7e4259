// How to play.
import widgets/shortcuts
import ./canvas { Canvas }
import ./color { opposite, tinted }
import ./keys
import ./panel { Panel }
import ./scene { Face, swatch }

pub view Help(on.close) {
  <Panel class="help" title="How to play" on.close={on.close()}>
    <p>
      "In this puzzle, staring at a tile leaves its opposite color floating over the next thing you see."
    </p>
    <div class="sum">
      <Sample face={:tile(:red)} caption="Stare at red"/>
      <span aria-hidden="true">"→"</span>
      <Sample face={:ghost(opposite(:red))} caption="Its ghost is {opposite(:red).name}"/>
      <span aria-hidden="true">"+"</span>
      <Sample face={:tile(:yellow)} caption="Look at yellow"/>
      <span aria-hidden="true">"="</span>
      <Sample face={:seen(tinted(:red, :yellow))} caption="You see {tinted(:red, :yellow).name}"/>
    </div>
    <p>
      "Your eye began at the start, and then jumped about a wall. You remember each glance, but only through the ghost of the tiles that you'd just left. "
      <b>"Find every tile's true color, and where every glance landed."</b>
      " There's just one answer, and it never takes a guess."
    </p>
    <ul>
      <li>
        <b>"Pinned tiles are true."</b>
        " Without them, every color could be shifted and you'd never know."
      </li>
      <li>
        <b>"Read the chart."</b>
        " Where you know one tile of a mixture, its row or column lights up. Pick the color that you saw there, and the other tile is painted."
      </li>
      <li>
        <b>"A “?” is an unknown jump."</b>
        " Until you place that glance, its colors are kept as notes. Press the wall where they fit, drag the frame if need be, and paint the notes in."
      </li>
      <li>
        <b>"If several places fit, try one."</b>
        " Put the glance there and press Suppose. Read on then paints what the chart tells, in tentative tiles, until a card has a cross or nothing's left. Keep makes that work ordinary, and Drop puts everything back."
      </li>
      <li>
        <b>"Rule out a place that leads to a cross."</b>
        " That drops the trial, lifts the glance, and marks where its top left corner was. A mark is only a reminder. A place with no cross may still be wrong, so try the others too."
      </li>
      <li>
        <b>"If you can see that a place is wrong, press Mark place."</b>
        " The glance stays where it is. Put it on any of its marks, and Unmark place takes back just that one."
      </li>
      <li>
        <b>"Two shortcuts."</b>
        " Seeing gray means that the two tiles are alike. The symbols of opposite colors have the same shape, one solid and one hollow."
      </li>
    </ul>
    <details>
      <summary>"Keys"</summary>
      <shortcuts.Sheet commands={keys.commands}/>
    </details>
  </Panel>
}

view Sample(face: Face, caption: Str) {
  <figure>
    <Canvas scene={swatch(face)} aria-hidden="true"/>
    <figcaption>{caption}</figcaption>
  </figure>
}
