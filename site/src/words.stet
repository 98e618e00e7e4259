// What the page says about a puzzle.
import ./attempt { run_of }
import ./chart_scene { Lit }
import ./color { Color, opposite, tinted }
import ./deduce { Role }
import ./focus { Focus }
import ./grid { Extent, Spot }
import ./hint { Hint }
import ./marks { marked_places }
import ./puzzle { Puzzle }
import ./reading { Report }
import ./work { Mixture, Work }

pub fn glance_letter(number: Int) -> Text {
  if number == 0 { "Start" } else { "{Char(u8(Int('A') + number - 1))}" }
}

pub fn glance_name(number: Int) -> Text {
  if number == 0 { "the start" } else { "glance {glance_letter(number)}" }
}

pub fn describe_jump(jump: Spot?) -> Text {
  move = jump else return "an unknown jump"
  var parts = List<Text>()
  if move.x != 0 {
    parts.push("{move.x.abs()} {if move.x < 0 { "left" } else { "right" }}")
  }

  if move.y != 0 {
    parts.push("{move.y.abs()} {if move.y < 0 { "up" } else { "down" }}")
  }

  "a jump of {parts.join(" and ")}"
}

// Colors in reading order, with a semicolon after each row but the last.
pub fn describe_block(extent: Extent, name_at: fn(Spot) -> Text) -> Text {
  extent.spots().map(name_at).chunks(extent.width).map(row => row.join(" ")).join("; ")
}

pub fn color_name(color: Color?, is_tentative: Bool = false) -> Text {
  name = color?.name else "blank"
  if is_tentative { "tentative {name}" } else { name }
}

pub fn describe_wall(work: Work) -> Text {
  tiles = describe_block(work.puzzle().wall, spot => {
    color_name(work.board.tiles.get(spot), is_tentative: work.is_tentative(spot))
  })

  "The wall: {tiles}"
}

pub fn describe_spot(spot: Spot) -> Text { "row {spot.y + 1}, column {spot.x + 1}" }

pub fn whereabouts(work: Work, number: Int) -> Text {
  letter = glance_letter(number)
  run = run_of(work.puzzle(), number)
  if run.is_fixed() {
    jump = describe_jump(work.puzzle().glances[number].jump)
    return "Glance {letter} landed after {jump} from {glance_name(number - 1)}."
  }

  place = work.board.places.get(number)
    else return "Where did glance {letter} land? Note its true colors, then press the wall where they fit."

  others = run.offsets.keys().filter(other => other != number).map(glance_letter)
  company = if others.is_empty() { "" } else { " with {others.join(", ")}" }
  if work.attempt.can_move(work.puzzle(), number) {
    "Glance {letter} is at {describe_spot(place)}. Drag its frame to move it{company}."
  } else {
    "Glance {letter} is at {describe_spot(place)}. It stays there{company} until the trial ends."
  }
}

pub fn describe_trial(work: Work) -> Text? {
  number = (try work.attempt.trial).number
  "Supposing {glance_name(number)} at {describe_spot(work.board.places[number])}."
}

pub fn describe_marks(work: Work, number: Int) -> Text? {
  places = marked_places(work, number).sorted_by(place => (place.y, place.x))
  if places.is_empty() { return none }
  "Ruled out for {glance_name(number)}: {places.map(describe_spot).join("; ")}."
}

// What Read on did, and why it stopped.
pub fn describe_reading(report: Report) -> Text {
  count = report.tiles_painted
  tiles = if count == 0 { "nothing" } else { count.with_noun("tile", "tiles") }
  letters = report.crossed.map(glance_letter)
  reason = match letters {
    [] => "Nothing is left to read."
    [only] => "Glance {only} has a cross."
    [.., last] => "Glances {letters[..letters.size - 1].join(", ")} and {last} have crosses."
  }

  "Read on painted {tiles}. {reason}"
}

pub fn describe_chart(lit: Lit) -> Text {
  entries = match lit {
    :nothing => return "The mixing chart"
    :row(before) => Color.all.map(now => "{now.name} looks {tinted(before, now).name}")
    :column(now) =>
      Color.all.map(before => "after {before.name} it looks {tinted(before, now).name}")
  }

  "The mixing chart, where it's lit: {entries.join(", ")}"
}

// What the cursor's mixture says, or what's needed before it can say anything.
pub fn advice(work: Work, focus: Focus) -> Text {
  mixture = focus.mixture(work) else return "No glance that you've placed covers this tile yet."
  is_pinned = focus.spot(work) is some(spot) and work.puzzle().given.has(spot)
  var sentences: List<Text> = if is_pinned { ["This tile is pinned."] } else { [] }
  sentences.push(describe_mixture(mixture, focus.role()))
  if what_next(work, focus.number) is some(sentence) { sentences.push(sentence) }
  sentences.join(" ")
}

// What to do with a glance that's been read, or that clashes where the player put it.
fn what_next(work: Work, number: Int) -> Text? {
  is_placed_by_player =
    work.board.places.has(number) and not run_of(work.puzzle(), number).is_fixed()
  if is_placed_by_player and work.standing(number) == :clashing {
    return "Perhaps a glance is in the wrong place."
  }

  if work.slots(number).any(slot => work.mixture(slot).verdict() != :matches) { return none }
  match work.standing(number) {
    :explained => "All of {glance_name(number)} is explained."
    :unplaced => "Now find where these notes fit on the wall."
    :open if work.can_copy_notes(number) => "If the glance belongs here, paint in your notes."
    else => none
  }
}

fn describe_mixture(mixture: Mixture, role: Role) -> Text {
  seen = mixture.seen.name
  match (mixture.before, mixture.now) {
    (some(before), some(now)) => {
      looks = "Through a {opposite(before).name} ghost, {now.name} looks {tinted(before, now).name}"
      if mixture.verdict() == :matches {
        "{looks}, just as you saw."
      } else {
        "{looks}. But you saw {seen}."
      }
    }
    (some(before), none) if role == :now => "The {before.name} tile left a {opposite(before).name} ghost, and you saw {seen}. Pick {seen} in the chart's lit row. Its column is this tile's true color."
    (none, some(now)) if role == :before => "This tile's ghost made a {now.name} tile look {seen}. Pick {seen} in the chart's lit column. Its row begins with this tile's true color."
    (none, none) => "You saw {seen} here, but neither tile behind it is known yet."
    else =>
      "The chart can tell you the other tile in its mixture. Choose the outlined blank to read it."
  }
}

// What a hint says, and the label of the button that follows it.
pub fn describe_hint(hint: Hint) -> (Text, Text) {
  match hint {
    :wrong_place(number) => ("Glance {glance_letter(number)} didn't land there.", "Lift it off")
    :wrong_tile(spot) => ("The tile at {describe_spot(spot)} is the wrong color.", "Erase it")
    :wrong_note(slot) => (
      "The note at {describe_spot(slot.cell)} of {glance_name(slot.number)} is the wrong color.",
      "Erase it",
    )
    :wrong_mark(mark) => (
      "The mark for {glance_name(mark.first)} at {describe_spot(mark.place)} is wrong.",
      "Remove it",
    )
    :loose_notes(_) => ("Your notes are right, and they're in the right place.", "Paint them in")
    :reading(reading) => (
      "Glance {glance_letter(reading.number)} can tell you the tile at {describe_spot(reading.spot)}.",
      "Show me",
    )
    :landing(number, _, :glance) =>
      ("Glance {glance_letter(number)} has only one place where nothing clashes.", "Show me")
    :landing(number, _, :lookahead) => (
      "Glance {glance_letter(number)} has only one place left. The others clash once you read on from them.",
      "Show me",
    )
  }
}

pub fn tally(puzzle: Puzzle) -> Text {
  found = puzzle.wall.spots().size - puzzle.given.size
  unknown = puzzle.seen_glances().count(number => puzzle.glances[number].jump is none)
  jumps = if unknown == 0 {
    ""
  } else {
    " and {unknown.with_noun("unknown jump", "unknown jumps")}"
  }

  "You recovered {found} tiles{jumps}, from {puzzle.seen_glances().size} glances and {puzzle.given.size.with_noun("true tile", "true tiles")}."
}
