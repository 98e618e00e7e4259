import codec
import sha256
import ./attempt { Attempt }
import ./grid { Spot }
import ./hint { hint_for }
import ./note_taker { is_solved_with_notes }
import ./positions { with_glance_at }
import ./reading { read_on }
import ./work { Work }

test "every exhibit's one answer is its picture" {
  number = each(1..=exhibits.size)
  exhibit = exhibits[number - 1]
  level = WallId.exhibit(ExhibitNumber(number)).level()
  expect level.answer.tiles == read_picture(exhibit.picture).tiles
  expect level.puzzle.glances[1..].count(it => it.jump is none) == exhibit.recipe.unknown_jumps
}

test "any seed gives a patchwork with most of its tiles to solve" (scale: Scale, seed: u32) {
  level = WallId.patchwork(scale, seed).level()
  expect level.answer.tiles == patchwork(extent_of(scale), seed).tiles
  expect level.puzzle.given.size * 2 < level.answer.tiles.size
}

// Follows hints to the end, and counts those that say to read on. At each of those, several places
// have no cross, and Read on finds one in all but the true place.
fn hints_to_read_on(seed: u32) -> Int {
  var work = Work(WallId.patchwork(:hard, seed).level(), Attempt {}), count = 0
  while hint_for(work) is some(hint) {
    if hint is :landing(number, truth, :lookahead) {
      count += 1
      var fitting = Set<Spot>(), lasting = Set<Spot>()
      for place in work.puzzle().room().spots() {
        placed = with_glance_at(work, number, place.y + 1, place.x + 1)
        if not placed.crossed().is_empty() { continue }
        fitting.add(placed.board.places[number])
        read = Work(work.level, read_on(work.puzzle(), placed.attempt))
        if read.crossed().is_empty() { lasting.add(placed.board.places[number]) }
      }

      expect fitting.size > 1 and lasting == Set.of([truth])
    }

    work = Work(work.level, hint.followed(work))
  }

  expect work.is_solved()
  count
}

test "hints solve the first and the last hard patchworks, and say to read on" {
  expect hints_to_read_on(each(List.filled_by(201, i => u32(i)) + [u32(4294967295)])) > 0
}

test "hints solve any hard patchwork, and say to read on" (seed: u32) {
  expect hints_to_read_on(seed) > 0
}

test "a wall's key leads back to it" (id: WallId) { expect WallId.from_key(id.key()) == id }

test "a key that's malformed or out of range names no wall" {
  expect WallId.from_key(each("", "0", "13", "-1", "huge-1", "small-", "small-4294967296")) is none
}

fn fingerprint(wall: WallId) -> Int {
  level = wall.level()
  spots = level.answer.places.values() + level.puzzle.given.keys()
  numbers = spots.map(spot => spot.y * 12 + spot.x)
    + level.puzzle.glances.map(glance => if glance.jump is none { 1 } else { 0 })
  var hash = 0
  for number in numbers { hash = (hash * 151 + number) % 9973 }
  hash
}

// These numbers were recorded from the setter. If they change, so have the puzzles behind people's
// links and saved work.
test "a wall's address goes on naming the same puzzle" {
  expect List.filled_by(12, i => fingerprint(:exhibit(ExhibitNumber(i + 1))))
    == [6015, 8790, 4894, 8926, 8095, 6382, 3041, 8492, 292, 5783, 6321, 9284]
  expect Scale.all.map(scale => fingerprint(:patchwork(scale, 4711))) == [7175, 304, 2, 9890]
}

// All that a player is shown and has to find, in an order that owes nothing to the setter.
fn written_out(level: Level) -> Text {
  (puzzle, answer) = (level.puzzle, level.answer)
  var lines: List<Text> = [in_rows(puzzle.wall, answer.tiles), in_rows(puzzle.wall, puzzle.given)]
  for number, glance in puzzle.glances {
    place = answer.places[number]
    clue = if glance.jump is none { "unknown" } else { "given" }
    lines.push("{place.x},{place.y} {clue} {in_rows(puzzle.view, glance.seen)}")
  }

  lines.join("\n")
}

fn in_rows(extent: Extent, tiles: Map<Spot, Color>) -> Text {
  names = extent.spots().map(spot => Text(tiles.get(spot)?.name else "blank"))
  names.chunks(extent.width).map(row => row.join(" ")).join("; ")
}

fn digest(address: Str) -> Text {
  wall = WallId.from_key(address) else panic("this names no wall")
  codec.hex(sha256.sha256(written_out(wall.level()))[..6])
}

// These were recorded too, and cover every color as well. Saved work is only right while they hold.
test digest {
  "1"                => "a7b668acf163"
  "2"                => "4e6d57efccfe"
  "3"                => "a1d5e02ea2c1"
  "4"                => "fef88dba8b85"
  "5"                => "f181c159307d"
  "6"                => "585f22def228"
  "7"                => "ebf300d7652e"
  "8"                => "586a94e88f8f"
  "9"                => "fba57dc42c45"
  "10"               => "332c02ff9e99"
  "11"               => "823ebb7082ad"
  "12"               => "5a7c8c3a147a"
  "small-0"          => "eff56076bf46"
  "small-4711"       => "26b7b25cffe9"
  "small-4294967295" => "905e63a910ad"
  "medium-0"         => "8c5552118784"
  "medium-4711"      => "3b9114c2b919"
  "medium-999999"    => "4645f71a05cd"
  "large-0"          => "ab1bec69cbee"
  "large-4711"       => "46c10e624b02"
  "large-4294967295" => "52dc04416995"
  "hard-0"           => "e367a02289f4"
  "hard-4711"        => "418019ac0031"
  "hard-4294967295"  => "bcb3e25798bd"
}

test "the next wall is the one after, and there's none after the last drawn one" {
  expect WallId.exhibit(7).next() == :exhibit(8) and WallId.exhibit(12).next() is none
  expect WallId.patchwork(:large, 9).next() == :patchwork(:large, 10)
}

test "after a hard patchwork comes the very next one that stops a player who takes notes" (
  seed: u32,
) {
  var later = seed +% 1
  while is_solved_with_notes(:patchwork(:hard, later)) { later = later +% 1 }
  expect WallId.patchwork(:hard, seed).next() == :patchwork(:hard, later)
}

// This was also counted apart from the model, by a script that played the built page.
test "notes alone solve 78 of hard-0 to hard-200" {
  set_time_limit(300s)
  expect List.filled_by(201, i => WallId.patchwork(:hard, u32(i))).count(is_solved_with_notes) == 78
}

test "hard-0 stalls without notes but needs no reading on, and hard-1 needs it" {
  (seed, is_needed) = each((u32(0), false), (u32(1), true))
  level = WallId.patchwork(:hard, seed).level()
  expect stalls_without_notes(level.puzzle) and needs_reading_on(level) == is_needed
}
