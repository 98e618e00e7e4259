// Names every wall that can be played, so that an address is enough to set it again.
import random
import ./color { Color }
import ./gallery { exhibits, large_view, small_view, wide_view }
import ./grid { Extent }
import ./level { Level }
import ./mosaic { Mosaic, read_picture }
import ./noting { needs_reading_on }
import ./setter { Recipe, set_level, stalls_without_notes }

pub table Scale | label: Str {
  small         | "Small"
  medium        | "Medium"
  large         | "Large"
  hard          | "Hard"
}

pub type ExhibitNumber = Int where 1 <= it <= exhibits.size

pub type WallId = exhibit(ExhibitNumber) | patchwork(scale: Scale, seed: u32)

// The wall's name in an address and in storage, such as "3" or "medium-4711".
pub fn WallId.key(self) -> Text {
  match self {
    :exhibit(number) => "{number}"
    :patchwork(scale, seed) => "{scale.name}-{seed}"
  }
}

pub fn WallId.from_key(key: Str) -> WallId? {
  (first, rest) = key.cut('-')
  seed = rest else return :exhibit(try ExhibitNumber.of(try first.to_int()))
  :patchwork(try Scale.from_name(first), try u32.of(try seed.to_int()))
}

pub fn WallId.label(self) -> Text {
  match self {
    :exhibit(number) => "Wall {number}"
    :patchwork(scale, seed) => "{scale.label} patchwork {seed}"
  }
}

// What a solved wall is called.
pub fn WallId.title(self) -> Text {
  if self is :exhibit(number) { exhibits[number - 1].title } else { @label() }
}

pub fn WallId.lesson(self) -> Text? {
  if self is :exhibit(number) { exhibits[number - 1].lesson } else { none }
}

pub fn WallId.has_next(self) -> Bool { self != :exhibit(exhibits.size) }

// The next drawn wall, or another patchwork of the same kind. Finding a hard one takes a moment.
pub fn WallId.next(self) -> WallId? {
  claim (result is not none) == @has_next()
  claim if result is some(wall) and wall is :patchwork(:hard, _) { needs_reading_on(wall.level()) }

  match self {
    :exhibit(number) => :exhibit(try ExhibitNumber.of(number + 1))
    :patchwork(scale, seed) => deal(scale, seed +% 1)
  }
}

// The first patchwork from this number on that's fit to be dealt, going round after the last. An
// address has to go on naming its puzzle, so the easier hard ones are passed over, and not set
// anew.
pub fn deal(scale: Scale, from: u32) -> WallId {
  claim result is :patchwork(dealt, seed)
    and dealt == scale
    and (if scale == :hard { needs_reading_on(result.level()) } else { seed == from })

  var seed = from
  while scale == :hard and not needs_reading_on(WallId.patchwork(scale, seed).level()) {
    seed = seed +% 1
  }

  :patchwork(scale, seed)
}

pub fn WallId.level(self) -> Level {
  claim if self is :patchwork(:hard, _) { stalls_without_notes(result.puzzle) }

  match self {
    :exhibit(number) => {
      exhibit = exhibits[number - 1]
      set_level(read_picture(exhibit.picture), exhibit.recipe, exhibit.seed)
    }
    :patchwork(scale, seed) => set_level(patchwork(extent_of(scale), seed), recipe_of(scale), seed)
  }
}

pub table extent_of(scale: Scale) -> Extent {
  :small          => Extent { width: 4, height: 4 }
  :medium         => Extent { width: 6, height: 5 }
  :large or :hard => Extent { width: 7, height: 7 }
}

// A draft that looks ahead is slow to make, so a hard patchwork compares fewer.
table recipe_of(scale: Scale) -> Recipe {
  :small  => Recipe { view: small_view, unknown_jumps: 2, shows_start: true }
  :medium => Recipe { view: wide_view, unknown_jumps: 4, shows_start: true }
  :large  => Recipe { view: large_view, unknown_jumps: 5 }
  :hard   => Recipe { view: large_view, unknown_jumps: 6, depth: :lookahead, stalls_without_notes: true, drafts_to_compare: 2 }
}

// The colors are dealt evenly, so no patchwork is so plain that its glances can't be placed.
fn patchwork(extent: Extent, seed: u32) -> Mosaic {
  var rng = random.stream(seed, 1), spots = extent.spots()
  rng.shuffle(edit spots)
  var mosaic = Mosaic { extent, tiles: Map() }
  for i, spot in spots { mosaic.tiles[spot] = Color.all[i % Color.all.size] }
  mosaic
}
