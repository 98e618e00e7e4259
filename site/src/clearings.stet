// A record of the moves that have left a patchwork with no work. By it, a page that finds its
// patchwork gone from storage can tell Start over from being dropped as too old.
import json { Json }

pub const remembered = 100

// `count` is how many there have ever been, and `latest` has the keys of the last of them.
pub data Clearings { count: Size = 0, latest: List<Text> = [] }

pub Clearings is Json

// Those that came after the first `known`, or none if the record doesn't have them all.
pub fn Clearings.since(self, known: Size) -> List<Text>? {
  missed = @count - known
  if 0 <= missed <= @latest.size { @latest[@latest.size - missed..] } else { none }
}

// Those that a tab has added to the `saved` record, as a record of their own.
pub fn Clearings.unsaved(self, saved: Clearings) -> Clearings {
  latest = @since(saved.count) else @latest
  Clearings { count: latest.size, latest }
}

// A page that misses this one finds it among those that it missed, unless it can't tell.
pub fn Clearings.add(edit self, key: Str) {
  claim every known: Size {
    if known <= old @count {
      match (old self).since(known) {
        some(missed) => @since(known) == missed + [Text(key)]
        none => @since(known) is none
      }
    }
  }

  @count += 1
  @latest.push(key)
}

// No page is misled by what's forgotten, and one that has missed 100 or fewer can still tell.
pub fn Clearings.forget_oldest(edit self) {
  claim every known: Size {
    @since(known) == (old self).since(known) or (@since(known) is none and @count - known > 100)
  }

  @latest.remove_range(0, max(@latest.size - remembered, 0))
}
