// The lemma behind the claims on which patchworks are dropped.
part of progress

// If just the oldest of a kind have gone, a full set is left, and each is later than any of those.
proof fn the_newest_remain(before: Progress, after: Progress, kind: Kind) {
  require every key: Text {
    after.patchworks(kind).has(key)
      == (before.patchworks(kind).has(key) and not before.oldest(kind).has(key))
  }

  claim every key in before.oldest(kind) {
    after.patchworks(kind).size >= kind.kept
      and (every later in after.patchworks(kind) { before.is_later(later, key) })
  }

  keys = before.patchworks(kind)
  if keys.size > kind.kept {
    newest = keys[keys.size - kind.kept..]
    pigeonhole(newest, key => key, after.patchworks(kind))
  }
}
