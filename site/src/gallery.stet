// The drawn walls, from the easiest to the hardest. A title is kept secret until its wall is
// solved.
import ./grid { Extent }
import ./setter { Recipe }

pub data Exhibit { title: Text, picture: Text, recipe: Recipe, seed: Int, lesson: Text? = none }

pub const small_view = Extent { width: 2, height: 2 }
pub const wide_view = Extent { width: 3, height: 2 }
pub const large_view = Extent { width: 3, height: 3 }

pub const exhibits: List<Exhibit> = [
  Exhibit {
    title: "Ribbon",
    picture: "rygc ygcb gcbm",
    recipe: Recipe { view: small_view, shows_start: true },
    seed: 5,
    lesson: "The pinned tiles are true. Your eye started on them, and carried their ghost to glance A.",
  },
  Exhibit {
    title: "Sunset",
    picture: "mrrm ryyr bccb bbcb",
    recipe: Recipe { view: small_view },
    seed: 2,
    lesson: "One true tile is enough. The chart also reads backward, from a tile to the one whose ghost tinted it.",
  },
  Exhibit {
    title: "Heart",
    picture: "crcrc rmrrr brrrb bbrbb",
    recipe: Recipe { view: wide_view, unknown_jumps: 1, shows_start: true },
    seed: 2,
    lesson: "The jump to glance E is unknown. Its colors will tell you where it landed.",
  },
  Exhibit {
    title: "Tulip",
    picture: "bmymb bmmmb ccgcc gcgcg .ggg.",
    recipe: Recipe { view: wide_view, unknown_jumps: 2, shows_start: true },
    seed: 4,
    lesson: "Glances that are joined by a known jump move together. Note them all, and then find where they fit.",
  },
  Exhibit {
    title: "Cottage",
    picture: "ccrcy crrrc rrrrr c.b.c g.b.g",
    recipe: Recipe { view: wide_view, unknown_jumps: 3, shows_start: true },
    seed: 5,
  },
  Exhibit {
    title: "Toadstool",
    picture: "bbrrbb br.rrb rrrr.r bbyybb mbyybc ggyygg",
    recipe: Recipe { view: large_view, unknown_jumps: 3, shows_start: true },
    seed: 3,
  },
  Exhibit {
    title: "Sailboat",
    picture: "cccycc ccyymc cyyymm ccc.cc rrrrrr brrrrb",
    recipe: Recipe { view: large_view, unknown_jumps: 4, extra_glances: 1, shows_start: true },
    seed: 3,
  },
  Exhibit {
    title: "Fish",
    picture: "cbyybbb byyrybr y.yryrr byyrybr gbyybgb",
    recipe: Recipe { view: wide_view, unknown_jumps: 3 },
    seed: 3,
    lesson: "There's little to go on. A long run of known jumps has few places where it stays on the wall.",
  },
  Exhibit {
    title: "Duck",
    picture: "cyyyccc cybyccg ryyyccy ccyyyyy bbyyyyb bbbbbbb",
    recipe: Recipe { view: large_view, unknown_jumps: 3, shows_start: true, depth: :lookahead },
    seed: 5,
    lesson: "If two places fit, Suppose one and Read on. Rule it out if a cross appears. Keep it once no other place is left.",
  },
  Exhibit {
    title: "Butterfly",
    picture: "mmcccmm mym.mym mmr.rmm cbb.bbc byb.byb gbgggbg",
    recipe: Recipe { view: large_view, unknown_jumps: 4, extra_glances: 1 },
    seed: 4,
  },
  Exhibit {
    title: "Rocket",
    picture: "bbbrbby yb...bb bb.c.bb bb...bb bm...mb bmbrbmb gbbybbb",
    recipe: Recipe { view: large_view, unknown_jumps: 5, shows_start: true, depth: :lookahead },
    seed: 7,
  },
  Exhibit {
    title: "Balloon",
    picture: "ccryrcc crmymrc crmymrc ccryrcc ccc.ccc gccbccg ggcccgg",
    recipe: Recipe { view: wide_view, unknown_jumps: 6, depth: :lookahead },
    seed: 4,
  },
]
