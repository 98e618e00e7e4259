// Wall 3 has given jumps in all four directions, and an unknown one.
import test_tabs { BrowserTab, css, open_tab }
import ./player { paint_all, press_keys, put_glance }
import ./stored { open_after_hints }

with test_tabs

test "each jump is shown the way that it goes, in arrows and in words" {
  tab = open_tab("/?wall=3")
  arrows = List.filled_by(5, i => tab.texts(css("#glance-{i + 1} .jump span")).join(" "))
  expect arrows == ["←1 ↓1", "→1 ↑2", "↓2", "←2 ↑2", "?"]
  expect List.filled_by(5, i => tab.name_of(css("#glance-{i + 1} .jump"))) == [
    "a jump of 1 left and 1 down", "a jump of 1 right and 2 up", "a jump of 2 down",
    "a jump of 2 left and 2 up", "an unknown jump",
  ]
}

fn icon_of(tab: BrowserTab, number: Int) -> Text? {
  icon = css("#glance-{number} button svg path")
  if tab.count(icon) == 0 { none } else { tab.attribute(icon, "d") }
}

test "a glance's card has a cross for a clash, and a tick once it's explained" {
  (cross, tick) = ("M18 6 6 18M6 6l12 12", "M20 6 9 17l-5-5")
  tab = open_tab("/?wall=3")
  expect icon_of(tab, 1) is none
  expect icon_of(tab, 5) is some(unplaced) and unplaced != cross and unplaced != tick
  paint_all(tab, "green")
  expect icon_of(tab, 1) == cross
  paint_all(tab, "red blue red blue")
  expect icon_of(tab, 1) == tick
}

test "a jump that was found shows, apart from the given ones, just while the wall is solved" {
  tab = open_after_hints("3", 12)
  put_glance(tab, 'E', 3, 1)
  expect tab.texts(css("#glance-5 .jump")) == ["?"]
  press_keys(tab, "s r")
  expect tab.texts(css(".jump.found")) == ["↓2"] and tab.count(css(".jump.unknown")) == 0
  expect tab.name_of(css("#glance-5 .jump")) == "a jump of 2 down, which you found"
  expect tab.name_of(css("#glance-3 .jump")) == "a jump of 2 down"
  tab.click("Undo")
  expect tab.texts(css("#glance-5 .jump")) == ["?"] and tab.count(css(".jump.found")) == 0
}

test "wall 12's jumps keep clear of its cards, and all twelve fit a laptop" {
  set_time_limit(120s)
  tab = open_after_hints("12", each(0, 54))
  expect tab.count(css(".jump.found, .jump.unknown")) == 6
  for (width, height) in [(1280, 800), (1366, 660), (900, 800), (390, 700)] {
    tab.resize(width, height)
    cards = tab.bounding_boxes(css(".glance"))
    for label in tab.bounding_boxes(css(".jump span")) {
      expect cards.all(
        card => card.x >= label.x + label.width + 3.0 or label.x >= card.x + card.width + 3.0
      )
    }

    expect tab.overflows_horizontally(css("#glances")) == (width < 1280)
  }
}
