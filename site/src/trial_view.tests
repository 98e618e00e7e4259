import test_tabs { BrowserTab, css, open_tab, role }
import ./pixels { marks_drawn }
import ./player {
  bench, choose_glance, click_tile, drag_tile, hint_shown, is_on_phone_screen, marks_listed,
  press_keys, put_glance, trial_status, wall_9_begun, wall_9_with_c_in, wall_colors, whereabouts,
}
import ./stored { open_after_hints, stored_text }

with test_tabs

test "Suppose is only offered for a glance that the player has placed" {
  set_time_limit(120s)
  tab = open_tab("/?wall=3")
  for letter in "ABCDE".bytes {
    choose_glance(tab, letter)
    tab.press("s")
    expect not tab.is_visible("Suppose") and tab.is_disabled("Undo")
  }

  tab.press("shift+down")
  tab.click("Suppose")
  expect trial_status(tab) == "Supposing glance E at row 1, column 1."
  expect not tab.is_visible("Suppose")
}

test "a trial's glances stay put, it has no hints, and another tab can drop it after a reload" {
  set_time_limit(120s)
  tab = wall_9_with_c_in(4)
  tab.click("Suppose")
  supposed = stored_text(tab)
  for (letter, x, y) in [(u8('C'), 4, 4), (u8('D'), 2, 1)] {
    choose_glance(tab, letter)
    drag_tile(tab, 7, (x, y), (x + 1, y))
    press_keys(tab, "shift+right shift+left l h h")
    expect not tab.is_visible("Lift off") and stored_text(tab) == supposed
  }

  expect whereabouts(tab)
    == "Glance D is at row 1, column 2. It stays there with C until the trial ends."
  expect hint_shown(tab).starts_with("Hints are off in a trial") and tab.is_disabled("Hint")

  click_tile(tab, 7, 0, 0)
  tab.click("Paint red")
  expect tab.is_visible("Glance A, has a clash") and tab.is_visible("Glance B, has a clash")
  crossed = wall_colors(tab)
  tab.click("Read on")
  expect wall_colors(tab) == crossed
  expect trial_status(tab).ends_with("Read on painted nothing. Glances A and B have crosses.")
  click_tile(tab, 7, 0, 1)
  tab.click("Erase")
  choose_glance(tab, 'F')
  tab.click("Paint green")
  put_glance(tab, 'E', 1, 5)
  tried = wall_colors(tab)
  tab.reload()
  second = open_tab("/?wall=9")
  for either in [tab, second] {
    expect trial_status(either) == "Supposing glance C at row 4, column 4."
    expect wall_colors(either) == tried and tried != wall_9_begun
  }

  second.click("Drop")
  for either in [tab, second] {
    expect wall_colors(either) == wall_9_begun and trial_status(either) == ""
    expect either.is_visible("Glance E, not placed")
    choose_glance(either, 'F')
    expect not bench(either)[2].contains("green")
    choose_glance(either, 'C')
    expect whereabouts(either).starts_with("Glance C is at row 4, column 4. Drag")
    expect marks_listed(either) == ""
  }

  second.click("Undo")
  for either in [tab, second] {
    expect trial_status(either) == "Supposing glance C at row 4, column 4."
    expect wall_colors(either) == tried
    choose_glance(either, 'F')
    expect bench(either)[2].contains("green")
  }
}

test "a screen reader is told of the tiles that a trial has painted, and of no others" {
  tab = open_tab("/?wall=3")
  press_keys(tab, "2 6 p shift+down s n 2")
  expect wall_colors(tab)
    .ends_with("; blank red red red blue; blank blue tentative red blank blank")
  expect bench(tab)[2] == "Under glance A: red red red; blue tentative red blank"
  tab.press("k")
  expect wall_colors(tab).ends_with("; blank blue red blank blank")
  expect bench(tab)[2] == "Under glance A: red red red; blue red blank"
}

// The wall in initials, with capitals for tentative tiles, a dash for gray and a dot for a blank.
fn sketch(tab: BrowserTab) -> Text {
  var letters = "", is_tentative = false
  for word in wall_colors(tab).words() {
    initial = if word.starts_with("blank") {
      "."
    } else if word.starts_with("gray") {
      "-"
    } else {
      word.first_bytes(1)
    }

    if word != "tentative" {
      letters.add(if is_tentative { initial.upper_ascii() } else { initial })
    }

    if word.ends_with(";") { letters.add(" ") }
    is_tentative = word == "tentative"
  }

  letters
}

test "reading on from a wrong place stops at the first cross, and ruling it out leaves a mark" {
  set_time_limit(120s)
  tab = wall_9_with_c_in(5)
  expect tab.count(css(".is-clashing")) == 0 and not tab.is_visible(role(:button, "Read on"))
  tab.press("r")
  expect wall_colors(tab) == wall_9_begun
  tab.click("Suppose")
  expect tab.is_focused("Read on")
  tab.click("Read on")
  expect sketch(tab) == "cyy.... cyb.... ryy.... ccy.YYY bby.Y.. bbb...."
  expect trial_status(tab)
    == "Supposing glance C at row 4, column 5. Read on painted 4 tiles. Glance D has a cross."
  expect tab.attribute("Glance D, has a clash", "aria-pressed") == "true"
  stored = stored_text(tab)
  tab.click("Read on")
  expect stored_text(tab) == stored
  expect trial_status(tab).ends_with("5. Read on painted nothing. Glance D has a cross.")

  tab.click("Rule out")
  expect wall_colors(tab) == wall_9_begun and tab.is_visible("Glance C, not placed")
  expect marks_listed(tab) == "Ruled out for glance C: row 4, column 5."
  expect marks_drawn(tab) == [(4, 5)]
  choose_glance(tab, 'E')
  expect marks_listed(tab) == "" and marks_drawn(tab).is_empty()
  tab.reload()
  choose_glance(tab, 'D')
  expect marks_listed(tab) == "Ruled out for glance D: row 1, column 3."
  expect marks_drawn(tab) == [(1, 3)]
}

test "reading on from the right place is one move, and Keep makes its tiles ordinary" {
  tab = wall_9_with_c_in(4)
  press_keys(tab, "s r")
  read = "cyyY... cybY... ryyY... ccyYYY. bbyYYY. bbbBBB."
  expect sketch(tab) == read
  expect trial_status(tab).ends_with("Read on painted 12 tiles. Nothing is left to read.")
  expect tab.count(css(".is-explained")) == 4 and tab.is_visible("Glance E, not placed")
  tab.click("Undo")
  expect wall_colors(tab) == wall_9_begun
    and trial_status(tab) == "Supposing glance C at row 4, column 4."
  tab.click("Redo")
  expect sketch(tab) == read
  tab.click("Keep")
  expect sketch(tab) == read.lower_ascii() and trial_status(tab) == ""
  tab.click("Hint")
  expect hint_shown(tab) == "Glance E has only one place where nothing clashes."
}

test "solving the wall ends the trial, and one Undo opens it again" {
  tab = open_after_hints("3", 12)
  put_glance(tab, 'E', 3, 1)
  press_keys(tab, "s r")
  expect sketch(tab) == "crcrc rmrrr brrrb bbrbb" and tab.is_visible("Heart")
  tab.click("Undo")
  expect sketch(tab) == "crcrc rmrrr .rrrb .brbb"
  expect trial_status(tab) == "Supposing glance E at row 3, column 1."
}

test "wall 12's first unknown jump is read on for 28 tiles" {
  tab = open_after_hints("12", 6)
  tab.resize(390, 700)
  put_glance(tab, 'D', 1, 2)
  tab.click("Suppose")
  tab.click("Read on")
  expect is_on_phone_screen(tab, css("#wall"))
  expect trial_status(tab).ends_with("Read on painted 28 tiles. Nothing is left to read.")
  rows = sketch(tab).lower_ascii().words().list().map(row => Text(row))
  expect rows[2] == "crmymrc" and rows[6] == "......."
  expect tab.count(css(".is-clashing")) == 0 and tab.is_visible("Glance G, not placed")
  tab.click("Drop")
  expect is_on_phone_screen(tab, css("#wall")) and trial_status(tab) == ""
}

test "a phone shows the whole wall with a trial's buttons and words, and needs no scrolling" {
  set_time_limit(120s)
  (address, letter) = each(("12", u8('D')), ("9", u8('C')), ("hard-4294967295", u8('I')))
  tab = open_tab("/?wall={address}")
  tab.resize(390, 700)
  choose_glance(tab, letter)
  press_keys(tab, "shift+down s x shift+down s r")
  for target in [
    css("#wall"), css("#lit-line"), "Read on", "Keep", "Drop", "Rule out", css("#trial"),
  ] {
    expect is_on_phone_screen(tab, target)
  }

  expect not tab.overflows_horizontally(css("html"))
}

test "wall 9 and the help teach trials, and the help lists their keys" {
  tab = open_tab("/?wall=9")
  expect tab.has_text(css(".lesson"), "Suppose one and Read on")
  tab.click("How to play")
  for command in ["Suppose", "Read on", "Keep", "Drop", "Rule out"] {
    expect tab.has_text(css(".help ul"), command)
  }

  tab.click("Keys")
  for command in [
    "Suppose",
    "Read on",
    "Keep the",
    "Drop the",
    "Rule out",
    "Clear the glance's marks",
  ] {
    expect tab.has_text(css(".help details"), command)
  }
}

test "Drop's key puts back what the trial began with, through Undo and Redo" {
  tab = wall_9_with_c_in(4)
  before = stored_text(tab)
  press_keys(tab, "s r k ctrl+z 2 backspace ctrl+z ctrl+shift+z d")
  expect stored_text(tab) == before
}

test "each command on a trial or a mark is one move, which another tab sees and Undo takes back" {
  set_time_limit(120s)
  tab = wall_9_with_c_in(4)
  other = open_tab("/?wall=9")
  var saves: List<Text?> = [stored_text(tab)]
  for key in "s r d s x m shift+down b b s k".words() {
    tab.press(key)
    expect stored_text(tab) != saves[saves.size - 1]
    saves.push(stored_text(tab))
    expect wall_colors(other) == wall_colors(tab)
      and trial_status(tab).starts_with(trial_status(other))
    expect (trial_status(other) == "") == (trial_status(tab) == "")
  }

  for save in reverse saves[..saves.size - 1] {
    tab.press("ctrl+z")
    expect stored_text(tab) == save
  }
}
