// Work that earlier versions of the page saved goes on opening.
import test_tabs { css }
import ../player {
  choose_glance, is_solved, listed, marks_listed, solve_by_hints, trial_status, wall_colors,
}
import ../stored { open_with_text }

with test_tabs

// This text was recorded from the page, before it saved a patchwork's kind.
test "a patchwork that an earlier version saved as solved isn't listed" {
  stored = `{"attempts":{"small-7":{"paint":[[{"x":2,"y":0},"blue"],[{"x":3,"y":0},"gray"],`
    + `[{"x":2,"y":1},"cyan"],[{"x":3,"y":1},"magenta"],[{"x":1,"y":2},"red"],`
    + `[{"x":1,"y":3},"red"],[{"x":1,"y":0},"green"],[{"x":0,"y":0},"gray"],`
    + `[{"x":1,"y":1},"yellow"],[{"x":0,"y":1},"cyan"],[{"x":0,"y":2},"gray"],`
    + `[{"x":0,"y":3},"blue"]],"landings":[[5,{"x":1,"y":0}],[4,{"x":0,"y":2}]],"notes":[]},`
    + `"medium-9":{"paint":[[{"x":0,"y":1},"red"]],"landings":[],"notes":[]}},`
    + `"solved":[],"latest":"medium-9"}`

  tab = open_with_text("/?wall=1", stored)
  expect listed(tab) == ["Medium patchwork 9 1 tile painted"]
  tab.click("Paint red")
  tab.visit("/?wall=small-7")
  expect is_solved(tab) and listed(tab) == ["Medium patchwork 9 1 tile painted"]
}

test "work that was saved before there were trials opens, and can be put on trial" {
  stored =
    `{"attempts":{"small-7":{"paint":[[{"x":2,"y":0},"blue"]],"landings":[[5,{"x":1,"y":0}]],`
      + `"notes":[]}},"solved":[],"latest":"small-7","kinds":{"small-7":"unfinished"},"cleared":""}`

  tab = open_with_text("/", stored)
  expect wall_colors(tab).starts_with("blank blank blue blank;")
  choose_glance(tab, 'E')
  tab.click("Suppose")
  expect trial_status(tab) == "Supposing glance E at row 1, column 2."
}

test "a trial that was saved before one press could mark keeps its marks when it's dropped" {
  set_time_limit(120s)
  work = `"paint":[],"landings":[[3,{"x":2,"y":3}],[5,{"x":0,"y":0}]],"notes":[]`
  stored = `{"attempts":{"9":{`
    + work
    + `,"trial":{"number":3,`
    + work
    + `},`
    + `"marks":[{"first":5,"place":{"x":0,"y":0}}]}},"solved":[],"latest":"9","kinds":{},"cleared":""}`

  tab = open_with_text("/", stored)
  choose_glance(tab, 'E')
  if each(false, true) { tab.click("Unmark place") }
  tab.click("Drop")
  expect marks_listed(tab) == "Ruled out for glance E: row 1, column 1."
}

// This text and these clues were recorded from the page, when it still dealt hard-0.
test "a hard patchwork that's no longer dealt is still listed, and opens with its work" {
  set_time_limit(120s)
  stored = `{"attempts":{"hard-0":{"paint":[[{"x":2,"y":3},"red"]],"landings":[],"notes":[],`
    + `"marks":[]}},"solved":[],"latest":"hard-0","kinds":{"hard-0":"unfinished"},"cleared":""}`

  tab = open_with_text("/?wall=1", stored)
  tab.click("Walls")
  tab.click("Hard patchwork 0, 1 tile painted")
  expect wall_colors(tab).replace("blank", ".")
    == ". gray . . . cyan .; . . . . . cyan .; . . . . blue . .; . . red . . . .; "
      + ". red . . . . magenta; red . . . . . .; . . . . . . ."
  expect tab.texts(css(".jump")) == ["→4 ↓1", "←3 ↑4", "?", "?", "?", "?", "?", "←3", "?"]
  solve_by_hints(tab)
  tab.click("Next wall")
  expect tab.address() == "/?wall=hard-1"
}
