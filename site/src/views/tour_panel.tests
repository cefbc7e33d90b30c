import test_tabs { css }
import ../rules/grid { block_at }
import ../rules/scenes { add_detail, picture_of, seascape }
import ./hands { open_with }

test "moving a stop renumbers the key, and its words go with it" with test_tabs {
  tab = open_with(seascape())
  tab.click("Tour")
  tab.type("About Sky", "It's dark.")
  tab.focus(css("[aria-label='Stops'] li:first-child button"))
  for key in ["space", "down", "space"] { tab.press(key) }
  expect tab.texts(css(".stop strong")) == ["1. Sea", "2. Sky"]
  expect tab.texts(css("#key span")) == ["Sea", "Sky"]
  expect tab.value("About Sky") == "It's dark." and tab.value("About Sea") == ""
}

test "details are put in order too, and the tour has their words" with test_tabs {
  var scene = picture_of([("Face", block_at(40, 16, 80, 80))])
  add_detail(edit scene, "Mouth", [[(65, 80), (95, 80)]])
  add_detail(edit scene, "Eyes", [[(65, 35)], [(95, 35)]])
  tab = open_with(scene)
  tab.click("Tour")
  tab.type("About Mouth", "It's closed.")
  tab.focus(css("[aria-label='Stops at details'] li:first-child button"))
  for key in ["space", "down", "space"] { tab.press(key) }
  expect tab.texts(css(".stop strong")) == ["1. Face", "Eyes", "Mouth"]
  tab.click("Export")
  expect tab.texts(css("#tour h3"))[2..] == ["1. Face", "Eyes", "Mouth"]
  expect tab.texts(css("#tour p")).last() == "Feel for 1 line at the bottom, on Face. It's closed."
}
