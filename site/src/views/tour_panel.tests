import test_tabs { css }
import ../rules/grid { block_at }
import ./hands { open_with, picture_of }

test "moving a stop renumbers the key, and its words go with it" with test_tabs {
  tab = open_with(picture_of([("Sky", block_at(0, 0, 160, 56)), ("Sea", block_at(0, 56, 160, 56))]))
  tab.click("Tour")
  tab.type("About Sky", "It's dark.")
  tab.focus(css("[aria-label='Stops'] li:first-child button"))
  for key in ["space", "down", "space"] { tab.press(key) }
  expect tab.texts(css(".stop strong")) == ["1. Sea", "2. Sky"]
  expect tab.texts(css("#key span")) == ["Sea", "Sky"]
  expect tab.value("About Sky") == "It's dark." and tab.value("About Sea") == ""
}
