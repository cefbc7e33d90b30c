import json
import test_tabs { BrowserTab, css, open_tab }
import ../rules/picture { Picture }
import ../samples/great_wave
import ../samples/pearl_earring
import ../rules/grid

with test_tabs

fn open_file(tab: BrowserTab, body: [u8]) {
  tab.add_file("picture.json", "application/json", body)
  tab.type(css("header input[type=file]"), "picture.json")
}

test "a new sheet is for the same readers" {
  tab = open_tab("/")
  tab.click("Readers")
  tab.type("Smallest gap", "4")
  tab.click("New")
  tab.click("Portrait sheet")
  expect tab.attribute(css("#easel"), "viewBox") == "-120 -120 1920 2640"
  expect tab.texts(css("#gap")) == ["6 mm"] and tab.count(css("#key li")) == 0
}

test "work is replaced only if the educator agrees" {
  tab = open_tab("/")
  tab.type("Name", "Sea")
  for (answer, title) in [("Cancel", "The Great Wave"), ("Replace", "Girl with a Pearl Earring")] {
    tab.click("New")
    tab.click("Example: Girl with a Pearl Earring")
    tab.click(answer)
    expect tab.texts(css("#picture-title")) == [title]
  }

  expect tab.texts(css("#checks strong")) == ["The pearl disappears from the raised picture."]
}

test "a saved copy opens again" {
  tab = open_tab("/")
  tab.type("Name", "Sea")
  tab.click("Save a copy")
  other = open_tab("/", browser: "another")
  open_file(other, tab.downloads()[0].body)
  expect other.value("Name") == "Sea" and other.count(css("#key li")) == 6
}

test "a file of another kind is refused, and changes nothing" {
  tab = open_tab("/")
  open_file(tab, "[1, 2]")
  expect tab.is_visible("That isn't a picture that was saved from this page.")
    and tab.is_disabled("Undo")
}

test "a file doesn't replace the readers' settings without asking" {
  tab = open_tab("/")
  tab.click("Save a copy")
  tab.click("Readers")
  tab.click("Unmark large dots and rings")
  open_file(tab, tab.downloads()[0].body)
  expect tab.is_visible("Replace The Great Wave?")
}

test "any one change to an example is enough for Open to ask, and Cancel keeps it" {
  set_time_limit(120s)
  (section, field, text) = each(
    ("Readers", "Smallest feature", "4"),
    ("Readers", "Smallest gap", "3"),
    ("Readers", "Labels", "Braille only"),
    ("Tour", "Artist and date", "X"),
  )

  tab = open_tab("/")
  tab.click("Save a copy")
  tab.click(section)
  tab.type(field, text)
  changed = tab.value(field)
  open_file(tab, tab.downloads()[0].body)
  tab.click("Cancel")
  expect tab.value(field) == changed
}

type Elsewhere = painted | set_gap | started_over

test "in a tab that has been asleep, New and Open go by the newest saved picture" {
  set_time_limit(120s)
  (news, choice) = (each(Elsewhere.all), each("Square sheet", "Example: The Great Wave", "Open"))
  tab = open_tab("/")
  var newest = great_wave.paint()
  match news {
    :painted => newest.paint_cells([grid.Point { x: 0, y: 0 }], 2)
    :set_gap => newest.readers.gap = 3
    :started_over => {
      tab.type("Name", "Sea")
      newest = pearl_earring.paint()
    }
  }

  tab.store(:unsent, "picture", json.encode(newest), is_heard: false)
  if choice == "Open" {
    open_file(tab, json.encode(Picture(:square)))
  } else {
    tab.click("New")
    tab.click(choice)
  }

  // A new picture keeps the readers' settings, so only a file would lose those.
  would_lose_work = news == :painted or (news == :set_gap and choice == "Open")
  expect tab.is_visible("Cancel") == would_lose_work
  if would_lose_work { tab.click("Cancel") }
  saved = json.try_decode<Picture>(tab.stored(:unsent, "picture") else "") else panic("unsaved")
  expect saved.readers == newest.readers
  if would_lose_work { expect saved == newest }
}
