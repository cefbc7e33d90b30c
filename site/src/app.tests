import test_tabs { css, open_blank_tab, open_tab }
import ./views/hands { problems }

test "the page opens on a sample, painted and raised" with test_tabs {
  tab = open_tab("/")
  expect tab.count(css("#easel [data-region]")) == 6
  expect tab.count(css("#preview [data-region]")) == 6
}

test "keys pick a tool, undo and redo, but not while a name is being typed" with test_tabs {
  tab = open_tab("/")
  tab.click("Remove The wave")
  tab.press("ctrl+z")
  expect tab.count(css("#key li")) == 6
  tab.press("ctrl+shift+z")
  expect tab.count(css("#key li")) == 5
  tab.press("e")
  tab.press_in("Name", "b")
  expect tab.attribute("Eraser", "aria-pressed") == "true"
}

test "nothing that's clicked or typed breaks the page" with test_tabs {
  set_time_limit(120s)
  open_tab("/").run_random_steps(120)
}

test "a saved picture that can't be read is reported" with test_tabs {
  tab = open_blank_tab()
  tab.store(:local, "picture", "[]")
  tab.visit("/")
  expect tab.is_visible("Your saved picture couldn't be read, so this is the example.")
}

test "so is one in the area that the page now saves to" with test_tabs {
  tab = open_tab("/")
  tab.store(:unsent, "picture", "[]")
  tab.reload()
  expect tab.is_visible("Your saved picture couldn't be read, so this is the example.")
}

test "the example in README.md goes as it says" with test_tabs {
  tab = open_tab("/")
  expect problems(tab) == ["Parts of Foam are too thin to read."]
  tab.click("Blend away the thin parts of Foam")
  expect tab.is_visible("Every region is raised, labeled and unlike its neighbors.")
  for button in ["Export", "Master (SVG)", "Key (SVG)", "Tour (text)"] { tab.click(button) }
  expect tab.downloads().map(file => file.name)
    == ["The Great Wave - master.svg", "The Great Wave - key.svg", "The Great Wave - tour.txt"]
  expect tab.downloads()[2]
    .text()
    .contains(
      "3. Mount Fuji\nFind its label in the middle, and follow the line down. Its texture is solid, and it covers about 2% of the picture. It borders The wave and Sky."
    )
}
