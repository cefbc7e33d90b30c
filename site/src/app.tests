import test_tabs { css, open_blank_tab, open_tab }

test "the page opens on a sample, painted and raised" with test_tabs {
  tab = open_tab("/")
  expect tab.count(css("#easel [data-region]")) == 6
  expect tab.count(css("#preview [data-region]")) == 6
}

test "keys pick a tool, undo and redo, but not while a name is being typed" with test_tabs {
  tab = open_tab("/")
  tab.click("Remove The wave")
  tab.press("ctrl+z")
  expect tab.count(css("#key li")) == 6
  tab.press("ctrl+shift+z")
  expect tab.count(css("#key li")) == 5
  tab.press("e")
  tab.press_in("Name", "b")
  expect tab.attribute("Eraser", "aria-pressed") == "true"
}

test "nothing that's clicked or typed breaks the page" with test_tabs {
  set_time_limit(120s)
  open_tab("/").run_random_steps(120)
}

test "a saved picture that can't be read is reported" with test_tabs {
  tab = open_blank_tab()
  tab.store(:local, "picture", "[]")
  tab.visit("/")
  expect tab.is_visible("Your saved picture couldn't be read, so this is the example.")
}

test "so is one in the area that the page now saves to" with test_tabs {
  tab = open_tab("/")
  tab.store(:unsent, "picture", "[]")
  tab.reload()
  expect tab.is_visible("Your saved picture couldn't be read, so this is the example.")
}
