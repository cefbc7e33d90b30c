import codec
import test_tabs { BrowserTab, css, open_tab, wait }
import ./hands { drag_through }

with test_tabs

const one_pixel_gif = "R0lGODlhAQABAIAAAAAAAP///yH5BAEAAAAALAAAAAABAAEAAAIBRAA7"

fn open_with_photo(body: [u8]) -> BrowserTab {
  tab = open_tab("/")
  tab.add_file("photo.gif", "image/gif", body)
  tab.type(css("main input[type=file]"), "photo.gif")
  wait(1s)
  tab
}

test "a photo lines up with the grid, and can be painted through" {
  tab = open_with_photo(codec.from_base64(one_pixel_gif) else panic("bad base64"))
  (photo_box, easel) = (tab.bounding_box(css("#photo")), tab.bounding_box(css("#easel")))
  expect (photo_box.width - easel.width * 160.0 / 176.0).abs() < 1.0
  expect (photo_box.height - easel.height * 112.0 / 128.0).abs() < 1.0
  drag_through(tab, [(130, 20)], aim: :corner)
  expect not tab.is_disabled("Undo")
  tab.click("Put the photo away")
  expect tab.count(css("#photo")) == 0
}
