import codec
import sha256
import test_tabs { open_blank_tab }
import ../views/hands { sixteen_tiles, troubled_picture }

// What the page saved before there were details.
fn in_first_format(scene: Picture) -> Text {
  json.fill(
    `{"caption":?,"readers":?,"paint":?,"regions":?}`,
    scene.caption,
    scene.readers,
    scene.paint,
    scene.regions,
  )
}

// Each digest is of the files that the page exported before there were details.
test "an older picture opens, and has the same master, key and tour" with test_tabs {
  set_time_limit(120s)
  (scene, digest) = each(
    (great_wave.paint(), "5be75dc0551292c5"),
    (pearl_earring.paint(), "7dcae7976fccf554"),
    (sixteen_tiles(), "68c3b4c981a82ec7"),
    (troubled_picture(), "86b3bf5dd931b451"),
  )

  tab = open_blank_tab()
  tab.store(:local, "picture", in_first_format(scene))
  tab.visit("/")
  for button in ["Export", "Master (SVG)", "Key (SVG)", "Tour (text)"] { tab.click(button) }
  files = tab.downloads().flat_map(file => file.body)
  expect codec.hex(sha256.sha256(files)[..8]) == digest
}
