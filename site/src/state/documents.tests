import codec
import random
import sha256
import test_tabs { open_blank_tab }
import ../rules/grid { block_at }
import ../views/hands { add_detail, picture_of, sixteen_tiles, troubled_picture }

// What the page saved before there were details.
fn in_first_format(scene: Picture) -> Text {
  json.fill(
    `{"caption":?,"readers":?,"paint":?,"regions":?}`,
    scene.caption,
    scene.readers,
    scene.paint,
    scene.regions,
  )
}

// Each digest is of the files that the page exported before there were details.
test "an older picture opens, and has the same master, key and tour" with test_tabs {
  set_time_limit(120s)
  (scene, digest) = each(
    (great_wave.paint(), "5be75dc0551292c5"),
    (pearl_earring.paint(), "7dcae7976fccf554"),
    (sixteen_tiles(), "68c3b4c981a82ec7"),
    (troubled_picture(), "86b3bf5dd931b451"),
  )

  expect digest_of_export(in_first_format(scene)) == digest
}

fn digest_of_export(saved: Str) -> Text {
  tab = open_blank_tab()
  tab.store(:local, "picture", saved)
  tab.visit("/")
  for button in ["Export", "Master (SVG)", "Key (SVG)", "Tour (text)"] { tab.click(button) }
  files = tab.downloads().flat_map(file => file.body)
  codec.hex(sha256.sha256(files)[..8])
}

// Sixteen small regions and a line are heaped in a corner, so that their labels compete for room.
fn heap(seed: Int) -> Picture {
  var rng = random.new(seed)
  var scene = picture_of(List.filled_by(16, _ => {
    ("", block_at(rng.below(60), rng.below(40), 6 + rng.below(20), 6 + rng.below(20)))
  }))

  add_detail(edit scene, "Rope", [[(0, rng.below(60)), (90, rng.below(60))]])
  scene
}

// Each digest is of the files that the page exported before a label could have a spot.
test "a picture with no spots has the same master, key and tour as before" with test_tabs {
  set_time_limit(120s)
  (scene, digest) = each(
    (pearl_earring.paint(), "6155ff0efa907582"),
    (heap(1), "ac6a2e2acc63c4f3"),
    (heap(2), "d4e0fe38037de576"),
    (heap(3), "b97602365e231c39"),
  )

  saved = json.encode(scene)
  expect not saved.contains(`"spot"`)
  expect digest_of_export(saved) == digest
}
