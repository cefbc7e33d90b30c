// Compares whole exports with digests of them. If a change is meant to alter an export, look at the
// new files, and then record their digests here.
import codec
import random
import sha256
import test_tabs { open_blank_tab }
import ../rules/grid { block_at }
import ../rules/scenes { add_detail, picture_of, sixteen_tiles, troubled_picture }

// What the page saved before there were details.
fn in_first_format(scene: Picture) -> Text {
  json.fill(
    `{"caption":?,"readers":?,"paint":?,"regions":?}`,
    scene.caption,
    scene.readers,
    scene.paint,
    scene.regions,
  )
}

test "a picture in the first format opens, and has the recorded master, key and tour"
    with test_tabs {
  set_time_limit(120s)
  (scene, drawings, tour) = each(
    (great_wave.paint(), "bb22ae5a9ef95ef2", "f940c5f41a855200"),
    (pearl_earring.paint(), "98d6a243d7e00142", "f736a622e3b9f6a4"),
    (sixteen_tiles(), "42ff3d2872842f2b", "24b0d8da9ae29641"),
    (troubled_picture(), "2eab5ef5e3531a1b", "4ca648c5e280d365"),
  )

  expect digests_of_export(in_first_format(scene)) == (drawings, tour)
}

// One digest is of the master and the key, and the other of the tour.
fn digests_of_export(saved: Str) -> (Text, Text) {
  tab = open_blank_tab()
  tab.store(:local, "picture", saved)
  tab.visit("/")
  for button in ["Export", "Master (SVG)", "Key (SVG)", "Tour (text)"] { tab.click(button) }
  files = tab.downloads().map(file => file.body)
  (digest_of(files[..files.size - 1].flat_map(file => file)), digest_of(files[files.size - 1]))
}

fn digest_of(bytes: [u8]) -> Text { codec.hex(sha256.sha256(bytes)[..8]) }

// Sixteen small regions and a line are heaped in a corner, so that their labels compete for room.
fn heap(seed: Int) -> Picture {
  var rng = random.new(seed)
  var scene = picture_of(List.filled_by(16, _ => {
    ("", block_at(rng.below(60), rng.below(40), 6 + rng.below(20), 6 + rng.below(20)))
  }))

  add_detail(edit scene, "Rope", [[(0, rng.below(60)), (90, rng.below(60))]])
  scene
}

test "a picture with details and no spots has the recorded master, key and tour" with test_tabs {
  set_time_limit(120s)
  (scene, drawings, tour) = each(
    (pearl_earring.paint(), "7ebf043dfc9029ca", "376050db84635f1b"),
    (heap(1), "9e5db569ceed22d6", "4b79693ec6693b5e"),
    (heap(2), "b08b4ad11834c2af", "186e64971d4d4419"),
    (heap(3), "84b8574b0525ec86", "583e694aa3f4a982"),
  )

  saved = json.encode(scene)
  expect not saved.contains(`"spot"`)
  expect digests_of_export(saved) == (drawings, tour)
}
