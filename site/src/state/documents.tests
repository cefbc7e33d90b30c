import codec
import random
import sha256
import test_tabs { open_blank_tab }
import ../rules/grid { block_at }
import ../rules/scenes { add_detail, picture_of, pin, sixteen_tiles, troubled_picture }
import ../rules/textures { Texture }

// What the page saved before there were details.
fn in_first_format(scene: Picture) -> Text {
  json.fill(
    `{"caption":?,"readers":?,"paint":?,"regions":?}`,
    scene.caption,
    scene.readers,
    scene.paint,
    scene.regions,
  )
}

// Each digest is of the files that the page exported before there were details.
test "an older picture opens, and has the same master, key and tour" with test_tabs {
  set_time_limit(120s)
  (scene, drawings, tour) = each(
    (great_wave.paint(), "bb22ae5a9ef95ef2", "f940c5f41a855200"),
    (pearl_earring.paint(), "98d6a243d7e00142", "f736a622e3b9f6a4"),
    (sixteen_tiles(), "42ff3d2872842f2b", "24b0d8da9ae29641"),
    (troubled_picture(), "2eab5ef5e3531a1b", "4ca648c5e280d365"),
  )

  expect digests_of_export(in_first_format(scene)) == (drawings, tour)
}

// One digest is of the master and the key, and the other of the tour.
fn digests_of_export(saved: Str) -> (Text, Text) {
  tab = open_blank_tab()
  tab.store(:local, "picture", saved)
  tab.visit("/")
  for button in ["Export", "Master (SVG)", "Key (SVG)", "Tour (text)"] { tab.click(button) }
  files = tab.downloads().map(file => file.body)
  tour = without_later_words(files[files.size - 1].utf8_lossy())
  (digest_of(files[..files.size - 1].flat_map(file => file)), digest_of(tour))
}

// Takes out what the tour has learned to say since the digests were recorded.
fn without_later_words(take tour: Text) -> Text {
  for id in 1..=16 {
    tour = tour.replace("The texture of Region {id} may be hard to feel. ", "")
  }

  tour.replace("2 dots on the left and in the middle", "2 dots in the middle")
}

fn digest_of(bytes: [u8]) -> Text { codec.hex(sha256.sha256(bytes)[..8]) }

// Sixteen small regions and a line are heaped in a corner, so that their labels compete for room.
// Some are narrow, so each is pinned to the texture that it had when the digests were recorded.
fn heap(seed: Int) -> Picture {
  var rng = random.new(seed)
  var scene = picture_of(List.filled_by(16, _ => {
    ("", block_at(rng.below(60), rng.below(40), 6 + rng.below(20), 6 + rng.below(20)))
  }))

  add_detail(edit scene, "Rope", [[(0, rng.below(60)), (90, rng.below(60))]])
  for at, name in heap_textures[seed - 1].words().list() {
    pin(edit scene, at + 1, Texture.from_name(name) else panic("no such texture"))
  }

  scene
}

const heap_textures: List<Str> = [
  "solid fine_dots waves large_dots level_lines mesh rings upright_lines zigzags solid large_dots level_lines mesh solid slanted_lines fine_dots",
  "solid fine_dots waves large_dots mesh level_lines slanted_lines rings zigzags fine_dots upright_lines waves level_lines mesh solid zigzags",
  "fine_dots solid waves level_lines large_dots mesh slanted_lines zigzags rings upright_lines fine_dots waves zigzags mesh solid solid",
]

// Each digest is of the files that the page exported before a label could have a spot.
test "a picture with no spots has the same master, key and tour as before" with test_tabs {
  set_time_limit(120s)
  (scene, drawings, tour) = each(
    (pearl_earring.paint(), "7ebf043dfc9029ca", "5dbd458795bba17f"),
    (heap(1), "b79f589463d0f29e", "877d6f1e840a2b74"),
    (heap(2), "ee6fb0a370ada1a8", "623bade8d5cf8095"),
    (heap(3), "82d194587e764936", "ea8e1702b424eb0f"),
  )

  saved = json.encode(scene)
  expect not saved.contains(`"spot"`)
  expect digests_of_export(saved) == (drawings, tour)
}
