import ../rules/master
import ../rules/plan { Plan }
import ../rules/repairs
import ../words/tour

fn has_new_warning(scene: Picture) -> Bool {
  before = master.make(Plan { ..scene.plan(), details: [] }).warnings
  master.make(scene.plan()).warnings.any(it => not before.has(it))
}

test "her eyes, nose and lips bring no new warning, even once the pearl is thickened" {
  var scene = paint()
  expect not has_new_warning(scene)
  repairs.thicken(edit scene, 5)
  expect not has_new_warning(scene)
}

test "the tour stops at her eyes, nose and lips" {
  stops = tour.write(paint(), master.make(paint().plan()))[6..9]
  expect stops.map(it => "{it.heading}: {it.text.cut('.').0}") == [
    "Eyes: Feel for 2 dots on the left and in the middle, on Face and neck",
    "Nose: Feel for 1 line on the left, on Face and neck",
    "Lips: Feel for 2 lines in the middle, on Face and neck",
  ]
}
