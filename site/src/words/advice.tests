import ../rules/grid { block_at }
import ../views/hands { picture_of }

test "a warning about a label names its region" {
  scene = picture_of([("Sky", block_at(0, 0, 160, 56)), ("Sea", block_at(0, 56, 160, 56))])
  made = master.make(scene.plan())
  expect problem(:unlabeled(2), scene, made) == "There's no room to label Sea."
  expect problem(:cut_by_label(2), scene, made) == "A label cuts through part of Sea."
}
