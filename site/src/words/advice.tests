import ../rules/scenes { seascape }

test "a warning about a label names its region" {
  scene = seascape()
  made = master.make(scene.plan())
  expect problem(:unlabeled(2), scene, made) == "There's no room to label Sea."
  expect problem(:cut_by_label(2), scene, made) == "A label cuts through part of Sea."
}
