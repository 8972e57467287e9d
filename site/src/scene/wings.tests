fn wing_tip(pose: Pose) -> Vector {
  pose.place(
    pose.feathers(12).map(feather => feather.tip).max_by(tip => tip.x) else panic("no feathers")
  )
}

test "a dive folds her wings to less than half their span" {
  gliding = Pose { position: Vector {} }
  expect wing_tip(Pose { ..gliding, tuck: 1.0 }).x < wing_tip(gliding).x / 2.0
}

test "a bank to the right drops her right wing" {
  expect wing_tip(Pose { position: Vector {}, roll: 0.7 }).y < -0.4
}

test "her beak follows her pitch and her heading" {
  beak = Pose { position: Vector { y: 5.0 }, pitch: 0.5, heading: 0.3 }.place(Vector { z: 1.0 })
  expect (beak - Vector { x: 0.259, y: 5.479, z: 0.838 }).length() < 0.002
}
