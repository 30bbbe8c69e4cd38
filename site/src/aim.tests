test "the weakest and strongest tosses straight ahead" {
  expect Aim { strength: 0 }.target() == Vector { y: 250.0 }
  expect Aim { strength: 100 }.target() == Vector { y: 950.0 }
}

test "a positive direction goes to the right" {
  target = Aim { direction: 60, strength: 60 }.target()
  expect target.x.is_near(450.0, 0.01) and target.y.is_near(549.42, 0.01)
}

test "every curve leaves at its arc and ends at its target" (aim: Aim) {
  velocity = aim.velocity()
  expect velocity.z.atan2(velocity.flat().length()).to_degrees().is_near(F64(aim.arc), 0.001)
  expect (aim.point_along(1.0) - aim.target() - Vector { z: 7.0 }).length() < 0.001
}

test "aiming at a target gives back its aim" (aim: Aim) {
  expect Aim { arc: aim.arc }.toward(aim.target()) == aim
}

test "every place where a hoop can lie can be aimed at" (spot: floor.Spot) {
  if floor.is_within_walls(spot) {
    expect (Aim {}.toward(Vector.at(spot)).target() - Vector.at(spot)).length() < 7.0
  }
}
