test "a pointer on a place's picture is traced back to that place" (
  camera: Camera,
  spot: floor.Spot,
) {
  point = camera.project(Vector.at(spot))
  expect camera.floor_at(point.x / camera.width + 0.5, point.y / camera.height).nearest_spot()
    == spot
}

test "further things are drawn higher up and smaller, and so are lifted things higher" {
  (near, far) = (Vector { x: 100.0 }, Vector { x: 100.0, y: 1000.0 })
  expect Camera.front.project(near) == Point { x: 100.0, y: 1009.0 }
  expect Camera.front.project(far).y < 1009.0 and Camera.front.project(far).x < 100.0
  expect Camera.front.project(near + Vector { z: 100.0 }) == Point { x: 100.0, y: 919.0 }
  expect Camera.above.project(far) == Point { x: 100.0, y: 120.0 }
}
