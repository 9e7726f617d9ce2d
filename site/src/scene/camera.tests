const ground = Bounds { west: 0.0, east: 12.0, north: 0.0, south: 8.0 }

test "the ground and the rocks round it fit on any screen, in either view" {
  for (width, height, header) in [
    (1280.0, 640.0, 56.0), (390.0, 560.0, 94.0), (320.0, 300.0, 150.0), (800.0, 260.0, 56.0),
    (2400.0, 1200.0, 56.0),
  ] {
    for overhead in [0.0, 0.5, 1.0] {
      camera = Camera.fitting(ground, width, height, header, overhead)
      top_left = camera.project(Vector { x: -1.0, y: -0.9 })
      bottom_right = camera.project(Vector { x: 13.0, y: 8.9 })
      expect top_left.x > 0.0 and top_left.y > header
      expect bottom_right.x < width and bottom_right.y < height
    }
  }
}

test "a pixel leads back to the ground that it shows" {
  camera = Camera.fitting(ground, 1280.0, 640.0, 56.0, 0.0)
  place = Vector { x: 3.5, y: 6.25 }
  expect (camera.ground_at(camera.project(place)) - place).length() < 1e-9
}
