// Where the page tests expect things to be on the screen.
import test_tabs { BoundingBox, BrowserTab, css }
import ./rules/atlas
import ./rules/ring { Ring }
import ./scene/camera { Camera }
import ./scene/field { Field }
import ./scene/space { Bounds, Pixel, Vector }

pub fn field_of(number: atlas.Number) -> Field {
  Field(Ring.round(number), atlas.shore(number).game.board.ground)
}

pub fn camera_on(tab: BrowserTab, ground: Bounds, is_overhead: Bool) -> Camera {
  (canvas, header) = (tab.bounding_box(css("canvas")), tab.bounding_box(css(".stage > header")))
  overhead = if is_overhead { 1.0 } else { 0.0 }
  Camera.fitting(ground, canvas.width, canvas.height, header.height, overhead)
}

// Rows and columns count from 1, as in the page's own words, and `z` is a height above the ground.
// This doesn't call space.stet's `place_of`, so that a slip there would show.
pub fn pixel_at(camera: Camera, row: F64, column: F64, z: F64 = 0.0) -> Pixel {
  camera.project(Vector { x: (column - 1.0) / 2.0, y: (row - 1.0) * 0.866, z })
}

// Each is a width and a height. Some are on either side of a width at which the layout changes.
pub fn forty_windows() -> List<(Int, Int)> {
  widths = [320, 390, 480, 539, 540, 568, 619, 620, 760, 900]
  widths.flat_map(width => [256, 320, 480, 640].map(height => (width, height)))
}

pub fn expect_no_overlap(boxes: [BoundingBox]) {
  for i, box in boxes { expect not boxes[..i].any(other => other.overlaps(box)) }
}

// The height of the header's two rows on an upright phone, which header.css has as 5.875rem.
const phone_header_height = 94.0

// On an upright phone, each of the ring's rocks is on the canvas, and below the header.
pub fn expect_ring_is_whole(field: Field, camera: Camera, phone_width: Int) {
  for rock in field.edge_rocks {
    for corner in rock.solid.faces.flat_map(face => face.corners) {
      Pixel { x, y } = camera.project(corner)
      expect 0.0 < x < F64(phone_width) and phone_header_height < y < camera.height
    }
  }
}
