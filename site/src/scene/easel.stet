// Puts frames on a canvas. The land seldom changes, so it's painted once on a sheet of its own.
import browser
import ./brush { Brush }
import ./camera { Camera }
import ./color { Palette }
import ./field { Field }
import ./picture { Frame }

// What the sheet of land was last painted from.
data Look { field: Field, camera: Camera, palette: Palette, density: F64 }

pub type Easel {
  pen: CanvasRenderingContext2D,
  land_pen: CanvasRenderingContext2D,
  land: Look? = none,
}

// Returns none if the browser can't draw in 2D.
pub fn Easel.on(canvas: HTMLCanvasElement) -> Easel? {
  sheet = try document.create_element("canvas").as<HTMLCanvasElement>()
  Easel { pen: try canvas.get_context("2d"), land_pen: try sheet.get_context("2d") }
}

pub fn Easel.paint(edit self, field: Field, camera: Camera, palette: Palette, frame: Frame) {
  if camera.width < 1.0 or camera.height < 1.0 { return }
  look = Look { field, camera, palette, density: window.device_pixel_ratio.clamp(1.0, 2.0) }
  if @land != look or is_reset(@pen) or is_reset(@land_pen) {
    resize(@pen, look)
    resize(@land_pen, look)
    picture.paint_land(Brush { pen: @land_pen, camera, palette }, field)
    @land = look
  }

  brush = Brush { pen: @pen, camera, palette }
  picture.paint_sea(brush, field, frame.seconds)
  @pen.draw_image(@land_pen.canvas, 0, 0, camera.width, camera.height)
  picture.paint_play(brush, field, frame)
}

// Gives a canvas a pixel for each of the screen's, which also wipes it and resets its pen.
fn resize(pen: CanvasRenderingContext2D, look: Look) {
  pen.canvas.width = (look.camera.width * look.density).to_int_clamped()
  pen.canvas.height = (look.camera.height * look.density).to_int_clamped()
  pen.scale(look.density, look.density)
  pen.line_join = :round
  pen.line_cap = :round
}

// After losing its graphics, the browser gives each canvas back blank, and without what `resize`
// set on its pen.
fn is_reset(pen: CanvasRenderingContext2D) -> Bool { pen.line_join != :round }
