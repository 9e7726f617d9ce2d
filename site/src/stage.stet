// The canvas, and the loop that paints it.
import browser
import ./play
import ./scene/brush { Brush }
import ./scene/camera { Camera }
import ./scene/color
import ./scene/field { Field }
import ./scene/picture
import ./words

live field = Field(play.shore.game.board.ground)

// Gives the canvas a pixel for each of the screen's, and returns its size in CSS pixels.
fn fit_to_screen(canvas: HTMLCanvasElement, pen: CanvasRenderingContext2D) -> (F64, F64) {
  (width, height) = (F64(canvas.client_width), F64(canvas.client_height))
  density = min(window.device_pixel_ratio, 2.0)
  (columns, rows) = ((width * density).to_int_clamped(), (height * density).to_int_clamped())
  if canvas.width != columns { canvas.width = columns }
  if canvas.height != rows { canvas.height = rows }
  pen.set_transform(density, 0, 0, density, 0, 0)
  (width, height)
}

fn keep_painting(canvas: HTMLCanvasElement) {
  pen = canvas.get_context("2d") else return
  loop {
    _ = await Window.next_frame()
    (width, height) = fit_to_screen(canvas, pen)
    camera = Camera.fitting(@field.bounds, width, height, 0.0)
    brush = Brush { pen, camera, palette: color.palette(play.shore.daylight) }
    picture.paint(brush, @field, picture.Frame { game: play.game, motion: play.reel.current() })
  }
}

pub view Stage() {
  <canvas
    role="img"
    aria-label={words.picture(play.game)}
    on.mount={await keep_painting(element)}
  ></canvas>
}
