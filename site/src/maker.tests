// What the editor's tests do and read, as someone who makes a shore would.
import test_tabs { BrowserTab, becomes_true, css }
import ./geometry { camera_on, field_of, pixel_at }
import ./rules/atlas
import ./scene/space { Pixel }

pub data Maker { tab: BrowserTab, number: atlas.Number }

// Opens the editor on a copy of the numbered shore that a tab is on.
pub fn make(tab: BrowserTab, number: atlas.Number) -> Maker {
  tab.click("Shores")
  tab.click("Make a shore")
  Maker { tab, number }
}

// Where a place is on the canvas, in the usual view. `z` is a height above it.
pub fn Maker.pixel(self, row: Int, column: Int, z: F64 = 0.0) -> Pixel {
  pixel_at(camera_on(@tab, field_of(@number).bounds, false), F64(row), F64(column), z: z)
}

pub fn Maker.point_at(self, row: Int, column: Int, z: F64 = 0.0) {
  pixel = @pixel(row, column, z: z)
  @tab.point_at(css("canvas"), pixel.x, pixel.y)
}

pub fn Maker.press(self, row: Int, column: Int, z: F64 = 0.0) {
  @point_at(row, column, z: z)
  @tab.pointer_down()
  @tab.pointer_up()
}

pub fn Maker.switch_rock(self, row: Int, column: Int) {
  @tab.click("Rocks")
  @press(row, column)
}

// Chooses a piece or a new statue by its button, and presses where its left corner should go.
pub fn Maker.place(self, button: Str, row: Int, column: Int) {
  @tab.click(button)
  @press(row, column)
}

pub fn Maker.turn(self, side: Str, times: Int) {
  for _ in 0..times { @tab.click("Turn {side}") }
}

// What the editor says of the par, once it knows.
pub fn Maker.par(self) -> Text {
  expect becomes_true(5s, () => not @tab.has_text(css(".score"), "Finding"))
  lines = @tab.texts(css(".score > *"))
  if lines[0] == "No par" { lines[1] } else { lines[0] }
}

pub fn Maker.message(self) -> Text { @tab.texts(css(".panel .message")).join("") }
