// What the page tests do and read, as a player would.
import test_tabs { BrowserTab, css, open_blank_tab, wait }
import ./rules/atlas
import ./rules/design { Design, Name }
import ./rules/layout { Layout }
import ./rules/link
import ./rules/position_link
import ./rules/routes
import ./rules/tour

// The made shore Cove, whose par is 7.
pub const cove_query = "made=AQACAQQJDQECBAQWJw5Db3Zl72268367"
pub const cove_address = "/?{cove_query}"

// Every frame is painted, so most tests get by with a few small ones.
pub data Device {
  width: Int = 700,
  height: Int = 500,
  pixel_ratio: F64 = 1.0,
  frame_rate: Int = 4,
  has_touch: Bool = false,
  wants_stillness: Bool = false,
}

pub const phone = Device { width: 390, height: 800, has_touch: true }

// Tabs share their storage, unless they name different browsers.
pub fn open(address: Str, device: Device = Device {}, browser: Str = "tab") -> BrowserTab {
  tab = open_blank_tab(browser: browser)
  if device.has_touch { tab.add_touch_screen() }
  if device.wants_stillness { tab.set_reduced_motion(true) }
  tab.resize(device.width, device.height, pixel_ratio: device.pixel_ratio)
  tab.set_frame_rate(device.frame_rate)
  tab.visit(address)
  tab
}

pub fn link_to(layout: Layout, name: Name = "") -> Text {
  "/?made={link.write(Design { name, daylight: :morning, layout })}"
}

pub fn link_to_position(number: atlas.Number, letters: Str) -> Text {
  game = routes.played(atlas.shore(number).game, letters)
  "/?p={position_link.write(:numbered(number), game) else panic("that game can't be sent")}"
}

// L and R are the ropes, and any other letter is its own key. This doesn't wait for the statues.
pub fn press(tab: BrowserTab, letters: Str) {
  for letter in letters.chars {
    tab.press(match letter {
      'L' => "left"
      'R' => "right"
      else => "{letter}"
    })
  }
}

// Clicks the ropes that some letters stand for, and waits until the statues are still.
pub fn pull(tab: BrowserTab, letters: Str) {
  for side in routes.pulls(letters) { tab.click("Pull {side.name}") }
  wait(500ms * letters.size + 1s)
}

pub fn choose(tab: BrowserTab, number: tour.Number) {
  tab.click("Shores")
  tab.click(css(".tile strong", text: tour.shore(number).name))
}

pub fn score(tab: BrowserTab) -> Text { tab.texts(css(".score > *")).join(", ") }
pub fn message(tab: BrowserTab) -> Text { tab.texts(css(".deck [role=status]")).join("") }
pub fn picture(tab: BrowserTab) -> Text { tab.attribute(css("canvas"), "aria-label") else "" }

// Each made shore that Shores lists, as in "Cove best 10, par 7".
pub fn listed(tab: BrowserTab) -> List<Text> {
  tab.click("Shores")
  tiles = tab.texts(css(".made .tile"))
  tab.click("Close")
  tiles
}
