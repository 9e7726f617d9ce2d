// The page's address, which only this file reads or spells. It has three forms:
//
//   ?p=CODE     a shared position, whose code is in rules/position_link.stet
//   ?made=CODE  a made shore, whose code is in rules/link.stet
//   ?shore=77   a numbered shore
//
// If an address has several, the first of these wins, even if it can't be read. Any of them is
// followed by `&draft` while the editor is open.
import browser
import router
import ./rules/atlas
import ./rules/game { Game }
import ./rules/link
import ./rules/place { Made, Place }
import ./rules/position_link { SharedPosition }

// A bad link is a code that can't be read or played. Any other address that names no shore is
// unknown.
pub type Destination = position(SharedPosition) | shore(Place) | bad_link | unknown

// What the address asked for when the page opened.
pub var destination = read_destination()
pub var asks_for_editor = router.query("draft") is not none

fn read_destination() -> Destination {
  if router.query("p") is some(code) {
    return :position(position_link.read(code) else return :bad_link)
  }

  if router.query("made") is some(code) {
    return :shore(:made(Made.from_link(code) else return :bad_link))
  }

  number = router.query("shore")?.to_int() else return :unknown
  :shore(:numbered(atlas.Number.of(number) else return :unknown))
}

// It's none if the game has no pulls, or too many.
pub fn of_position(place: Place, game: Game) -> Href? {
  code = try position_link.write(place, game)
  "?p={code}"
}

pub fn of_shore(place: Place) -> Href {
  match place {
    :made(made) => "?made={link.write(made.design())}"
    :numbered(number) => "?shore={number}"
  }
}

// Takes the present address's place, so that Back leaves the page.
pub fn show(query: Href, is_editing: Bool) {
  router.replace(if is_editing { "{query}&draft" } else { query })
}

// The whole address, to send to a friend.
pub fn in_full(query: Href) -> Text { "{window.origin}{window.location.pathname}{query}" }
