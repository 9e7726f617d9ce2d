// Keeps the list of made shores in the browser, with their bests. As with kept games, each has a
// key of its own, so that tabs never erase each other's, and one that's damaged spoils nothing
// else.
import json
import ./kept
import ./rules/design { Design }
import ./rules/game { Game }
import ./rules/link
import ./rules/listing { Listing }
import ./rules/place { Made, made_id, made_prefix }
import ./saving

// This page's unsaved one comes first, unlike in kept.stet. A save that fails leaves the older
// listing in storage, so that its best isn't lost. That may also have a better best, from another
// tab, so both are given.
fn listings(id: Str) -> List<Listing> {
  [saving.unsaved(id), saving.stored(id)]
    .filter_map(text => json.try_decode<Listing>(try text))
    .filter(it => (it.best else it.par) >= it.par)
}

fn save(id: Str, listing: Listing, is_best: Bool = false) {
  saving.write(id, json.encode(listing), is_best: is_best)
}

fn next_turn() -> Int {
  var latest = 0
  for id in saving.keys(made_prefix) {
    // Only damage could have left a turn that has none after it.
    for listing in listings(id) {
      latest = max(latest, listing.turn.checked_add(1) else continue)
    }
  }

  latest
}

pub fn note_opened(made: Made) {
  id = made_id(made.puzzle.layout)
  save(id, Listing(made, next_turn(), listings(id)))
}

// If another tab has removed the shore meanwhile, this lists it again.
pub fn record_win(made: Made, game: Game) {
  proved require game.is_won()

  id = made_id(made.puzzle.layout)
  earlier = listings(id)
  var listing = Listing(made, earlier.first()?.turn else next_turn(), earlier)
  before = listing.best
  listing.record_win(game)
  save(id, listing, is_best: listing.best != before)
}

pub fn remove(id: Str) {
  saving.write(id, none)
  kept.forget(id)
}

pub data Entry { key id: Text, design: Design, listing: Listing }

// The latest comes first.
pub fn entries() -> List<Entry> {
  var found = List<Entry>()
  for id in saving.keys(made_prefix) {
    listing = listings(id).first() else continue
    design = link.read(listing.code) else continue
    if made_id(design.layout) == id { found.push(Entry { id, design, listing }) }
  }

  found.sorted_by(entry => entry.listing.turn).reversed()
}
