// Keeps the list of made shores in the browser, with their bests. As with kept games, each has a
// key of its own, so that tabs never erase each other's, and one that's damaged spoils nothing
// else.
import json
import ./kept
import ./rules/design { Design }
import ./rules/link
import ./rules/listing { Listing }
import ./rules/place { Made, made_id, made_prefix }
import ./saving

// This page's unsaved one comes first, unlike in kept.stet. A save that fails leaves the older
// listing in storage, so that its best isn't lost. That may also have a better best, from another
// tab, so both are given.
fn listings(id: Str) -> List<Listing> {
  [saving.unsaved(id), saving.stored(id)]
    .filter_map(text => json.try_decode<Listing>(try text))
    .filter(it => (it.best else it.par) >= it.par)
}

// Returns false if the browser refused.
pub fn save(made: Made, listing: Listing) -> ignorable Bool {
  saving.write(made_id(made.puzzle.layout), json.encode(listing))
}

fn next_turn() -> Int {
  var latest = 0
  for id in saving.keys(made_prefix) {
    // Only damage could have left a turn that has none after it.
    for listing in listings(id) {
      latest = max(latest, listing.turn.checked_add(1) else continue)
    }
  }

  latest
}

// A shore's listing as it stands, which is a new one if it isn't listed.
pub fn listing_of(made: Made) -> Listing {
  earlier = listings(made_id(made.puzzle.layout))
  Listing(made, earlier.first()?.turn else next_turn(), earlier)
}

pub fn note_opened(made: Made) {
  save(made, Listing(made, next_turn(), listings(made_id(made.puzzle.layout))))
}

pub fn remove(id: Str) {
  saving.write(id, none)
  kept.forget(id)
}

pub data Entry { key id: Text, design: Design, listing: Listing }

// The latest comes first.
pub fn entries() -> List<Entry> {
  var found = List<Entry>()
  for id in saving.keys(made_prefix) {
    listing = listings(id).first() else continue
    design = link.read(listing.code) else continue
    if made_id(design.layout) == id { found.push(Entry { id, design, listing }) }
  }

  found.sorted_by(entry => entry.listing.turn).reversed()
}
