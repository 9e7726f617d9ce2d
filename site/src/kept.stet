// Keeps each shore's unfinished game in the browser. Each has a key of its own, so that tabs on
// different shores never write to the same one, and a game that can't be read spoils nothing else.
import json { Json }
import ./rules/game { Game }
import ./rules/grid { Side }
import ./rules/place { Place }
import ./rules/session { Session }
import ./saving

data KeptGame { pulls: List<Side> }
KeptGame is Json { is_saved = true }

pub const key_prefix = "game/"

fn key_for(id: Str) -> Text { "{key_prefix}{id}" }

// There are none if no game is kept, or if it can't be read.
//
// Storage comes first, unlike in library.stet. A save that fails empties the key, so a game that's
// there now was saved later by another tab, and the last change is the one that's kept.
pub fn pulls(place: Place) -> List<Side> {
  key = key_for(place.id())
  text = saving.stored(key) else saving.unsaved(key) else return []
  json.try_decode<KeptGame>(text)?.pulls else []
}

// `fresh` is the shore's start, which can take a search to make.
pub fn session(place: Place, fresh: Game) -> Session { Session.resumed(fresh, pulls(place)) }

pub fn save(place: Place, game: Game) {
  key = key_for(place.id())
  if game.pulls.is_empty() or game.is_won() {
    saving.write(key, none)
  } else if not saving.write(key, json.encode(KeptGame { pulls: game.pulls })) {
    // Whatever was kept before is no longer the player's game.
    saving.discard_stale(key)
  }
}

pub fn forget(id: Str) { saving.write(key_for(id), none) }
