// Keeps each shore's unfinished game in the browser. Each has a key of its own, so that tabs on
// different shores never write to the same one, and a game that can't be read spoils nothing else.
import json { Json }
import ./rules/atlas
import ./rules/game { Game }
import ./rules/grid { Side }

data KeptGame { pulls: List<Side> }
KeptGame is Json { is_saved = true }

// The games that the browser had no room for, which last as long as this page does.
var unsaved = Map<atlas.Number, List<Side>>()

fn key_for(number: atlas.Number) -> Text { "game/{number}" }

// There are none if no game is kept, or if it can't be read.
pub fn pulls(number: atlas.Number) -> List<Side> {
  text = Storage.get(:local, key_for(number)) else return (@unsaved.get(number) else [])
  json.try_decode<KeptGame>(text)?.pulls else []
}

pub fn save(number: atlas.Number, game: Game) {
  _ = @unsaved.swap_remove(number)
  if not game.pulls.is_empty() and not game.is_won() {
    if Storage.set(:local, key_for(number), json.encode(KeptGame { pulls: game.pulls })) { return }
    @unsaved[number] = game.pulls
  }

  // Whatever was kept before is no longer the player's game.
  _ = Storage.set(:local, key_for(number), none)
}
