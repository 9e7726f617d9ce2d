// Chooses the message under the picture. Its sentences are in words.stet.
import ./play
import ./shared_position
import ./wedged
import ./words

pub live shared_note: Text? = if shared_position.is_showing {
  words.shared(shared_position.is_warning)
} else {
  none
}

live warning: Text? = if shared_position.is_warning { @shared_note } else { none }

// The first arm that fits wins. Any of an arm's sentences may be missing.
live sentences: List<Text?> = match play.news {
  some(:bad_link) => [words.bad_link]
  some(:hint(hint)) => [words.hint(hint), @warning]
  _ if play.game.is_won() => [words.won, @shared_note]
  _ if wedged.is_wedged => [words.wedged, @shared_note]
  some(:pulled(from, side)) => [words.stops(from, side), words.wrong_way(play.game), @shared_note]
  none => [words.wrong_way(play.game), @shared_note]
}

// With nothing else to say, it's the shore's own advice.
pub live text: Text = match @sentences.filter_map(it => it) {
  [] => play.shore.advice
  said => said.join(" ")
}

pub live is_highlighted = play.news is some(:bad_link | :hint(_)) or shared_position.is_showing
