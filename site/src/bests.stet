// The player's best on each shore. The numbered shores' are saved together, and a made shore's is
// part of its listing, so that it goes when the shore is removed.
import storage
import ./library
import ./rules/game { Game }
import ./rules/place { Place }
import ./rules/progress { Progress }
import ./saving

const progress_key = "progress"

live saved = storage.slot(progress_key, Progress(), shows_notice: false)
pub live progress = @saved.value

fn best_on(place: Place) -> Int? {
  match place {
    :numbered(number) => @progress.best(number)
    :made(made) => library.listing_of(made).best
  }
}

pub fn record_win(place: Place, won: Game) {
  proved require won.is_won()

  before = best_on(place)
  is_saved = match place {
    :numbered(number) => saving.change_slot(@saved, progress_key, it => it.record_win(number, won))
    :made(made) => {
      // If another tab has removed the shore meanwhile, this lists it again.
      var listing = library.listing_of(made)
      listing.record_win(won)
      library.save(made, listing)
    }
  }

  // Only a new best matters enough to tell someone who has dismissed the notice.
  if not is_saved and best_on(place) != before { saving.bring_notice_back() }
}
