// The list of shores, with the stars that have been earned on each.
import icons { Icon }
import widgets/dialog { Dialog }
import ./play
import ./rules/atlas
import ./rules/place { Place }
import ./rules/tour
import ./stars { Stars }

pub view Shores(on.close) {
  // Choosing the shore that's being played just goes back to it.
  fn choose(place: Place) {
    if place != play.place or play.game.is_won() { play.go_to(place) }
    on.close()
  }

  <Dialog class="shores" aria-label="Shores" on.close={on.close()}>
    <header>
      <h2>"Shores"</h2>
      <p>"{play.progress.total_stars()} of {3 * tour.count} stars"</p>
      <button class="ghost icon" aria-label="Close" on.click={on.close()}>
        <Icon name={icons.x}/>
      </button>
    </header>
    <ol>
      for number in 1..=tour.count {
        <li><Tile number={number} on.choose={choose(:numbered(number))}/></li>
      }
    </ol>
    <footer>
      <p>"Beyond these twelve lie {atlas.count - tour.count} more."</p>
      <button on.click={choose(:numbered(tour.count + 1 + Random.below(atlas.count - tour.count)))}>
        <Icon name={icons.sailboat}/>"Sail to an uncharted shore"
      </button>
    </footer>
    <UnchartedWins on.choose={choose(:numbered(value))}/>
  </Dialog>
}

view Tile(number: tour.Number, on.choose) {
  live shore = tour.shore(number)

  <button
    class="plain tile {@shore.daylight.name}"
    aria-current={if play.place == :numbered(number) { "true" } else { none }}
    autofocus={play.place == :numbered(number)}
    on.click={on.choose()}
  >
    <span class="number">"{number}"</span>
    <strong>{@shore.name}</strong>
    <small>
      <Stars count={play.progress.stars_on(number)}/>
      if play.progress.best(number) is some(best) { "best {best}, " }
      "par {@shore.par}"
    </small>
  </button>
}

// A shore takes a search to make, so this shows only what's saved, and no par or stars.
view UnchartedWins(on.choose: atlas.Number) {
  live wins = play.progress.uncharted_wins()

  if not @wins.is_empty() {
    <section class="uncharted">
      <h3>"Uncharted shores that you've won"</h3>
      <ol>
        for win in @wins {
          <li>
            <button
              aria-current={if play.place == :numbered(win.shore) { "true" } else { none }}
              on.click={on.choose(win.shore)}
            >
              <strong>"{win.shore}"</strong>" "<small>"best {win.best}"</small>
            </button>
          </li>
        }
      </ol>
    </section>
  }
}
