// The list of shores, with the stars that have been earned on each.
import icons { Icon }
import storage
import widgets/dialog { Dialog }
import ./bests
import ./draft
import ./library { Entry }
import ./play
import ./rules/atlas
import ./rules/place { Made, Place, made_prefix }
import ./rules/progress
import ./rules/tour
import ./stars { Stars }

pub view Shores(on.close) {
  fn choose(place: Place) {
    play.choose(place)
    draft.close()
    on.close()
  }

  fn open_editor() {
    draft.open()
    on.close()
  }

  <Dialog class="shores" aria-label="Shores" on.close={on.close()}>
    <header>
      <h2>"Shores"</h2>
      <p>"{bests.progress.total_stars()} of {3 * tour.count} stars"</p>
      <button class="ghost icon" aria-label="Close" on.click={on.close()}>
        <Icon name={icons.x}/>
      </button>
    </header>
    <ol>
      for number in 1..=tour.count {
        <li><Tile number={number} on.choose={choose(:numbered(number))}/></li>
      }
    </ol>
    <footer>
      <p>"Beyond these twelve lie {atlas.count - tour.count} more."</p>
      <button on.click={choose(:numbered(tour.count + 1 + Random.below(atlas.count - tour.count)))}>
        <Icon name={icons.sailboat}/>"Sail to an uncharted shore"
      </button>
      <DraftButtons on.make={open_editor()}/>
    </footer>
    <MadeShores on.choose={choose(:made(value))}/>
    <UnchartedWins on.choose={choose(:numbered(value))}/>
  </Dialog>
}

view Tile(number: tour.Number, on.choose) {
  live shore = tour.shore(number)

  <button
    class="plain tile {@shore.daylight.name}"
    aria-current={if play.place == :numbered(number) { "true" } else { none }}
    autofocus={play.place == :numbered(number)}
    on.click={on.choose()}
  >
    <span class="number">"{number}"</span>
    <strong>{@shore.name}</strong>
    <small>
      <Stars count={bests.progress.stars_on(number)}/>
      if bests.progress.best(number) is some(best) { "best {best}, " }
      "par {@shore.par}"
    </small>
  </button>
}

view MadeShores(on.choose: Made) {
  var entries = library.entries()
  live other_tabs = storage.watch(made_prefix, on.outside_change: @entries = library.entries())
  live present = play.place.id()

  fn remove(id: Str) {
    play.remove_made_shore(id)
    @entries = library.entries()
  }

  fn ask_to_remove(entry: Entry) {
    question = "Remove “{entry.design.title()}”?"
    detail = "Your best and any unfinished game go with it. Its link will still work."
    if await dialog.confirm(question, detail: detail, accept: "Remove", is_destructive: true) {
      remove(entry.id)
    }
  }

  // Only damage could have listed a shore that has no par.
  fn open(entry: Entry) {
    if Made.from_link(entry.listing.code) is some(made) {
      on.choose(made)
    } else {
      remove(entry.id)
    }
  }

  <section class="made" tabindex="-1">
    <h3>"Made shores"</h3>
    if @entries.is_empty() {
      <p class="muted">
        "Those that you make and play, or open by a friend's link, are listed here."
      </p>
    }
    <ol>
      for entry in @entries {
        <li>
          <MadeTile entry={entry} is_present={entry.id == @present} on.choose={open(entry)}/>
          <button
            class="ghost icon remove"
            aria-label="Remove {entry.design.title()}"
            on.click={await ask_to_remove(entry)}
          >
            <Icon name={icons.trash_2}/>
          </button>
        </li>
      }
    </ol>
  </section>
}

view DraftButtons(on.make) {
  fn begin() {
    if draft.design is some(kept) {
      detail =
        "There's only one draft, so a copy of “{play.shore.name}” would replace “{kept.title()}”."
      question = "Begin another draft?"
      if not await dialog.confirm(
        question,
        detail: detail,
        accept: "Replace the draft",
        is_destructive: true,
      ) {
        return
      }
    }

    draft.begin()
    await on.make()
  }

  if draft.design is not none {
    <button on.click={on.make()}><Icon name={icons.pencil}/>"Resume the draft"</button>
  }
  <button on.click={await begin()}><Icon name={icons.hammer}/>"Make a shore"</button>
}

view MadeTile(entry: Entry, is_present: Bool, on.choose) {
  live best = entry.listing.best

  <button
    class="plain tile {entry.design.daylight.name}"
    aria-current={if is_present { "true" } else { none }}
    on.click={on.choose()}
  >
    <strong>{entry.design.title()}</strong>
    <small>
      <Stars
        count={if @best is some(pulls) { progress.stars(pulls, entry.listing.par) } else { 0 }}
      />
      if @best is some(pulls) { "best {pulls}, " }
      "par {entry.listing.par}"
    </small>
  </button>
}

// A shore takes a search to make, so this shows only what's saved, and no par or stars.
view UnchartedWins(on.choose: atlas.Number) {
  live wins = bests.progress.uncharted_wins()

  if not @wins.is_empty() {
    <section class="uncharted">
      <h3>"Uncharted shores that you've won"</h3>
      <ol>
        for win in @wins {
          <li>
            <button
              aria-current={if play.place == :numbered(win.shore) { "true" } else { none }}
              on.click={on.choose(win.shore)}
            >
              <strong>"{win.shore}"</strong>" "<small>"best {win.best}"</small>
            </button>
          </li>
        }
      </ol>
    </section>
  }
}
