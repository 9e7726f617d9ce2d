// The card that takes the message's place once every statue is home.
import ./message
import ./play
import ./rules/atlas
import ./rules/progress
import ./rules/tour
import ./stars { Stars }

pub view Result(on.browse) {
  live pulls = play.game.pulls.size
  live excess = @pulls - play.shore.par

  <section class="result" aria-label="Result">
    <div>
      <h2>
        <Stars count={progress.stars(@pulls, play.shore.par)}/>
        if play.place == :numbered(tour.count) {
          "The last of the twelve"
        } else {
          "Their eyes open"
        }
      </h2>
      <p>
        if @excess == 0 {
          "Home in {@pulls.with_noun("pull", "pulls")}. It can't be done in fewer."
        } else {
          "Home in {@pulls.with_noun("pull", "pulls")}. It can be done in {play.shore.par}."
        }
      </p>
      if message.shared_note is some(note) { <p id="shared-note" class="shared">{note}</p> }
    </div>
    <div class="row">
      if @excess > 0 {
        <button on.click={play.start_over()}>"Try for par"</button>
      }
      if play.place is :numbered(number)
          and number != tour.count
          and atlas.Number.of(number + 1) is some(next) {
        <button class="primary" autofocus on.click={play.go_to(:numbered(next))}>
          "Next shore"
        </button>
      } else {
        <button class="primary" autofocus on.click={on.browse()}>"See all shores"</button>
      }
    </div>
  </section>
}
