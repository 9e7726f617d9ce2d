import icons { Icon }
import widgets/shortcuts { Command }
import widgets/tooltips { Tooltips }
import ./deck { Deck }
import ./play
import ./result { Result }
import ./shores { Shores }
import ./stage { Stage }

type Action = pull_left | pull_right | undo | redo | start_over | hint | switch_view

const commands: List<Command<Action>> = [
  Command { id: :pull_left, label: "Pull left", keys: "left" },
  Command { id: :pull_right, label: "Pull right", keys: "right" },
  Command { id: :undo, label: "Undo", keys: "z" },
  Command { id: :redo, label: "Redo", keys: "y" },
  Command { id: :start_over, label: "Start over", keys: "s" },
  Command { id: :hint, label: "Hint", keys: "h" },
  Command { id: :switch_view, label: "View from above", keys: "v" },
]

var listener = shortcuts.Listener()

fn run(action: Action) {
  match action {
    :pull_left => play.pull(:left)
    :pull_right => play.pull(:right)
    :undo => play.undo()
    :redo => play.redo()
    :start_over => play.start_over()
    :hint => play.ask_for_hint()
    :switch_view => stage.switch_view()
  }
}

view Page() {
  var is_choosing_shore = false

  <main
    class="game"
    on.keydown={if @listener.press(event, commands) is some(action) { run(action) }}
  >
    <div class="stage">
      <Stage/>
      <header>
        <hgroup><p>"Walking the Statues"</p><h1>"{play.number}. {play.shore.name}"</h1></hgroup>
        <Score/>
        <nav>
          <button
            class="icon"
            aria-label="View from above"
            data-tip="View from above"
            aria-pressed={stage.is_overhead}
            on.click={stage.switch_view()}
          >
            <Icon name={icons.bird}/>
          </button>
          <button on.click={@is_choosing_shore = true}><Icon name={icons.map}/>"Shores"</button>
        </nav>
      </header>
      if play.game.is_won() and not play.reel.is_playing() {
        <Result on.browse={@is_choosing_shore = true}/>
      }
    </div>
    <Deck/>
    if @is_choosing_shore { <Shores on.close={@is_choosing_shore = false}/> }
    <Tooltips/>
  </main>
}

view Score() {
  <p class="score">
    <strong>{play.game.pulls.size.with_noun("pull", "pulls")}</strong>
    <span>"par {play.shore.par} · {play.filled_count} of {play.game.platforms.size} home"</span>
  </p>
}
