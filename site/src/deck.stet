// The controls under the picture.
import icons { Icon }
import ./animation
import ./draft
import ./message
import ./play
import ./result { Result }
import ./rules/grid { Side }
import ./rules/place { Made, made_id }
import ./share { CopyLink, CopyPosition }
import ./shared_position

// The rope whose button the pointer is over.
pub var hovered_rope: Side? = none

pub view Deck(on.browse) {
  live has_result = play.game.is_won() and not animation.reel.is_playing()

  // A short window scrolls, and the warning mustn't be left out of sight.
  task show_warning {
    run while shared_position.is_warning

    Window.scroll_into_view(if @has_result { "shared-note" } else { "message" })
  }

  <footer class="deck" class.has-result={@has_result}>
    <RopeButton side={:left}/>
    <p
      id="message"
      role="status"
      class.is-hint={message.is_highlighted}
      class.sr-only={@has_result}
    >
      {message.text}
    </p>
    if @has_result { <Result on.browse={on.browse()}/> }
    <div class="tools">
      <button
        class="ghost"
        class.is-advised={play.hint is some(:undo(_))}
        disabled={not play.session.can_undo()}
        on.click={play.undo()}
      >
        <Icon name={icons.undo_2}/>"Undo"
      </button>
      <button class="ghost" disabled={not play.session.can_redo()} on.click={play.redo()}>
        <Icon name={icons.redo_2}/>"Redo"
      </button>
      <button class="ghost" disabled={play.game.pulls.is_empty()} on.click={play.start_over()}>
        <Icon name={icons.rotate_ccw}/>"Start over"
      </button>
      <button class="ghost" disabled={play.game.is_won()} on.click={play.ask_for_hint()}>
        <Icon name={icons.lightbulb}/>"Hint"
      </button>
      <div class="more">
        <CopyPosition class="ghost"/>
        if play.place is :made(made) { <MadeTools made={made}/> }
      </div>
    </div>
    <RopeButton side={:right}/>
  </footer>
}

view MadeTools(made: Made) {
  live is_the_draft = draft.layout.map(it => made_id(it)) == made_id(made.puzzle.layout)

  <CopyLink class="ghost" made={made}/>
  if @is_the_draft {
    <button class="ghost" on.click={draft.open()}>
      <Icon name={icons.pencil}/>"Back to the draft"
    </button>
  }
}

view RopeButton(side: Side) {
  <button
    class="rope {side.name}"
    class.is-advised={play.advised_rope == side}
    disabled={play.game.is_won()}
    on.click={play.pull(side)}
    on.pointerenter={@hovered_rope = side}
    on.pointerleave={@hovered_rope = none}
  >
    <Icon name={if side == :left { icons.chevrons_left } else { icons.chevrons_right }}/>
    "Pull {side.name}"
  </button>
}
