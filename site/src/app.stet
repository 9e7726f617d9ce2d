// Walking the Statues: a puzzle in which two ropes rock several stone figures to their platforms.
import icons { Icon }
import widgets/dialog { ConfirmDialog }
import widgets/toasts { ToastList }
import widgets/tooltips { Tooltips }
import ./address
import ./deck { Deck }
import ./draft
import ./editor { Editor }
import ./help { Help }
import ./keys
import ./play
import ./saving { UnsavedNotice }
import ./share { UncopiedLink }
import ./shared_position
import ./shores { Shores }
import ./sound
import ./stage { Stage }
import ./workbench

// No save goes round the notice, but for the draft's, which has its own message in the editor.
claim never uses Storage.set except [
  saving.write,
  saving.discard_stale,
  saving.set_slot,
  saving.change_slot,
  draft.save,
]

// The address names the shore from the start, so that it can be reloaded or sent to a friend.
task keep_address_true {
  restart on play.place, shared_position.is_showing, draft.is_open

  shared = if shared_position.is_showing {
    address.of_position(play.place, play.game)
  } else {
    none
  }

  address.show(shared else address.of_shore(play.place), draft.is_open)
}

type Popup = shores | help

var popup: Popup? = none

view Page() {
  <main
    class="game"
    class.is-editing={draft.is_open}
    on.keydown={if draft.is_open { workbench.press_key(event) } else { keys.press(event) }}
  >
    if draft.is_open and draft.design is some(design) {
      <Editor design={design}><Menu/></Editor>
    } else {
      <div class="stage">
        <Stage/>
        <header>
          <Heading/>
          <Score/>
          <Menu/>
        </header>
      </div>
      <UnsavedNotice/>
      <Deck on.browse={@popup = :shores}/>
    }
    if @popup == :shores { <Shores on.close={@popup = none}/> }
    if @popup == :help { <Help on.close={@popup = none}/> }
    <UncopiedLink/>
    <ConfirmDialog/>
    <ToastList/>
    <Tooltips/>
  </main>
}

view Heading() {
  if play.place is :numbered(number) {
    <hgroup><p>"Walking the Statues"</p><h1>"{number}. {play.shore.name}"</h1></hgroup>
  } else {
    <hgroup class="named" class.is-long={play.shore.name.char_count() > 10}>
      <p>"Walking the Statues"</p>
      <h1>{play.shore.name}</h1>
    </hgroup>
  }
}

view Score() {
  <p class="score">
    <strong>{play.game.pulls.size.with_noun("pull", "pulls")}</strong>
    <span>"par {play.shore.par} · {play.filled_count} of {play.game.platforms.size} home"</span>
  </p>
}

view Menu() {
  <nav>
    <IconButton
      label="View from above"
      aria-pressed={stage.is_overhead}
      on.click={stage.switch_view()}
    >
      <Icon name={icons.bird}/>
    </IconButton>
    if not draft.is_open {
      <IconButton
        label={if sound.is_on { "Turn sound off" } else { "Turn sound on" }}
        on.click={sound.switch()}
      >
        <Icon name={if sound.is_on { icons.volume_2 } else { icons.volume_x }}/>
      </IconButton>
    }
    <IconButton label="How to play" on.click={@popup = :help}>
      <Icon name={icons.circle_question_mark}/>
    </IconButton>
    <button aria-label="Shores" on.click={@popup = :shores}>
      <Icon name={icons.map}/><span class="wide-only">"Shores"</span>
    </button>
  </nav>
}

view IconButton(label: Str, children: view(), ...button) {
  <button class="icon" aria-label={label} data-tip={label} ...>children()</button>
}
