// Copies the link to a made shore, or to the position that's being played.
import icons { Icon }
import widgets/dialog { Dialog }
import widgets/toasts
import ./address
import ./play
import ./rules/place { Made }
import ./rules/position_link

data Link { label: Text, text: Text }

// The link that the browser wouldn't copy.
var uncopied: Link? = none

action copy_address(label: Text, query: Href) {
  restart if running

  text = address.in_full(query)
  if await Clipboard.write(text) {
    toasts.show("Link copied.", kind: :success, duration: 3s)
  } else {
    @uncopied = Link { label, text }
  }
}

pub fn copy_position() {
  if play.game.pulls.is_empty() { return }
  if address.of_position(play.place, play.game) is some(query) {
    copy_address("The position's link", query)
  } else {
    toasts.show(
      "This game is too long to send. A link holds up to {position_link.longest_game} pulls.",
      kind: :warning,
    )
  }
}

pub view CopyPosition(...button) {
  <button disabled={play.game.pulls.is_empty()} on.click={copy_position()} ...>
    <Icon name={icons.share_2}/>"Copy position"
  </button>
}

// The button is disabled while there's no shore that can be played.
pub view CopyLink(made: read Made?, ...button) {
  <button
    disabled={made is none}
    on.click={copy_address("The shore's link", address.of_shore(:made(made else return)))}
    ...
  >
    <Icon name={icons.link}/>"Copy link"
  </button>
}

pub view UncopiedLink() {
  if @uncopied is some(shown) {
    <Dialog aria-label={shown.label} on.close={@uncopied = none}>
      <label>
        "This browser wouldn't copy the link, so copy it from here."
        <textarea readonly autofocus value={shown.text}></textarea>
      </label>
      <button on.click={@uncopied = none}>"Close"</button>
    </Dialog>
  }
}
