// Copies the link to a made shore, or to the position that's being played.
import browser
import icons { Icon }
import widgets/dialog { Dialog }
import widgets/toasts
import ./play
import ./rules/link
import ./rules/place { Made }
import ./rules/position

data Link { label: Text, address: Text }

// The link that the browser wouldn't copy.
var uncopied: Link? = none

action copy_address(label: Text, query: Text) {
  restart if running

  address = "{window.origin}{window.location.pathname}?{query}"
  if await Clipboard.write(address) {
    toasts.show("Link copied.", kind: :success, duration: 3s)
  } else {
    @uncopied = Link { label, address }
  }
}

pub fn copy_position() {
  if play.game.pulls.is_empty() { return }
  if position.write(play.place, play.game) is some(code) {
    copy_address("The position's link", "p={code}")
  } else {
    toasts.show(
      "This game is too long to send. A link holds up to {position.most_pulls} pulls.",
      kind: :warning,
    )
  }
}

pub view CopyPosition(...button) {
  <button disabled={play.game.pulls.is_empty()} on.click={copy_position()} ...>
    <Icon name={icons.share_2}/>"Copy position"
  </button>
}

// The button is disabled while there's no shore that can be played.
pub view CopyLink(made: read Made?, ...button) {
  <button
    disabled={made is none}
    on.click={copy_address("The shore's link", "made={link.write((made else return).design())}")}
    ...
  >
    <Icon name={icons.link}/>"Copy link"
  </button>
}

pub view UncopiedLink() {
  if @uncopied is some(shown) {
    <Dialog aria-label={shown.label} on.close={@uncopied = none}>
      <label>
        "This browser wouldn't copy the link, so copy it from here."
        <textarea readonly autofocus value={shown.address}></textarea>
      </label>
      <button on.click={@uncopied = none}>"Close"</button>
    </Dialog>
  }
}
