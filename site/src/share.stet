// Copies a made shore's link.
import browser
import icons { Icon }
import widgets/dialog { Dialog }
import widgets/toasts
import ./rules/link
import ./rules/place { Made }

// The button is disabled while there's no shore that can be played.
pub view CopyLink(made: read Made?, ...button) {
  var uncopied: Text? = none

  fn copy_link() {
    code = link.write((made else return).design())
    address = "{window.origin}{window.location.pathname}?made={code}"
    if await Clipboard.write(address) {
      toasts.show("Link copied.", kind: :success, duration: 3s)
    } else {
      @uncopied = address
    }
  }

  <button disabled={made is none} on.click={await copy_link()} ...>
    <Icon name={icons.link}/>"Copy link"
  </button>
  if @uncopied is some(address) {
    <Dialog aria-label="The shore's link" on.close={@uncopied = none}>
      <label>
        "This browser wouldn't copy the link, so copy it from here."
        <textarea readonly autofocus value={address}></textarea>
      </label>
      <button on.click={@uncopied = none}>"Close"</button>
    </Dialog>
  }
}
