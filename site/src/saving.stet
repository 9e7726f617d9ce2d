// Writes to the browser's storage, and has the page's one notice that a save has failed.

// The keys whose latest save failed.
var failed = Set<Text>()
var is_dismissed = false

// A slot does its own writing, so whoever changes one reports how that went.
pub fn report(key: Str, has_failed: Bool, is_best: Bool = false) {
  if has_failed { @failed.add(key) } else { _ = @failed.swap_remove(key) }
  if has_failed and is_best { @is_dismissed = false }
}

// Removes the key if there's no text. Returns false if the browser refused.
pub fn write(key: Str, text: Str?, is_best: Bool = false) -> ignorable Bool {
  claim after Storage.set(_, _, _) returned false { report(key: key, has_failed: true) called }

  is_saved = Storage.set(:local, key, text)
  report(key, not is_saved, is_best: is_best)
  is_saved
}

// Removes what a failed write has left out of date. The notice of that failure stays.
pub fn discard_stale(key: Str) { _ = Storage.set(:local, key, none) }

// It stays during play, so it has a row of its own, where it hides nothing.
pub view UnsavedNotice() {
  if not @failed.is_empty() and not @is_dismissed {
    <div id="unsaved" role="alert" on.mount={Window.scroll_into_view("unsaved")}>
      "Your changes couldn't be saved on this device."
      <button class="link" on.click={@is_dismissed = true}>"Dismiss"</button>
    </div>
  }
}
