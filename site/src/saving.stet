// Writes to the browser's storage, and has the page's one notice that a save has failed.
import json { Json }
import storage

// The keys whose latest save failed.
var failed = Set<Text>()
var is_dismissed = false

// The texts that the browser had no room for, which last as long as this page does. Another tab may
// since have stored something under the same key, and it's for the reader to say which counts.
var unsaved_texts = Map<Text, Text>()

pub fn stored(key: Str) -> Text? { Storage.get(:local, key) }
pub fn unsaved(key: Str) -> Text? { @unsaved_texts.get(key) }

// Those that have a stored text or an unsaved one.
pub fn keys(prefix: Str) -> Set<Text> {
  Set.of((Storage.keys(:local) + @unsaved_texts.keys()).filter(key => key.starts_with(prefix)))
}

fn report(key: Str, has_failed: Bool) {
  if has_failed { @failed.add(key) } else { _ = @failed.swap_remove(key) }
}

pub fn bring_notice_back() { @is_dismissed = false }

// A slot does its own writing, so these two report how that went.
pub fn set_slot<T: Json + Copy + Owned>(slot: storage.slot<T>, key: Str, value: T) {
  slot.set(value)
  report(key, slot.has_failed)
}

// Returns false if the browser refused.
pub fn change_slot<T: Json + Copy + Owned>(
  slot: storage.slot<T>,
  key: Str,
  make_change: pure fn(edit T),
) -> Bool {
  slot.change(make_change)
  report(key, slot.has_failed)
  not slot.has_failed
}

// Removes the key if there's no text. Returns false if the browser refused.
pub fn write(key: Str, text: Str?) -> ignorable Bool {
  claim after Storage.set(_, _, _) returned false { report(key: key, has_failed: true) called }

  is_saved = Storage.set(:local, key, text)
  _ = @unsaved_texts.swap_remove(key)
  if not is_saved and text is some(refused) { @unsaved_texts[key] = refused }
  report(key, not is_saved)
  is_saved
}

// Removes what a failed write has left out of date. The notice of that failure stays.
pub fn discard_stale(key: Str) { _ = Storage.set(:local, key, none) }

// It stays during play, so it has a row of its own, where it hides nothing.
pub view UnsavedNotice() {
  if not @failed.is_empty() and not @is_dismissed {
    <div id="unsaved" role="alert" on.mount={Window.scroll_into_view("unsaved")}>
      "Your changes couldn't be saved on this device."
      <button class="link" on.click={@is_dismissed = true}>"Dismiss"</button>
    </div>
  }
}
