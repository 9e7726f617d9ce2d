// The screen on which a shore is made.
import icons { Icon }
import ./draft
import ./hand
import ./rules/design { Design, cut_to_fit, longest_name }
import ./rules/puzzle { most_pulls }
import ./workbench { Workbench }

// Its children are the page's menu.
pub view Editor(design: Design, children: view()) {
  task begin_empty_handed { hand.reset() }

  <div class="stage">
    <Workbench layout={design.layout}/>
    <header>
      <NameField name={design.name}/>
      <Par/>
      children()
    </header>
  </div>
  <section class="panel" aria-label="Editor">
    <p class="message" role="status" class.is-refusal={hand.refusal is not none}>{hand.message}</p>
    <div class="buttons">
      <button class="ghost" disabled={not draft.history.can_undo()} on.click={hand.undo()}>
        <Icon name={icons.undo_2}/>"Undo"
      </button>
      <button class="ghost" disabled={not draft.history.can_redo()} on.click={hand.redo()}>
        <Icon name={icons.redo_2}/>"Redo"
      </button>
    </div>
    if draft.is_unsaved {
      <p class="unsaved">"This browser can't save the draft, so it lasts until a reload."</p>
    }
    <div class="buttons finish">
      <button class="ghost" on.click={draft.close()}>"Close editor"</button>
      <button class="primary" disabled={draft.made is none} on.click={draft.try_out()}>
        <Icon name={icons.play}/>"Play"
      </button>
    </div>
  </section>
}

// `maxlength` would count an emoji as two characters.
view NameField(name: Text) {
  // A key that's one too many is ignored, and a paste that's too long is cut.
  fn type_in(text: Str) {
    is_extra = name.char_count() == longest_name and text.char_count() == longest_name + 1
    if not is_extra { draft.rename(cut_to_fit(text)) }
  }

  <div class="name">
    <h1>"Make a shore"</h1>
    <input
      aria-label="Name"
      placeholder="Unnamed shore"
      autocomplete="off"
      value={name}
      on.input={type_in(value)}
    />
  </div>
}

view Par() {
  live lines: (Text, Text) = match draft.verdict {
    none => ("Finding the par…", "")
    some(:playable(found)) => ("Par {found.par}", "ready to play")
    some(:already_won) => ("No par", "It's already won.")
    some(:no_route) => ("No par", "No route of up to {most_pulls} pulls wins.")
  }

  <p class="score" role="status"><strong>{@lines.0}</strong><span>{@lines.1}</span></p>
}
