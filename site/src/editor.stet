// The screen on which a shore is made.
import icons { Icon }
import ./draft
import ./hand { Tool }
import ./rules/design { Design, cut_to_fit, longest_name }
import ./rules/layout { Layout, Piece }
import ./rules/puzzle { Par, highest_made_par }
import ./saving { UnsavedNotice }
import ./scene/figure
import ./share { CopyLink }
import ./words
import ./workbench { Workbench }

// Its children are the page's menu.
pub view Editor(design: Design, children: view()) {
  task begin_empty_handed {
    hand.take_up(:pick)
    hand.point_at(none)
  }

  <div class="stage">
    <Workbench layout={design.layout}/>
    <header>
      <NameField name={design.name}/>
      <Verdict/>
      children()
    </header>
  </div>
  <section class="panel" aria-label="Editor">
    <p class="message" role="status" class.is-refusal={hand.is_refused}>{hand.message}</p>
    <UnsavedNotice/>
    <Tools/>
    <Pieces layout={design.layout}/>
    <ParRequest/>
    if draft.is_unsaved {
      <p class="unsaved">"This browser can't save the draft, so it lasts until a reload."</p>
    }
    <div class="buttons finish">
      <button
        class="ghost"
        aria-label="Undo"
        disabled={not draft.history.can_undo()}
        on.click={hand.undo()}
      >
        <Icon name={icons.undo_2}/><span class="roomy">"Undo"</span>
      </button>
      <button
        class="ghost"
        aria-label="Redo"
        disabled={not draft.history.can_redo()}
        on.click={hand.redo()}
      >
        <Icon name={icons.redo_2}/><span class="roomy">"Redo"</span>
      </button>
      <button class="ghost" on.click={draft.close()}>"Close editor"</button>
    </div>
    <div class="buttons launch">
      <CopyLink made={draft.made}/>
      <button class="primary" disabled={draft.made is none} on.click={draft.try_out()}>
        <Icon name={icons.play}/>"Play"
      </button>
    </div>
  </section>
}

view Tools() {
  <fieldset>
    <legend>"Tools"</legend>
    <div class="buttons tools-row">
      <button aria-pressed={hand.tool is :pick | :carry} on.click={hand.take_up(:pick)}>
        <span class="roomy"><Icon name={icons.move}/></span>"Move"
      </button>
      <button aria-pressed={hand.tool == :rocks} on.click={hand.take_up(:rocks)}>
        <span class="roomy"><Icon name={icons.mountain}/></span>"Rocks"
      </button>
      for width in 1..=3 {
        <button
          aria-label="Add {figure.name(width)}"
          aria-pressed={hand.tool == :new_statue(width)}
          on.click={hand.take_up(:new_statue(width))}
        >
          "+ {figure.name(width)}"
        </button>
      }
    </div>
  </fieldset>
}

// These reach a piece that's hidden in the picture, such as a platform under a statue.
view Pieces(layout: Layout) {
  live has_statue = hand.chosen?.kind == :statue

  <fieldset>
    <legend>"Statues and platforms"</legend>
    <div class="buttons pairs">
      for pair in 0..layout.pairs.size {
        label = words.label(pair, layout)
        <div class="pair width-{layout.pairs[pair].statue.width}">
          <PieceButton piece={Piece { kind: :statue, pair }}>{label}</PieceButton>
          <PieceButton piece={Piece { kind: :platform, pair }} aria-label="{label}'s platform">
            <svg viewBox="0 0 20 18" aria-hidden="true"><path d="M 2 2 H 18 L 10 16 Z"/></svg>
            <span class="roomy">"Platform"</span>
          </PieceButton>
        </div>
      }
    </div>
    <div class="buttons">
      <button class="ghost" disabled={not @has_statue} on.click={hand.turn(:left)}>
        <Icon name={icons.rotate_ccw}/>"Turn left"
      </button>
      <button class="ghost" disabled={not @has_statue} on.click={hand.turn(:right)}>
        <Icon name={icons.rotate_cw}/>"Turn right"
      </button>
      <button class="ghost" disabled={hand.chosen is none} on.click={hand.remove()}>
        <Icon name={icons.trash_2}/>"Remove"
      </button>
    </div>
  </fieldset>
}

view PieceButton(piece: Piece, children: view(), ...button) {
  <button aria-pressed={hand.chosen == piece} on.click={hand.pick_up(piece)} ...>children()</button>
}

var wanted_par: Par = 8

view ParRequest() {
  <fieldset>
    <legend>"Ask for a par"</legend>
    <div class="buttons request">
      <select aria-label="Par to ask for" value={edit @wanted_par}>
        for par in 1..=highest_made_par { <option value="{par}">"Par {par}"</option> }
      </select>
      <button on.click={hand.ask_for_par(@wanted_par)}>
        <Icon name={icons.wand_sparkles}/>"Place the platforms"
      </button>
    </div>
  </fieldset>
}

// `maxlength` would count an emoji as two characters.
view NameField(name: Text) {
  // A key that's one too many is ignored, and a paste that's too long is cut.
  fn type_in(text: Str) {
    is_extra = name.char_count() == longest_name and text.char_count() == longest_name + 1
    if not is_extra { draft.rename(cut_to_fit(text)) }
  }

  <div class="name">
    <h1>"Make a shore"</h1>
    <input
      aria-label="Name"
      placeholder="Unnamed shore"
      autocomplete="off"
      value={name}
      on.input={type_in(value)}
    />
  </div>
}

view Verdict() {
  live lines: (Text, Text) = match draft.verdict {
    none => ("Finding the par…", "")
    some(:playable(found)) => ("Par {found.par}", "ready to play")
    some(:already_won) => ("No par", "It's already won.")
    some(:no_route) => ("No par", "No route of up to {highest_made_par} pulls wins.")
  }

  <p class="score" role="status"><strong>{@lines.0}</strong><span>{@lines.1}</span></p>
}
