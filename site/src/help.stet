// How to play.
import icons { Icon }
import widgets/dialog { Dialog }
import widgets/shortcuts
import ./draft
import ./keys
import ./rules/progress { near_par }
import ./workbench

pub view Help(on.close) {
  <Dialog class="help" aria-label="How to play" on.close={on.close()}>
    <header>
      <h2>"How to play"</h2>
      <button class="ghost icon" aria-label="Close" on.click={on.close()}>
        <Icon name={icons.x}/>
      </button>
    </header>
    <div class="lesson">
      <Diagram/>
      <p>
        "Every statue is tied to the same two ropes. A left pull pivots each one on its own left corner, which has the red peg. A right pull pivots it on the blue one. Wider bases take longer strides."
      </p>
    </div>
    <ul>
      <li>
        "Get every statue onto a platform of its size, all at once, and facing inland. That's toward you."
      </li>
      <li>"A statue that meets a rock stays put, while the rest turn."</li>
      <li>
        "Statues whose swings would touch both stay still, even if a rock stops one of them too."
      </li>
      <li>
        "The marks L and R show where each pull would lead, and a cross shows what would stop it."
      </li>
      <li>
        "Par is the fewest pulls possible, and earns three stars. Up to {near_par} more earns two."
      </li>
    </ul>
    if draft.is_open {
      <h3>"Making a shore"</h3>
      <p>
        "Choose a tool, and press on the picture. A statue or platform is placed by its left corner. With the keyboard, the arrows move the cursor, and Enter presses there."
      </p>
      <shortcuts.Sheet class="keys" commands={workbench.commands}/>
    } else {
      <shortcuts.Sheet class="keys" commands={keys.commands}/>
    }
  </Dialog>
}

// A base from above, facing up the page, between the two places where it could land.
view Diagram() {
  <svg
    viewBox="-8 -8 216 106"
    role="img"
    aria-label="A base between its left and right landing places"
  >
    <path class="landing left" d="M 50 87 L 0 0 H 100 Z"/>
    <path class="landing right" d="M 150 87 L 100 0 H 200 Z"/>
    <text x="50" y="38">"L"</text>
    <text x="150" y="38">"R"</text>
    <path class="base" d="M 50 87 L 100 0 L 150 87 Z"/>
    <path class="facing" d="M 100 72 V 40 M 89 52 L 100 39 L 111 52"/>
    <circle class="left" cx="50" cy="87" r="8"/>
    <circle class="right" cx="150" cy="87" r="8"/>
  </svg>
}
