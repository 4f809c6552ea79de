// The help sheet.
import icons { Icon }
import widgets/dialog

const kinds_of_line: List<(Text, Text)> = [
  (
    "state On Hold",
    "A state. Indent its lines under it, and any states inside it. The first one written is entered first.",
  ),
  ("entry play music; log", "Actions to run on the way in."),
  ("exit stop music", "Actions to run on the way out."),
  ("on flash -> Talking / beep", "A transition. Its actions are optional."),
  (
    "on digit, # / store",
    "With no arrow, the call stays, and nothing is exited or entered. Commas list several events.",
  ),
  (
    "after 30s -> Idle",
    "The state's timeout. A timer's name may follow the length, as in “15s T302”.",
  ),
  ("ignore answer, digit", "Events that are meant to do nothing here."),
  (
    "events lift, answer",
    "Optional. It orders the table's columns, and can add events that nothing handles yet. Once any are listed, one that isn't gets a warning.",
  ),
  (
    "// a note",
    "A comment. It can end any line, with or without a space before it. In an address such as sip://desk, nothing from “://” to the next space begins one.",
  ),
]

pub view Notation(on.close) {
  <dialog.Sheet
    side={:right}
    class="notation"
    aria-label="How to write a chart"
    on.close={on.close()}
  >
    <div class="row">
      <h2>"How to write a chart"</h2>
      <button class="ghost icon end" aria-label="Close" on.click={on.close()}>
        <Icon name={icons.x}/>
      </button>
    </div>
    <dl>
      for (line, meaning) in kinds_of_line key line {
        <dt><code>{line}</code></dt>
        <dd>{meaning}</dd>
      }
    </dl>
    <h3>"What a call does"</h3>
    <ul>
      <li>"An inner state's transition overrides its parent's. So does its timeout."</li>
      <li>
        "Exits run from the inside out, then the transition's actions, and then entries from the outside in."
      </li>
      <li>
        "A transition to its own state, or to a parent, exits that and enters it again. A parent's transition to a state inside it stays in the parent."
      </li>
      <li>"Two transitions for one event in one state are a conflict, and neither runs."</li>
    </ul>
    <h3>"Warnings"</h3>
    <ul>
      <li>
        "Once the text has no mistakes, a state gets a warning if no call can reach it or leave it."
      </li>
      <li>
        "So does a parent that a call can get into and never out of, unless it holds the whole chart, or the trap is a state inside it. A transition that's overridden everywhere, is in a conflict, or comes straight back in is no way out."
      </li>
      <li>
        "If the events lines list any event, each other one that an on or ignore line uses gets a warning, since it may be misspelled. The timeout needs no listing."
      </li>
      <li>"A warning never changes what a call does."</li>
    </ul>
  </dialog.Sheet>
}
