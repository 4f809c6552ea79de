// The help sheet.
import icons { Icon }
import widgets/dialog
import ../rules/clock { most_timers_in_a_wait }

const kinds_of_line: List<(Text, Text)> = [
  (
    "state On Hold",
    "A state. Indent its lines under it, and any states inside it. The first one written is entered first.",
  ),
  ("entry play music; log", "Actions to run on the way in."),
  ("exit stop music", "Actions to run on the way out."),
  ("on flash -> Talking / beep", "A transition. Its actions are optional."),
  (
    "on digit, # / store",
    "With no arrow, the call stays, and nothing is exited or entered. Commas list several events.",
  ),
  (
    "after 30s recall -> Idle",
    "A timer, and the transition for the event that it sends. With no name, it's called “timeout”.",
  ),
  (
    "after 1min 30s -> Idle",
    "A length is in ms, s, min or h. It may have several parts, with spaces between, which add up. The units go from largest to smallest, each once. Each part has to be whole milliseconds, and the sum can't pass 1000h. A timer's name begins at the first word that isn't a number with a unit.",
  ),
  ("ignore answer, digit", "Events that are meant to do nothing here."),
  (
    "on anything else / send STATUS",
    "The transition for any event that this state doesn't name, but never for a timer. It can have a target, and “ignore anything else” works too.",
  ),
  (
    "events lift, answer",
    "Optional. It orders the table's columns, and can add events that nothing handles yet. Once any are listed, one that isn't gets a warning, unless it's a timer.",
  ),
  (
    "// a note",
    "A comment. It can end any line, with or without a space before it. In an address such as sip://desk, nothing from “://” to the next space begins one. An action that ends in “/” needs a space before its comment.",
  ),
]

pub view Notation(on.close) {
  <dialog.Sheet
    side={:right}
    class="notation"
    aria-label="How to write a chart"
    on.close={on.close()}
  >
    <div class="row">
      <h2>"How to write a chart"</h2>
      <button class="ghost icon end" aria-label="Close" on.click={on.close()}>
        <Icon name={icons.x}/>
      </button>
    </div>
    <dl>
      for (line, meaning) in kinds_of_line key line {
        <dt><code>{line}</code></dt>
        <dd>{meaning}</dd>
      }
    </dl>
    <h3>"What a call does"</h3>
    <ul>
      <li>
        "An inner state's transition overrides its parent's. A timer's event is no different."
      </li>
      <li>
        "Exits run from the inside out, then the transition's actions, and then entries from the outside in."
      </li>
      <li>
        "A transition to its own state, or to a parent, exits that and enters it again. A parent's transition to a state inside it stays in the parent."
      </li>
      <li>"Two transitions for one event in one state are a conflict, and neither runs."</li>
    </ul>
    <h3>"Anything else"</h3>
    <ul>
      <li>
        "Its place among the state's lines doesn't matter. It takes events that are only listed too, and overrides a parent's transitions, even those that name the event. Two in one state are a conflict."
      </li>
      <li>
        "It isn't an event, so it has no column or button, and clicking its row sends nothing. It's a mistake beside other events on a line, in an events line, or as a timer's name. “*” is an ordinary event."
      </li>
      <li>
        "The cells that it fills are hatched. Click one to give that event a transition of its own."
      </li>
      <li>"It's a way in or out, so long as the chart has an event that's left for it."</li>
    </ul>
    <h3>"Timers"</h3>
    <ul>
      <li>
        "“timeout” and every name on an after line are timers throughout the chart. Each has a column and a button, and its empty cells aren't unhandled."
      </li>
      <li>
        "A timer starts whenever its state is entered, stops when that's exited, and doesn't repeat. To start it again, go from the state to itself."
      </li>
      <li>
        "Running out sends its event, so an inner on or ignore line changes what happens, but not when."
      </li>
      <li>
        "An inner after line of the same name overrides the parent's timer, which counts down as far as 0s, but can't run out while the call is in there."
      </li>
      <li>"A line with a mistake or a conflict starts no timer, but still overrides."</li>
    </ul>
    <h3>"The clock"</h3>
    <ul>
      <li>
        "Events take no time, and timers run out only while you wait. Ties go to the innermost state, and then to the earlier line."
      </li>
      <li>
        "The running timers are above the clock, with the time left on each. Wait for a length of time, or click a running timer to wait until it runs out, stops or is overridden. Any wait ends once {most_timers_in_a_wait.with_commas()} timers have run out."
      </li>
      <li>
        "Step back undoes one event or one whole wait. When the text changes, your clicks are made again under the new lengths."
      </li>
      <li>
        "Clicking a state's name makes the fewest clicks on events and on the next timer due. If the search gives up, it says so, and the call stays."
      </li>
    </ul>
    <h3>"Warnings"</h3>
    <ul>
      <li>
        "Once the text has no mistakes, a state gets a warning if no call can reach it or leave it."
      </li>
      <li>
        "So does a parent that a call can get into and never out of, unless it holds the whole chart, or the trap is a state inside it. A transition that's overridden everywhere, is in a conflict, or comes straight back in is no way out."
      </li>
      <li>
        "An on line for a timer gets a warning, unless its state or one round it has an after line of that name. It never runs, so it's no way in or out. Any timer that's started and isn't overridden counts as one, whatever its length."
      </li>
      <li>
        "If the events lines list any event, each other one that an on or ignore line uses gets a warning, since it may be misspelled. Timers need no listing."
      </li>
      <li>
        "A timer's name that begins with a digit gets a warning, since it may be meant as a part of the length. “after 1min 30sec” runs out at 1min, as a timer called “30sec”."
      </li>
      <li>
        "An on line with no target, for an event called “entry”, “enter” or “exit”, gets a warning unless an events line lists that event. “on entry / play tone” still runs as an event. To play the tone on the way in, write “entry play tone”."
      </li>
      <li>"A warning never changes what a call does."</li>
    </ul>
  </dialog.Sheet>
}
