// Where the call is, the events to send it, and all that it has done so far.
import icons { Icon }
import ../rules/call { Step }
import ../rules/problems
import ../rules/wording { Effect }
import ../state/document
import ../state/walk

pub view CallPanel() {
  <section class="panel" aria-label="Call">
    <header>
      <h2>"Call"</h2>
      <button class="ghost small end" disabled={walk.steps.is_empty()} on.click={walk.step_back()}>
        <Icon name={icons.step_back}/>"Step back"
      </button>
      <button class="ghost small" disabled={walk.steps.is_empty()} on.click={walk.restart()}>
        <Icon name={icons.rotate_ccw}/>"Restart"
      </button>
    </header>
    if walk.current is some(leaf) {
      <div class="controls">
        <p class="position" role="status">
          for state in walk.path {
            if state == leaf {
              <strong>{document.chart.name(state)}</strong>
            } else {
              "{document.chart.name(state)} › "
            }
          }
        </p>
        <div class="keys" role="group" aria-label="Events">
          for name in document.chart.events { <EventKey leaf={leaf} name={name}/> }
        </div>
      </div>
      <CallLog/>
    } else {
      <p class="empty">"Once there's a state, you can walk a call through it here."</p>
    }
  </section>
}

view EventKey(leaf: Size, name: Str) {
  live reaction = document.chart.reaction(leaf, name)

  <button
    class="key"
    class.moves={@reaction is :handled(_, transition) and transition.target is :state(_)}
    class.gap={problems.is_gap(document.chart, leaf, name)}
    class.faulty={@reaction.is_faulty()}
    aria-label="Send {name}"
    aria-describedby="outcome-{name}"
    disabled={document.chart.is_timer(name) and @reaction is :unhandled}
    on.click={walk.send(name)}
  >
    <span>{name}</span>
    <small id="outcome-{name}">{wording.outcome(document.chart, @reaction, name)}</small>
  </button>
}

view CallLog() {
  task keep_newest_in_view {
    restart on walk.steps

    Window.scroll("call-log", 0, i32.max_value())
  }

  <div id="call-log" class="call-log" role="log" aria-label="Call log" tabindex="0">
    <ol>
      if walk.opening is some(opening) {
        <li>
          <h3>"Call starts"</h3>
          <Effects effects={wording.effects(document.chart, opening, [])}/>
        </li>
      }
      for index, step in walk.steps key index { <StepItem step={step}/> }
    </ol>
    if walk.steps.is_empty() {
      <p class="hint">
        "Click an event, here or in the chart, to see which exit and entry actions run."
      </p>
    }
  </div>
}

view StepItem(step: Step) {
  <li
    class.gap={problems.is_gap(document.chart, step.from, step.event)}
    class.faulty={step.reaction.is_faulty()}
  >
    <h3>
      {step.event}
      if step.reaction.inherited_by(step.from) is some(owner) {
        <small>" from {document.chart.name(owner)}"</small>
      }
    </h3>
    <Effects effects={wording.step_effects(document.chart, step)}/>
    if wording.excuse(document.chart, step) is some(excuse) { <p class="excuse">{excuse}</p> }
  </li>
}

view Effects(effects: [Effect]) {
  for index, effect in effects key index {
    <p class="effect phase-{effect.phase.name}">
      <span class="phase">"{effect.phase.name} "</span>
      <span>
        if effect.state is some(name) { <b>"{name} "</b> }
        <span class="actions">{effect.actions.join("; ")}</span>
      </span>
    </p>
  }
}
