// Where the call is, the events to send it, and all that it has done so far.
import icons { Icon }
import ../rules/clock { Call, TimedStep, most_timers_in_a_wait }
import ../rules/gaps
import ../rules/lengths { Time }
import ../rules/syntax
import ../rules/wording { Effect }
import ../state/document
import ../state/walk

pub view CallPanel() {
  live has_timers = document.chart.events.any(name => document.chart.is_timer(name))

  <section class="panel" aria-label="Call">
    <header>
      <h2>"Call"</h2>
      <button class="ghost small end" disabled={not walk.can_step_back} on.click={walk.step_back()}>
        <Icon name={icons.step_back}/>"Step back"
      </button>
      <button class="ghost small" disabled={not walk.can_restart} on.click={walk.restart()}>
        <Icon name={icons.rotate_ccw}/>"Restart"
      </button>
    </header>
    if walk.call is some(call) {
      leaf = call.position.leaf
      <div class="switchboard">
        <div class="controls">
          <p class="position" role="status">
            for state in walk.path {
              if state == leaf {
                <strong>{document.chart.name(state)}</strong>
              } else {
                "{document.chart.name(state)} › "
              }
            }
          </p>
          <div class="keys" role="group" aria-label="Events">
            for number, name in document.chart.events key name {
              <EventKey leaf={leaf} name={name} number={number}/>
            }
          </div>
        </div>
        if @has_timers { <RunningTimers/> }
      </div>
      <WaitForm now={call.now}/>
      <CallLog call={call}/>
    } else {
      <p class="empty">"Once there's a state, you can walk a call through it here."</p>
    }
  </section>
}

view EventKey(leaf: Size, name: Str, number: Size) {
  live reaction = document.chart.reaction(leaf, name)
  live can_send = walk.can_send(name)

  <button
    class="key"
    class.timer={document.chart.is_timer(name)}
    class.moves={
      @can_send and @reaction is :handled(_, transition) and transition.target is :state(_)
    }
    class.gap={gaps.is_gap(document.chart, leaf, name)}
    class.faulty={@reaction.is_faulty()}
    aria-label="Send {name}"
    aria-describedby="outcome-{number}"
    disabled={not @can_send}
    on.click={walk.send(name)}
  >
    <span>{name}</span>
    <small id="outcome-{number}">
      {wording.button_outcome(document.chart, @reaction, name, walk.running(name)?.left)}
    </small>
  </button>
}

// This keeps its row while none is running, so that the Wait button stays put.
view RunningTimers() {
  <div class="running" role="group" aria-label="Running timers">
    for running in walk.running_timers key running.timer.name {
      (name, left) = (running.timer.name, lengths.write(running.left))
      <button aria-label="Wait for {name}, {left} left" on.click={walk.send(name)}>
        <b>{name}</b>" {left} left"
      </button>
    }
    if walk.running_timers.is_empty() { <p>"No timer is running."</p> }
  </div>
}

view WaitForm(now: Time) {
  var typed = "10s"
  var refusal: Text? = none

  fn wait() {
    length = lengths.parse(syntax.tidy(@typed)) catch bad {
      @refusal = bad.reason("the wait")
      return
    }

    walk.wait(length)
  }

  <form class="wait" on.submit={wait()}>
    <label for="wait-length">"Wait for"</label>
    <input
      id="wait-length"
      autocomplete="off"
      aria-invalid={@refusal is not none}
      value={edit @typed}
      on.input={@refusal = none}
    />
    <button class="small">"Wait"</button>
    <span class="clock" role="timer" aria-label="Clock">
      <Icon name={icons.clock}/>{lengths.write(now)}
    </span>
    if @refusal is some(reason) { <p class="danger" role="alert">{reason}</p> }
  </form>
}

view CallLog(call: Call) {
  task keep_newest_in_view {
    // A long time on the clock takes a line from the log's room, and so may the running timers.
    restart on call.steps, call.now, call.position

    Window.scroll("call-log", 0, if call.steps.is_empty() { 0 } else { i32.max_value() })
  }

  <div id="call-log" class="call-log" role="log" aria-label="Call log" tabindex="0">
    <ol>
      <li>
        <span class="time">{lengths.write(0)}</span>
        <h3>"Call starts"</h3>
        <Effects effects={wording.effects(document.chart, call.opening, [])}/>
      </li>
      for index, taken in call.steps key index {
        <StepItem taken={taken} cut_wait_short={call.cut_short.has(index)}/>
      }
    </ol>
    if call.steps.is_empty() {
      <p class="hint">
        "Click an event, here or in the chart, to see which exit and entry actions run."
      </p>
    }
  </div>
}

view StepItem(taken: TimedStep, cut_wait_short: Bool) {
  step = taken.step

  <li
    class.gap={gaps.is_gap(document.chart, step.from, step.event)}
    class.faulty={step.reaction.is_faulty()}
  >
    <span class="time">{lengths.write(taken.time)}</span>
    <h3>
      {step.event}
      if step.reaction.inherited_by(step.from) is some(owner) {
        <small>" from {document.chart.name(owner)}"</small>
      }
    </h3>
    <Effects effects={wording.step_effects(document.chart, step)}/>
    if wording.excuse(document.chart, step) is some(excuse) { <p class="excuse">{excuse}</p> }
    if cut_wait_short {
      <p class="cut-short">
        "The wait was cut short, since {most_timers_in_a_wait.with_commas()} timers had run out."
      </p>
    }
  </li>
}

view Effects(effects: [Effect]) {
  for index, effect in effects key index {
    <p class="effect phase-{effect.phase.name}">
      <span class="phase">"{effect.phase.name} "</span>
      <span>
        if effect.state is some(name) { <b>"{name} "</b> }
        <span class="actions">{effect.actions.join("; ")}</span>
      </span>
    </p>
  }
}
