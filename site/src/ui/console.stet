// The press console: its advice, the reasons for it, and the owner's say.
import ../advice { trickle }
import ../format { tenths }
import ../state/session
import ../settings { Control }
import ../wording
import ./flow_chart { FlowChart }

pub view PressConsole() {
  live headline = wording.headline(session.today, session.advice)

  <section class="panel console dark" aria-label="Console" class.asking={session.is_asking}>
    <header>
      <hgroup class="verdict tone-{@headline.tone.name}">
        <h2 aria-live="polite">{@headline.title}</h2>
        <p>{@headline.detail}</p>
      </hgroup>
      <Buttons/>
    </header>
    <div class="readout">
      <FlowChart/>
      <Reckoning/>
    </div>
    <Controls/>
  </section>
}

view Buttons() {
  <div class="row">
    <button
      data-tip="Squeeze on past the console’s advice"
      data-tip-keys="L"
      disabled={not session.can_extend}
      on.click={session.squeeze_longer()}
    >
      "2 min longer"
    </button>
    <button
      data-tip="End this squeeze"
      data-tip-keys="E"
      class.urgent={session.can_empty and session.advice.verdict == :empty}
      disabled={not session.can_empty}
      on.click={session.empty_press()}
    >
      "Empty now"
    </button>
  </div>
}

// The flow, and the sum that it's measured against.
view Reckoning() {
  live situation = session.today.situation()
  live bar = session.advice.bar

  // The line's part of the bar is a share of the day's pace, which isn't known before any juice
  // runs.
  live has_bar = session.today.plant.juice() > 0
  live flow = session.advice.flow.map(rate => tenths(rate)) else "–"

  <dl class="reckoning number">
    <div class="total flow-now">
      <dt>"Flow now"<small>"liters a minute"</small></dt><dd>{@flow}</dd>
    </div>
    <div class="total bar">
      <dt>"The bar"<small>"what a minute is worth"</small></dt>
      <dd>
        if @has_bar { {tenths(@bar.total())} } else { "–" }
      </dd>
    </div>
    <div><dt>"A trickle"<small>"the least worth having"</small></dt><dd>{tenths(trickle)}</dd></div>
    <div>
      <dt>"The line"<small>{wording.line_reason(@situation)}</small></dt>
      <dd>
        if @has_bar { "+{tenths(@bar.line)}" } else { "–" }
      </dd>
    </div>
    <div>
      <dt>"The pasteurizer"<small>{wording.pasteurizer_reason(@situation)}</small></dt>
      <dd>"+{tenths(@bar.pasteurizer)}"</dd>
    </div>
  </dl>
}

view Controls() {
  live about_extra_time = wording.about_extra_time(session.today.extra_time(session.control.policy))

  <footer>
    <div class="segmented" role="group" aria-label="Who empties the press">
      for control in Control.all {
        <button aria-pressed={control == session.control} on.click={session.set_control(control)}>
          {control.label}
        </button>
      }
    </div>
    <p class="hint" class.notice={session.is_asking or @about_extra_time is not none}>
      if session.is_asking {
        "Your call. The clock is stopped until you answer."
      } else if @about_extra_time is some(words) {
        {words}
      } else {
        {session.control.hint}
      }
    </p>
  </footer>
}
