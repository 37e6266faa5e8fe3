// How the day came out, beside the console's day and the best way of going by the clock.
import ../contest { Outcome, TimedDay, outcome, try_timers }
import ../format { liters }
import ../session
import ../trade_off_plot { Plot, bottom, height, left, right, width }
import ../wording

pub view Report() {
  live ours = outcome(session.today)
  live theirs = outcome(session.contest.console.day)
  live timers = try_timers(session.contest.plan)
  live best = @timers.best
  live timed =
    @timers.all.filter(day => day == @best or day.squeeze_minutes is 2 | 3 | 5 | 8 | 12 | 20)
  live served = session.today.plant.served

  <section class="panel report" aria-label="Closing report">
    <div class="words">
      <small class="muted">"Closing time"</small>
      <h2 tabindex="-1" autofocus>{wording.closing_verdict(session.contest.difference())}</h2>
      <p class="summary">
        "You pressed {liters(@ours.juice)} for {@served.with_noun("grower", "growers")}, and {head_count(@ours.sent_home)} went home without juice."
      </p>
      <p class="best-timer muted">
        "A timer squeezes every load for the same time, from 1 to 20 minutes. The best of all twenty is {@best.squeeze_minutes.with_noun("minute", "minutes")}, with {liters(@best.outcome.juice)} and {head_count(@best.outcome.sent_home)} sent home."
      </p>
      <div class="row">
        <button class="primary" on.click={session.begin_day(session.contest.plan)}>
          "Play this day again"
        </button>
        <button on.click={session.begin_day(session.contest.plan.next())}>"Next day"</button>
      </div>
    </div>
    <TradeOff ours={@ours} theirs={@theirs} timed={@timed}/>
  </section>
}

fn head_count(count: Int) -> Text {
  if count == 0 { "nobody" } else { "{count}" }
}

view TradeOff(ours: Outcome, theirs: Outcome, timed: List<TimedDay>) {
  live plot = Plot(timed.map(day => day.outcome) + [ours, theirs])
  live points = timed.map(day => "{@plot.x(day.outcome.sent_home)},{@plot.y(day.outcome.juice)}")

  <svg
    viewBox="0 0 {width} {height}"
    role="img"
    aria-label="Liters pressed against growers sent home"
  >
    <Axes plot={@plot}/>
    <polyline class="timers" points={@points.join(" ")}/>
    for day in timed {
      <g class="timed" transform={place(@plot, day.outcome)}>
        <circle r="4"/>
        <text x="-12" y="4">"{day.squeeze_minutes} min"</text>
      </g>
    }
    <g class="theirs" transform={place(@plot, theirs)}>
      <circle r="9"/>
      if ours != theirs {
        <text x="13" y={if theirs.juice > ours.juice { -6 } else { 16 }}>
          "Console"
        </text>
      }
    </g>
    <g class="ours" transform={place(@plot, ours)}>
      <circle r="6"/>
      <text x="13" y={if theirs.juice > ours.juice { 16 } else { -6 }}>
        if ours == theirs { "You and the console" } else { "You" }
      </text>
    </g>
  </svg>
}

fn place(plot: Plot, point: Outcome) -> Text {
  "translate({plot.x(point.sent_home)} {plot.y(point.juice)})"
}

view Axes(plot: Plot) {
  for juice in plot.juice_marks() {
    <line x1={left} x2={right} y1={plot.y(juice)} y2={plot.y(juice)}/>
    <text class="liters" x={left - 8} y={plot.y(juice) + 4}>{(juice / 1000).with_commas()}</text>
  }
  for count in 0..=plot.most_sent_home by 2 {
    <text class="count" x={plot.x(count)} y={bottom + 17}>"{count}"</text>
  }
  <text class="title" x="12" y="11">"Liters pressed"</text>
  <text class="title count" x={(left + right) / 2} y={bottom + 36}>"Growers sent home"</text>
}
