// How the day came out, beside the console's day and the best way of going by the clock.
import ../contest { outcome, try_timers }
import ../format { liters }
import ../state/session
import ../trade_off_plot { Chart, Mark, Plot, bottom, height, left, right, width }
import ../wording

pub view Report() {
  live ours = outcome(session.today)
  live theirs = outcome(session.contest.console.day)
  live timers = try_timers(session.contest.plan)
  live best = @timers.best
  live served = session.today.plant.served

  <section class="panel report" aria-label="Closing report">
    <div class="words">
      <small class="muted">"Closing time"</small>
      <h2 tabindex="-1" autofocus>{wording.closing_verdict(session.contest.difference())}</h2>
      <p class="summary">
        "You pressed {liters(@ours.juice)} for {@served.with_noun("grower", "growers")}, and {head_count(@ours.sent_home)} went home without juice."
      </p>
      if wording.about_bookings(session.today.line.bookings) is some(words) {
        <p class="bookings">{words}</p>
      }
      <p class="best-timer muted">
        "A timer squeezes every load for the same time, from 1 to 20 minutes. The best of all twenty is {@best.squeeze_minutes.with_noun("minute", "minutes")}, with {liters(@best.outcome.juice)} and {head_count(@best.outcome.sent_home)} sent home."
      </p>
      <div class="row">
        <button class="primary" on.click={session.begin_day(session.contest.plan)}>
          "Play this day again"
        </button>
        <button on.click={session.begin_day(session.contest.plan.next())}>"Next day"</button>
      </div>
    </div>
    <TradeOff chart={Chart(@ours, @theirs, @timers)}/>
  </section>
}

fn head_count(count: Int) -> Text {
  if count == 0 { "nobody" } else { "{count}" }
}

view TradeOff(chart: Chart) {
  <svg
    viewBox="0 0 {width} {height}"
    role="img"
    aria-label="Liters pressed against growers sent home"
  >
    <Axes plot={chart.plot}/>
    <polyline class="timers" points={chart.timer_dots().map(dot => "{dot.x},{dot.y}").join(" ")}/>
    for place, mark in chart.marks key place { <Point mark={mark}/> }
  </svg>
}

view Point(mark: Mark) {
  <g class="point {mark.kind.name}" transform="translate({mark.dot.x} {mark.dot.y})">
    if mark.label is some(label) {
      (x, y) = (label.x - mark.dot.x, label.y - mark.dot.y)
      if label.is_far { <line x2={x} y2={y}/> }
      <text x={x} y={y} class.on-left={label.is_on_left}>{label.text}</text>
    }

    // Half of the console's ring is outside its circle.
    <circle r={if mark.kind == :theirs { mark.dot.radius - 1 } else { mark.dot.radius }}/>
  </g>
}

view Axes(plot: Plot) {
  for juice in plot.juice_marks() {
    <line x1={left} x2={right} y1={plot.y(juice)} y2={plot.y(juice)}/>
    <text class="liters" x={left - 8} y={plot.y(juice) + 4}>{(juice / 1000).with_commas()}</text>
  }
  for count in plot.count_marks() {
    <text class="count" x={plot.x(count)} y={bottom + 17}>"{count}"</text>
  }
  <text class="title" x="12" y="15">"Liters pressed"</text>
  <text class="title count" x={(left + right) / 2} y={bottom + 39}>"Growers sent home"</text>
}
