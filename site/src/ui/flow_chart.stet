// The meter's readings for a load, the curve that's fitted to them, and the bar that it must beat.
import ../curve { Curve }
import ../flow_plot { Plot, bottom, left, right, top, y }
import ../format { duration, liters }
import ../plant { Squeeze }
import ../state/clock
import ../state/session
import ../units { minutes, ticks_per_minute }

pub view FlowChart() {
  live squeeze = session.today.plant.latest_squeeze()

  <figure class="flow-chart">
    if @squeeze is some(squeeze) {
      <Chart squeeze={squeeze} is_live={not session.today.plant.readings().is_empty()}/>
    } else {
      <div class="welcome">
        <h3>"When is a load squeezed enough?"</h3>
        <p>
          "Apples gush at first, and then they drip. Every extra minute gives this grower a little more, and keeps the rest of the line waiting."
        </p>
        <p>
          "The console fits a curve to the flow, and empties the press when it falls under the bar. Step in whenever you think you know better."
        </p>
        if clock.is_paused and session.today.now == 0 {
          <button class="primary" on.click={clock.toggle()}>"Open the press"</button>
        }
      </div>
    }
  </figure>
}

view Chart(squeeze: Squeeze, is_live: Bool) {
  live ticks_squeezed = squeeze.readings.size
  live stop = if is_live and session.advice.verdict is :squeeze(ticks) {
    some(@ticks_squeezed + ticks)
  } else {
    none
  }

  live plot = Plot(@stop else @ticks_squeezed)
  live fitted = curve.fit(squeeze.readings)

  <figcaption class="number">
    <span>
      if not is_live { "Last: " } "{squeeze.name}’s load {squeeze.number} of {squeeze.of}"
    </span>
    <strong>"{liters(squeeze.readings.sum())} in {duration(@ticks_squeezed)}"</strong>
  </figcaption>
  <svg
    viewBox="0 0 {flow_plot.width} {flow_plot.height}"
    role="img"
    aria-label="The load’s flow over time"
    class.past={not is_live}
  >
    <Axes plot={@plot}/>
    if @fitted is some(line) {
      <Fit plot={@plot} fitted={line} ticks_squeezed={@ticks_squeezed}/>
    }
    for tick, reading in squeeze.readings key tick {
      <circle
        class="reading"
        cx={@plot.x(F64(tick) + 0.5)}
        cy={flow_plot.reading_y(reading)}
        r="2.2"
      />
    }
    if is_live { <Bar plot={@plot} stop={@stop}/> }
    <Legend/>
  </svg>
}

view Axes(plot: Plot) {
  for flow in [1, 4, 10, 20, 40, 60] {
    level = y(F64(flow * 1000))
    <line class="grid" x1={left} x2={right} y1={level} y2={level}/>
    <text x={left - 6.0} y={level + 4.0} text-anchor="end">"{flow}"</text>
  }
  <line class="axis" x1={left} x2={right} y1={bottom} y2={bottom}/>
  for fifth in 0..5 {
    ticks = plot.ticks * fifth / 5
    <text class="minute" x={plot.x(F64(ticks))} y={bottom + 16.0} text-anchor="middle">
      "{ticks / ticks_per_minute}"
    </text>
  }
  <text class="minute" x={right} y={bottom + 16.0} text-anchor="end">{duration(plot.ticks)}</text>
  <text x="0" y="12">"L/min"</text>
}

view Fit(plot: Plot, fitted: Curve, ticks_squeezed: Int) {
  live so_far = plot.trace(fitted, 0, ticks_squeezed)

  <polygon class="juice" points="{left},{bottom} {@so_far} {plot.x(F64(ticks_squeezed))},{bottom}"/>
  <polyline class="fit" points={@so_far}/>
  <polyline class="fit forecast" points={plot.trace(fitted, ticks_squeezed, plot.ticks)}/>
}

view Bar(plot: Plot, stop: Int?) {
  live level = y(F64(session.advice.bar.total()))

  <line class="bar" x1={left} x2={right} y1={@level} y2={@level}/>
  if stop is some(ticks) and ticks <= plot.ticks {
    x = plot.x(F64(ticks))
    <line class="stop-line" x1={x} x2={x} y1={@level - 34.0} y2={@level}/>
    <circle class="stop" cx={x} cy={@level} r="5"/>
    <text class="stop-label" x={min(x, right - 32.0)} y={@level - 40.0} text-anchor="middle">
      "empty here"
    </text>
  }
}

view Legend() {
  <g transform="translate(230 7)">
    <circle class="key-reading" cx="6" r="2.5"/>
    <text x="14" y="4">"measured"</text>
    <line class="key-fit" x1="88" x2="104"/>
    <text x="110" y="4">"fitted"</text>
    <line class="key-bar" x1="160" x2="176"/>
    <text x="182" y="4">"the bar"</text>
  </g>
}
