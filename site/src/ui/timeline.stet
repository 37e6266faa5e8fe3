// How the press and the pasteurizer have spent the day, for the owner and for the console alone.
import browser
import ../diary { Diary, PressWork, Span }
import ../format { duration, time_of_day }
import ../growers { closing_time }
import ../heater { Activity }
import ../state/session
import ../stacking
import ../units { minutes }

// The width and height of a cross, in pixels.
const cross_size = 16

pub view Timeline() {
  var track_width = 1
  live contest = session.contest
  live length =
    max(closing_time + minutes(30), max(@contest.owner.day.now, @contest.console.day.now))

  // Bookings can run a day on into the evening, and a phone has no room to number all its hours.
  live is_long = @length > closing_time + minutes(90)
  live last_number = if @is_long { @length - minutes(30) } else { closing_time }

  // Crosses that are fewer ticks apart than this would touch.
  live gap = ((cross_size + 1) * @length).ceil_div(@track_width)

  fn measure(element: HTMLElement) {
    ResizeObserver(_ => @track_width = max(element.client_width, 1)).observe(element)
  }

  <section class="panel timeline" aria-label="Timeline">
    <header>
      <h2>"Where the time went"</h2>
      <ul class="legend">
        <li><span class="key squeezing"></span>"squeezing"</li>
        <li><span class="key past_advice"></span>"past the advice"</li>
        <li><span class="key changeover"></span>"changing loads"</li>
        <li><span class="key bagging"></span>"bagging"</li>
        <li><span class="key reheating"></span>"reheating"</li>
        <li><span class="cross">"✕"</span>"sent home"</li>
      </ul>
    </header>
    <div class="lanes">
      <Lane label="Your day" diary={@contest.owner} length={@length} gap={@gap}/>
      <Lane label="Console alone" diary={@contest.console} length={@length} gap={@gap}/>
      <div class="hours number" on.mount={measure(element)}>
        for tick in 0..=@last_number by minutes(if @is_long { 120 } else { 60 }) {
          <span style.left="{percent(tick, @length)}%">{time_of_day(tick)}</span>
        }
      </div>
    </div>
  </section>
}

fn percent(tick: Int, length: Int) -> F64 { (100.0 * F64(tick) / F64(length)).round_to(2) }

// One path for all the spans of a kind, in which a tick is one unit wide.
fn strokes<T: Equal + Copy>(spans: [Span<T>], kind: T, y: Int) -> Text {
  spans.filter(span => span.spent == kind).map(span => "M{span.from} {y}h{span.ticks}").join("")
}

view Lane(label: Str, diary: Diary, length: Int, gap: Int) {
  live rows = stacking.rows(diary.day.line.sent_home.map(departure => Int(departure.at)), gap)

  <div class="lane">
    <p><strong>{label}</strong><small>"{duration(diary.reheating_ticks())} reheating"</small></p>
    <div class="track" style.padding-top="{((@rows.max() else 0) + 1) * cross_size}px">
      <svg
        viewBox="0 0 {length} 30"
        preserveAspectRatio="none"
        role="img"
        aria-label="{label}: the press above, and the pasteurizer below"
      >
        for work in [PressWork.changeover, :squeezing, :past_advice] {
          <path class="press {work.name}" d={strokes(diary.press, work, 9)}/>
        }
        for activity in [Activity.bagging, :reheating] {
          <path class="heater {activity.name}" d={strokes(diary.heater, activity, 25)}/>
        }
      </svg>
      for place, departure in diary.day.line.sent_home key departure.grower.id {
        tip = "{departure.grower.name}, {time_of_day(departure.at)}"
        <span
          class="cross mark"
          role="img"
          aria-label="Sent home: {tip}"
          tabindex="0"
          style.left="{percent(departure.at, length)}%"
          style.margin-bottom="{@rows[place] * cross_size}px"
          data-tip={tip}
          data-tip-side="right"
        >
          "✕"
        </span>
      }
    </div>
  </div>
}
