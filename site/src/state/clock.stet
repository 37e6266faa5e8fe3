// The clock that drives the day on screen.
import browser
import ../settings { Speed }
import ./browser_copy
import ./session

// A clock that's interrupted was stopped by the page, and not by the owner.
type State = paused | playing | interrupted

// A browser may hold frames back, so a longer gap than this counts as a short one.
const longest_frame_ms = 250.0

var state = State.paused

pub live is_paused = @state != :playing
pub live is_yet_to_start = @state == :paused and session.today.now == 0

pub live is_running =
  not @is_paused and session.prompt is none and not session.is_asking and not session.is_over

// Nobody wants to watch an empty yard, so a lull passes at the top speed.
live ticks_per_second =
  (if session.today.is_quiet() { Speed.fastest } else { session.speed }).ticks_per_second

task keep_time {
  run while @is_running

  var last_frame = await Window.next_frame()
  var seconds_owed = 0.0
  loop {
    frame = await Window.next_frame()
    seconds_owed += min(frame - last_frame, longest_frame_ms) / 1000.0
    last_frame = frame

    // News of another tab's save may still be on its way, and a tick would write over it.
    browser_copy.give_way_to_other_tabs()

    // One frame may hold several ticks, and a question has to stop the clock between two of them.
    while seconds_owed >= 1.0 / @ticks_per_second and @is_running {
      seconds_owed -= 1.0 / @ticks_per_second
      session.tick()
    }
  }
}

task stop_when_hidden {
  document.on_visibilitychange(_ => if not Window.is_visible() { interrupt() })
}

pub fn toggle() {
  @state = if @is_paused { :playing } else { :paused }
}

pub fn pause() { @state = :paused }

pub fn interrupt() {
  if @state == :playing { @state = :interrupted }
}
