// The page's state: the day that's being played, and the clock that drives it.
import router
import ./game { Game, Move, is_possible }
import ./growers { Crowd, DayNumber, Grower, Plan }
import ./settings { Control, Speed }

// The clock waits while one of these dialogs is open.
pub type Prompt = send_home(Grower) | finish | new_day | help

const first_plan = Plan { crowd: :busy, number: 8 }

// A hidden tab gets no frames, so a longer gap than this counts as a short one.
const longest_frame_ms = 250.0

var game = Game(plan_in_address())
pub var speed = Speed.normal
pub var control = Control.console
pub var prompt: Prompt? = none
var is_playing = false

pub live contest = @game.contest
pub live today = @contest.owner.day
pub live advice = @today.advice()
pub live is_over = @contest.is_over()
pub live is_paused = not @is_playing
pub live is_asking = @control == :ask and @today.is_due(:console)
pub live is_running = @is_playing and @prompt is none and not @is_asking and not @is_over

// Nobody wants to watch an empty yard, so a lull passes at the top speed.
live ticks_per_second = (if @today.is_quiet() { Speed.fastest } else { @speed }).ticks_per_second

pub live can_empty = is_possible(@contest, :empty)
pub live can_extend = is_possible(@contest, :extend) and @control != :by_hand

task run_clock {
  run while @is_running

  var last_frame = await Window.next_frame()
  var seconds_owed = 0.0
  loop {
    now = await Window.next_frame()
    seconds_owed += min(now - last_frame, longest_frame_ms) / 1000.0
    last_frame = now

    // One frame may hold several ticks, and a question has to stop the clock between two of them.
    while seconds_owed >= 1.0 / @ticks_per_second and @is_running {
      seconds_owed -= 1.0 / @ticks_per_second
      play(:tick(@control))
    }
  }
}

// The address names the day, so that a friend who's sent the link gets the same growers.
fn plan_in_address() -> Plan {
  crowd = Crowd.from_name(router.query("crowd") else "")
  number = DayNumber.of(router.query("day")?.to_int() else 0)
  Plan { crowd: crowd else first_plan.crowd, number: number else first_plan.number }
}

fn play(move: Move) { _ = @game.play(move) }

pub fn begin_day(plan: Plan) {
  @game = Game(plan)
  @is_playing = false
  close_prompt()
  router.replace("?crowd={plan.crowd.name}&day={plan.number}")
}

pub fn toggle_clock() { @is_playing = not @is_playing }

pub fn set_speed(chosen: Speed) { @speed = chosen }

pub fn set_control(chosen: Control) { @control = chosen }

pub fn empty_press() { play(:empty) }

pub fn squeeze_longer() {
  if @can_extend { play(:extend) }
}

pub fn move_grower(id: Int, ahead_of: Int?) { play(:reorder(id, ahead_of)) }

pub fn send_home(id: Int) {
  play(:send_home(id))
  close_prompt()
}

pub fn finish_day() {
  play(:finish)
  close_prompt()
}

pub fn open_prompt(opened: Prompt) { @prompt = opened }

pub fn close_prompt() { @prompt = none }
