// The page's state: the day that's being played, the clock that drives it, and the browser's copy.
import browser
import router
import ../game { Game, Move, is_possible }
import ../growers { Crowd, DayNumber, Grower, Plan }
import ../kept { OnScreen, first_plan }
import ../settings { Control, Speed }
import ../units { Ticks }

// The clock waits while one of these dialogs is open.
pub type Prompt = send_home(Grower) | come_back(Grower) | finish | new_day | help

// A clock that's interrupted was stopped by the page, and not by the owner.
type ClockState = paused | playing | interrupted

const storage_key = "day"

// A browser may hold frames back, so a longer gap than this counts as a short one.
const longest_frame_ms = 250.0

var on_screen = kept.opening(Storage.get(:local, storage_key), plan_in_address())
pub var prompt: Prompt? = none
var clock = ClockState.paused

// What the browser was keeping when this tab last looked, and its day if that isn't the one on
// screen.
var kept_text: Text? = none
var other_game: Game? = none

// The views start over when this changes, as they would at a reload.
pub var times_reopened = 0

pub live game = @on_screen.game
pub live speed = @on_screen.speed
pub live control = @on_screen.control
pub live notice = @on_screen.notice
pub live has_been_played = @on_screen.has_been_played

pub live contest = @game.contest
pub live today = @contest.owner.day
pub live advice = @today.advice()
pub live is_over = @contest.is_over()
pub live is_paused = @clock != :playing
pub live is_yet_to_start = @clock == :paused and @today.now == 0
pub live is_asking = @control == :ask and @today.is_due(:console)
pub live is_running = not @is_paused and @prompt is none and not @is_asking and not @is_over
pub live is_other_day_kept = @other_game is not none

// Nobody wants to watch an empty yard, so a lull passes at the top speed.
live ticks_per_second = (if @today.is_quiet() { Speed.fastest } else { @speed }).ticks_per_second

pub live can_empty = is_possible(@contest, :empty)
pub live can_extend = @today.can_extend(@control.policy)
pub live decision_to_undo = @game.decision_to_undo()

task run_clock {
  run while @is_running

  var last_frame = await Window.next_frame()
  var seconds_owed = 0.0
  loop {
    now = await Window.next_frame()
    seconds_owed += min(now - last_frame, longest_frame_ms) / 1000.0
    last_frame = now

    // News of another tab's save may still be on its way, and a tick would write over it.
    look_at_kept_day()

    // One frame may hold several ticks, and a question has to stop the clock between two of them.
    while seconds_owed >= 1.0 / @ticks_per_second and @is_running {
      seconds_owed -= 1.0 / @ticks_per_second
      play(:tick(@control))
    }
  }
}

// The address names the day, so that a friend who's sent the link gets the same growers.
fn plan_in_address() -> Plan? {
  crowd = Crowd.from_name(router.query("crowd") else "")
  number = DayNumber.of(router.query("day")?.to_int() else 0)
  if crowd is none and number is none { return none }
  Plan { crowd: crowd else first_plan.crowd, number: number else first_plan.number }
}

fn put_in_address(plan: Plan) { router.replace("?crowd={plan.crowd.name}&day={plan.number}") }

task name_kept_day {
  restart on @times_reopened

  if @notice == :brought_back { put_in_address(@contest.plan) }
}

// Back and Forward may bring back a page as it was left, or change its address without loading it.
task follow_history {
  window.on_pageshow(event => if event.persisted { reopen() })
  window.on_popstate(_ => reopen())
}

// Shows what a reload would.
fn reopen() {
  claim Storage.set never called

  @clock = :paused
  close_prompt()
  (stored, named) = (Storage.get(:local, storage_key), plan_in_address())

  // While the browser won't save, this page has the only copy of its day.
  if @notice == :unsaved and stored is none and (named else @contest.plan) == @contest.plan {
    return
  }

  @on_screen = kept.opening(stored, named)
  @times_reopened += 1

  // The day on screen has changed, so even text that has been seen needs another look.
  note_kept_text(none)
  look_at_kept_day()
}

task follow_other_tabs {
  look_at_kept_day()
  window.on_storage(_ => look_at_kept_day())
  document.on_visibilitychange(_ => {
    if not Window.is_visible() { interrupt() }

    // A hidden tab may be frozen, and hear nothing.
    look_at_kept_day()
  })
}

fn look_at_kept_day() {
  claim Storage.set never called

  text = Storage.get(:local, storage_key)
  if text == @kept_text { return }

  found = kept.game_in(text, @other_game else @game)
  is_on_screen = found?.is_same_day(@game) else false
  was_other_day_kept = @is_other_day_kept
  @kept_text = text
  @other_game = if is_on_screen { none } else { found }
  if not is_on_screen and @notice == :brought_back { @on_screen.notice = none }

  // A tab that has just been set going to replace another day mustn't give way to it.
  if @is_other_day_kept and not was_other_day_kept and @has_been_played { interrupt() }
}

// For text that's known not to be another day, since this tab wrote it or there's none.
fn note_kept_text(text: Text?) {
  @kept_text = text
  @other_game = none
}

fn interrupt() {
  if @clock == :playing { @clock = :interrupted }
}

fn play(move: Move) {
  if @on_screen.game.play(move) { keep_played_day() }
}

// A change to the line can lower the bar, and so take away a question that hasn't been answered.
fn change_line(move: Move) {
  was_asking = @is_asking
  play(move)
  if was_asking and not @is_asking { interrupt() }
}

fn keep_played_day() {
  @on_screen.has_been_played = true
  @on_screen.notice = none
  keep_day()
}

fn keep_day() {
  text = kept.text_for(@game, @speed, @control)
  if Storage.set(:local, storage_key, text) { return note_kept_text(text) }

  // An older copy would come back as if it were the day that the owner left.
  drop_kept_day()
  @on_screen.notice = :unsaved
}

// Choosing a setting isn't playing, so it mustn't replace another day, or another tab's moves.
fn keep_settings() {
  if Storage.get(:local, storage_key) is some(text) and kept.has_game(text, @game) { keep_day() }
}

// This only fails in a browser that allows no storage, where there's nothing to drop.
fn drop_kept_day() {
  if Storage.set(:local, storage_key, none) { note_kept_text(none) }
}

pub fn begin_day(plan: Plan) {
  @on_screen = OnScreen { game: Game(plan), speed: @speed, control: @control }
  @clock = :paused
  close_prompt()
  drop_kept_day()
  put_in_address(plan)
}

pub fn toggle_clock() {
  @clock = if @is_paused { :playing } else { :paused }
}

pub fn set_speed(chosen: Speed) {
  @on_screen.speed = chosen
  keep_settings()
}

pub fn set_control(chosen: Control) {
  @on_screen.control = chosen
  keep_settings()
}

pub fn empty_press() { play(:empty) }

pub fn squeeze_longer() {
  if @can_extend { play(:extend) }
}

pub fn move_grower(id: Int, ahead_of: Int?) { change_line(:reorder(id, ahead_of)) }

pub fn send_home(id: Int) {
  change_line(:send_home(id))
  close_prompt()
}

pub fn book(id: Int, at: Ticks) {
  change_line(:book(id, at))
  close_prompt()
}

pub fn finish_day() {
  play(:finish)
  close_prompt()
}

pub fn undo() {
  if not @on_screen.game.undo() { return }
  @clock = :paused
  keep_played_day()
}

pub fn open_prompt(opened: Prompt) { @prompt = opened }

pub fn close_prompt() { @prompt = none }
