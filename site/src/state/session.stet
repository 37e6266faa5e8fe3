// The day on screen, and the owner's moves in it.
import ../game { Game, Move, is_possible }
import ../growers { Grower, Plan }
import ../kept { OnScreen }
import ../settings { Control, Speed }
import ../units { Ticks }
import ./address
import ./browser_copy
import ./clock

// The clock waits while one of these dialogs is open.
pub type Prompt = send_home(Grower) | come_back(Grower) | finish | new_day | help

var on_screen = kept.opening(browser_copy.text(), address.named_plan())
pub var prompt: Prompt? = none

pub live game = @on_screen.game
pub live speed = @on_screen.speed
pub live control = @on_screen.control
pub live notice = @on_screen.notice
pub live has_been_played = @on_screen.has_been_played

pub live contest = @game.contest
pub live today = @contest.owner.day
pub live advice = @today.advice()
pub live is_over = @contest.is_over()
pub live is_asking = @control == :ask and @today.is_due(:console)
pub live can_empty = is_possible(@contest, :empty)
pub live can_extend = @today.can_extend(@control.policy)
pub live decision_to_undo = @game.decision_to_undo()

// Which day is on screen

pub fn show(take day: OnScreen) {
  halt()
  @on_screen = day
}

pub fn halt() {
  clock.pause()
  close_prompt()
}

pub fn begin_day(plan: Plan) {
  show(OnScreen { game: Game(plan), speed: @speed, control: @control })
  browser_copy.drop()
  address.name_plan(plan)
}

pub fn stop_saying_it_was_kept() {
  if @notice == :brought_back { @on_screen.notice = none }
}

// Playing

pub fn tick() { play(:tick(@control)) }

pub fn empty_press() { play(:empty) }

pub fn squeeze_longer() {
  if @can_extend { play(:extend) }
}

pub fn move_grower(id: Int, ahead_of: Int?) { change_line(:reorder(id, ahead_of)) }

pub fn send_home(id: Int) {
  change_line(:send_home(id))
  close_prompt()
}

pub fn book(id: Int, at: Ticks) {
  change_line(:book(id, at))
  close_prompt()
}

pub fn finish_day() {
  play(:finish)
  close_prompt()
}

pub fn undo() {
  if not @on_screen.game.undo() { return }
  clock.pause()
  keep_played_day()
}

// A change to the line can lower the bar, and so take away a question that hasn't been answered.
fn change_line(move: Move) {
  was_asking = @is_asking
  play(move)
  if was_asking and not @is_asking { clock.interrupt() }
}

fn play(move: Move) {
  if @on_screen.game.play(move) { keep_played_day() }
}

fn keep_played_day() {
  @on_screen.has_been_played = true
  @on_screen.notice = none
  keep_day()
}

fn keep_day() {
  is_saved = browser_copy.save(kept.text_for(@game, @speed, @control))
  if not is_saved { @on_screen.notice = :unsaved }
}

// Settings and dialogs

pub fn set_speed(chosen: Speed) {
  @on_screen.speed = chosen
  keep_settings()
}

pub fn set_control(chosen: Control) {
  @on_screen.control = chosen
  keep_settings()
}

// Choosing a setting isn't playing, so it mustn't replace another day, or another tab's moves.
fn keep_settings() {
  if browser_copy.text() is some(text) and kept.has_game(text, @game) { keep_day() }
}

pub fn open_prompt(opened: Prompt) { @prompt = opened }

pub fn close_prompt() { @prompt = none }
