// A contest together with the moves that led to it, from which it can be played again.
import json { Json }
import ./apples { longest_squeeze }
import ./contest { Contest }
import ./growers { Plan }
import ./settings { Control }

// Everything that can change a day.
pub type Move =
  | tick(Control)
  | empty
  | extend
  | reorder(id: Int, ahead_of: Int?)
  | send_home(id: Int)
  | finish

// Only ticks are counted, since they run out when the day ends. So no count can keep a replay busy.
pub data Run is Json { move: Move, times: Int } where times == 1 or (times > 1 and move is :tick(_))

pub type Game { pub readonly contest: Contest, pub readonly history: List<Run> = [] }

pub fn Game.new(plan: Plan) -> Game { Game { contest: Contest(plan) } }

pub fn is_possible(contest: Contest, move: Move) -> Bool {
  day = contest.owner.day
  match move {
    :tick(_) | :finish => not contest.is_over()
    :empty => day.can_empty()
    :extend => day.stage == :squeezing and day.plant.readings().size < longest_squeeze
    :reorder(id, _) | :send_home(id) => day.line.waiting.any(grower => grower.id == id)
  }
}

fn apply(edit contest: Contest, move: Move) {
  match move {
    :tick(control) => contest.step(control.policy)
    :empty => contest.owner.day.empty()
    :extend => contest.owner.day.extend()
    :reorder(id, ahead_of) => contest.owner.day.move(id, ahead_of)
    :send_home(id) => contest.owner.day.send_home(id)
    :finish => contest.finish()
  }
}

// Returns false, and changes nothing, if the move isn't possible now.
pub fn Game.play(edit self, move: Move) -> Bool {
  if not is_possible(@contest, move) { return false }

  apply(edit @contest, move)
  if move is :tick(_) and @history.last()?.move == move {
    @history[@history.size - 1].times += 1
  } else {
    @history.push(Run { move, times: 1 })
  }

  true
}

// Plays the moves from 9:00. There's no game if one of them couldn't have been made.
pub fn replay(plan: Plan, history: [Run]) -> Game? {
  var game = Game(plan)
  for run in history {
    for _ in 0..run.times {
      if not game.play(run.move) { return none }
    }
  }

  game
}
