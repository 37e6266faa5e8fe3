// A contest together with the moves that led to it, from which it can be played again.
import json { Json }
import ./contest { Contest }
import ./growers { Plan }
import ./line { promises }
import ./settings { Control }
import ./units { Ticks }

part game/replay, game/same_day, game/undo
part game/proofs/history, game/proofs/undo

// Everything that can change a day.
pub type Move =
  | tick(Control)
  | empty
  | extend
  | reorder(id: Int, ahead_of: Int?)
  | send_home(id: Int)
  | finish
  | book(id: Int, at: Ticks)

// Only ticks are counted, since they run out when the day ends. So no count can keep a replay busy.
pub data Run is Json { move: Move, times: Int } where times == 1 or (times > 1 and move is :tick(_))

fn ticks_in(runs: [Run]) -> Int {
  runs.sum(run => if run.move is :tick(_) { run.times } else { 0 })
}

pub type Game { pub readonly contest: Contest, pub readonly history: List<Run> = [] }
  // The history leaves nothing out: it leads to just this contest, down to the last drop.
  claim identical(replayed(@contest.plan, @history), some(@contest))

pub fn Game.new(plan: Plan) -> Game { Game { contest: Contest(plan) } }

pub fn is_possible(contest: Contest, move: Move) -> Bool {
  day = contest.owner.day
  match move {
    :tick(_) | :finish => not contest.is_over()
    :empty => day.can_empty()
    :extend => day.can_replay_extend()
    :reorder(id, _) | :send_home(id) => day.line.waiting.any(grower => grower.id == id)
    :book(id, at) => day.can_book(id, at)
  }
}

fn apply(edit contest: Contest, move: Move) {
  match move {
    :tick(control) => contest.step(control.policy)
    :empty => contest.owner.day.empty()
    :extend => contest.owner.day.extend()
    :reorder(id, ahead_of) => contest.owner.day.move(id, ahead_of)
    :send_home(id) => contest.owner.day.send_home(id)
    :finish => contest.finish()
    :book(id, at) => contest.owner.day.book(id, at)
  }
}

// Returns false, and changes nothing, if the move isn't possible now.
pub fn Game.play(edit self, move: Move) -> Bool {
  claim result == is_possible(old @contest, move)
  claim if result {
    identical(some(@contest), after(old @contest, move))
  } else {
    identical(self, old self)
  }

  if not is_possible(@contest, move) { return false }

  apply(edit @contest, move)
  if move is :tick(_) and @history.last()?.move == move {
    @history[@history.size - 1].times += 1
  } else {
    @history.push(Run { move, times: 1 })
  }

  true
}
