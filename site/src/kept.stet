// What the browser keeps of a day. It has the moves and not their results, so a day that's brought
// back was made by the same rules as any other, whatever was written here.
import json { Json }
import ./game { Game, Run, replay, replay_from, replayed }
import ./growers { Plan }
import ./settings { Control, Speed }

pub const first_plan = Plan { crowd: :busy, number: 8 }

pub data Kept { plan: Plan, history: List<Run>, speed: Speed, control: Control }
pub Kept is Json { is_saved = true }

// What the page has to say about keeping the day.
pub type Notice = brought_back | unreadable | unsaved

// The day that a tab shows, with all that goes with it. The defaults are those of a fresh day.
pub data OnScreen {
  game: Game,
  speed: Speed = :normal,
  control: Control = :console,
  notice: Notice? = none,
  has_been_played: Bool = false,
}

pub fn text_for(game: Game, speed: Speed, control: Control) -> Text {
  json.encode(Kept { plan: game.contest.plan, history: game.history, speed, control })
}

// Whether the text has this game just as it stands, with any settings.
pub fn has_game(text: Str, game: Game) -> Bool {
  kept = json.try_decode<Kept>(text) else return false
  kept.plan == game.contest.plan and kept.history == game.history
}

// The day that the text would bring back. Another tab saves at every tick, so it pays to start from
// a game that's likely to be near it.
pub fn game_in(stored: Text?, near: Game) -> Game? {
  claim if stored is some(text) and json.try_decode<Kept>(text) is some(kept) {
    identical(result?.contest, replayed(kept.plan, kept.history))
      and (result is none or result?.history == kept.history)
  } else {
    result is none
  }

  claim never uses replay except [replay_from]

  kept = try json.try_decode<Kept>(try stored)
  replay_from(near, kept.plan, kept.history)
}

// What the page opens with. `named` is the day that the address names, if it names one.
pub fn opening(stored: Text?, named: Plan?) -> OnScreen {
  // The page never shows any day but the one that its address names.
  claim if named is some(plan) { result.game.contest.plan == plan }

  // A day that isn't brought back has had no moves, and text that's no day is always reported.
  claim result.notice == :brought_back or result.game.history.is_empty()
  claim if stored is some(text) and json.try_decode<Kept>(text) is none {
    result.notice == :unreadable
  }

  // So is a history with an impossible move, unless the address asks for another day.
  claim if stored is some(text)
      and json.try_decode<Kept>(text) is some(kept)
      and (named else kept.plan) == kept.plan {
    (result.notice == :unreadable) == (replayed(kept.plan, kept.history) is none)
  }

  morning = Game(named else first_plan)
  text = stored else return OnScreen { game: morning }
  kept = json.try_decode<Kept>(text) else return OnScreen { game: morning, notice: :unreadable }
  if named is some(plan) and plan != kept.plan { return OnScreen { game: morning } }

  game = replay(kept.plan, kept.history) else return OnScreen { game: morning, notice: :unreadable }
  OnScreen {
    game,
    speed: kept.speed,
    control: kept.control,
    notice: :brought_back,
    has_been_played: true,
  }
}

// Any game comes back just as it was, so any number of reloads leave the rest of its day the same.
pub fn survives_a_reload(
  game: Game,
  speed: Speed,
  control: Control,
  is_named: Bool,
) -> ProofOnly<Bool> {
  claim result

  named = if is_named { some(game.contest.plan) } else { none }
  opened = opening(text_for(game, speed, control), named)
  proof_only(
    identical(opened, OnScreen {
      game,
      speed,
      control,
      notice: :brought_back,
      has_been_played: true,
    })
  )
}
