// What the browser keeps of a day. It has the moves and not their results, so a day that's brought
// back was made by the same rules as any other, whatever was written here.
import json { Json }
import ./game { Game, Run, replay }
import ./growers { Plan }
import ./settings { Control, Speed }

pub const first_plan = Plan { crowd: :busy, number: 8 }

pub data Kept { plan: Plan, history: List<Run>, speed: Speed, control: Control }
pub Kept is Json { is_saved = true }

// What the page has to say about keeping the day.
pub type Notice = brought_back | unreadable | unsaved

// What the page opens with.
pub data Opening {
  game: Game,
  speed: Speed = :normal,
  control: Control = :console,
  notice: Notice? = none,
}

pub fn text_for(game: Game, speed: Speed, control: Control) -> Text {
  json.encode(Kept { plan: game.contest.plan, history: game.history, speed, control })
}

// Whether the text has this game just as it stands, with any settings.
pub fn has_game(text: Str, game: Game) -> Bool {
  kept = json.try_decode<Kept>(text) else return false
  kept.plan == game.contest.plan and kept.history == game.history
}

// `named` is the day that the address names, if it names one.
pub fn opening(stored: Text?, named: Plan?) -> Opening {
  morning = Game(named else first_plan)
  text = stored else return Opening { game: morning }
  kept = json.try_decode<Kept>(text) else return Opening { game: morning, notice: :unreadable }
  if named is some(plan) and plan != kept.plan { return Opening { game: morning } }

  game = replay(kept.plan, kept.history) else return Opening { game: morning, notice: :unreadable }
  Opening { game, speed: kept.speed, control: kept.control, notice: :brought_back }
}
