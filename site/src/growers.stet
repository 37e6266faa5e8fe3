// The growers who will come on a day. The same plan always brings the same people and apples.
import json { Json }
import random { Rng }
import ./apples { Load, Ripeness, Variety }
import ./units { Ticks, minutes }

// Times are counted from the opening. No new grower is started at closing time or after it.
pub const opening_hour = 9
pub const closing_time = minutes(6 * 60)

const last_arrival = closing_time - minutes(40)
const early_birds = 3

const names: List<Text> = [
  "Ada", "Bram", "Cleo", "Dov", "Edith", "Femi", "Greta", "Hugo", "Ines", "Jun", "Kofi", "Lena",
  "Mateo", "Nell", "Otto", "Priya", "Quinn", "Rosa", "Sven", "Tomas", "Una", "Vera", "Wren",
  "Ximena", "Yusuf", "Zofia",
]

pub table Crowd | label: Str         | growers: Int {
  quiet         | "Quiet Tuesday"    | 12
  busy          | "Busy Saturday"    | 22
  festival      | "Harvest festival" | 26
}

pub type DayNumber = Int where 1 <= it <= 9999, "Choose a day from 1 to 9999."
pub data Plan { crowd: Crowd, number: DayNumber }

pub Crowd is Json
pub Plan is Json

pub data Grower {
  key id: Int,
  name: Text,
  variety: Variety,
  ripeness: Ripeness,
  loads: List<Load>,
  arrives_at: Ticks,

  // A grower whose turn hasn't come by then goes home with their apples.
  leaves_at: Ticks,
} where loads.size >= 1 and arrives_at < leaves_at <= closing_time

pub fn Plan.next(self) -> Plan {
  Plan { crowd: @crowd, number: DayNumber.of(@number + 1) else 1 }
}

// The growers are in order of arrival, and each one's id is their place in that order.
pub fn Plan.growers(self) -> List<Grower> {
  claim every place, grower in result { grower.id == place }

  var rng = random.stream(@number, Int(@crowd))
  var unused_names = copy names
  rng.shuffle(edit unused_names)

  var growers = List<Grower>()
  for id, time in arrival_times(@crowd.growers, edit rng) {
    growers.push(draw_grower(id, unused_names[id], time, edit rng))
  }

  growers
}

// A few are there before the press opens, and the rest come at random.
fn arrival_times(count: Int, edit rng: Rng) -> List<Ticks> {
  var times = List<Ticks>()
  for place in 0..count {
    times.push(if place < early_birds { 0 } else { rng.between(1, last_arrival) })
  }

  times.sorted()
}

fn draw_grower(id: Int, name: Str, arrives_at: Ticks, edit rng: Rng) -> Grower {
  variety = Variety.all[rng.below(Variety.all.size)]
  ripeness = [Ripeness.firm, :ripe, :ripe, :soft][rng.below(4)]

  var loads = List<Load>()
  for _ in 0..[1, 1, 1, 2, 2, 3][rng.below(6)] {
    loads.push(Load.grown(variety, ripeness, edit rng))
  }

  leaves_at = min(arrives_at + minutes(rng.between(40, 90)), closing_time)
  Grower { id, name, variety, ripeness, loads, arrives_at, leaves_at }
}
