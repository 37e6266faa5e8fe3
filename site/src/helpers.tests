import ./apples { Load }
import ./game { Game, Move }
import ./growers { Grower, closing_time }
import ./settings { Control }
import ./units { Milliliters, Ticks }

// What a perfect meter would read in each tick of twenty minutes, from a load with this much juice.
pub fn exact_drips(juice: Milliliters, half_time: Ticks) -> List<Milliliters> {
  List.filled_by(120, t => juice * (t + 1) / (t + 1 + half_time) - juice * t / (t + half_time))
}

// An 80 L load with a half time of a minute and a half. It runs at 120 / (t + 1.5)² L a minute.
pub const usual = exact_drips(80_000, 9)

// A 92 L load with a half time of four and a half minutes, like the slowest soft McIntosh. It's
// still giving 0.69 L a minute at twenty minutes.
pub const slow = exact_drips(92_000, 27)

pub fn grower_with(
  id: Int,
  loads: List<List<Milliliters>>,
  arrives_at: Ticks = 0,
  leaves_at: Ticks = closing_time,
) -> Grower {
  Grower {
    id,
    name: "Grower {id}",
    variety: :dabinett,
    ripeness: :ripe,
    loads: loads.map(drips => Load(drips)),
    arrives_at,
    leaves_at,
  }
}

// Something that an owner might do, for tests that generate whole days.
pub type Step =
  | wait(u8, Control)
  | empty
  | extend
  | reorder(u8, u8)
  | send_home(u8)
  | book(u8, u8)
  | undo
  | reload

pub fn moves_for(game: Game, step: Step) -> List<Move> {
  ids = game.contest.owner.day.line.waiting.map(grower => grower.id)
  match step {
    :wait(ticks, control) => List.filled(ticks, Move.tick(control))
    :empty => [:empty]
    :extend => [:extend]
    :reorder(from, to) => [:reorder(ids.get(from % 4) else from, ids.get(to % 4))]
    :send_home(place) => [:send_home(ids.get(place % 4) else place)]
    :book(place, quarter) => [:book(ids.get(place % 4) else place, Int(quarter % 24) * 90)]
    :undo | :reload => []
  }
}
