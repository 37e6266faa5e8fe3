import ./apples { Load }
import ./day { Day, Policy }
import ./game { Game, Move }
import ./growers { Grower, closing_time }
import ./settings { Control }
import ./units { Milliliters, Ticks }

// What a perfect meter would read in each tick of twenty minutes, from a load with this much juice.
pub fn exact_drips(juice: Milliliters, half_time: Ticks) -> List<Milliliters> {
  List.filled_by(120, t => juice * (t + 1) / (t + 1 + half_time) - juice * t / (t + half_time))
}

// An 80 L load with a half time of a minute and a half. It runs at 120 / (t + 1.5)² L a minute.
pub const usual = exact_drips(80_000, 9)

// A 92 L load with a half time of four and a half minutes, like the slowest soft McIntosh. It's
// still giving 0.69 L a minute at twenty minutes.
pub const slow = exact_drips(92_000, 27)

pub fn grower_with(
  id: Int,
  loads: List<List<Milliliters>>,
  arrives_at: Ticks = 0,
  leaves_at: Ticks = closing_time,
) -> Grower {
  Grower {
    id,
    name: "Grower {id}",
    variety: :dabinett,
    ripeness: :ripe,
    loads: loads.map(drips => Load(drips)),
    arrives_at,
    leaves_at,
  }
}

// Something that an owner might do, for tests that generate whole days. While they wait, the press
// is left to a Control in a game, and to a Policy in a day by itself, which has no undo or reload.
pub type Step<InCharge> =
  | wait(u8, InCharge)
  | empty
  | extend
  | reorder(u8, u8?)
  | send_home(u8)
  | book(u8, u8)
  | undo
  | reload

// This is mostly a grower who's in line or booked, but it may be any other, or nobody at all.
pub fn chosen_grower(day: Day, choice: u8) -> Int {
  ids = day.line.waiting.map(grower => grower.id)
    + day.line.bookings.map(booking => booking.grower.id)
  ids.get(choice % (ids.size + 1)) else choice % 27
}

// This is a quarter hour from 9:00 to 15:15. The low choices are the soonest that might be free.
pub fn chosen_time(day: Day, choice: u8) -> Ticks { (day.now / 90 + 2 + choice) % 26 * 90 }

pub fn moves_for(game: Game, step: Step<Control>) -> List<Move> {
  day = game.contest.owner.day
  match step {
    :wait(ticks, control) => List.filled(ticks, Move.tick(control))
    :empty => [:empty]
    :extend => [:extend]
    :reorder(who, ahead_of) => [
      :reorder(chosen_grower(day, who), ahead_of.map(other => chosen_grower(day, other))),
    ]
    :send_home(who) => [:send_home(chosen_grower(day, who))]
    :book(who, time) => [:book(chosen_grower(day, who), chosen_time(day, time))]
    :undo | :reload => []
  }
}

// A game refuses a move that isn't possible, but this leaves the day to cope with it.
pub fn meddle(edit day: Day, step: Step<Policy>) {
  match step {
    :wait(ticks, policy) => for _ in 0..ticks { day.step(policy) }
    :empty => day.empty()
    :extend => day.extend()
    :reorder(who, ahead_of) => {
      day.move(chosen_grower(day, who), ahead_of.map(other => chosen_grower(day, other)))
    }
    :send_home(who) => day.send_home(chosen_grower(day, who))
    :book(who, time) => day.book(chosen_grower(day, who), chosen_time(day, time))
    :undo | :reload => return
  }
}
