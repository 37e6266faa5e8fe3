import ./apples { Load }
import ./growers { Grower, closing_time }
import ./units { Milliliters, Ticks }

pub fn grower_with(
  id: Int,
  loads: List<List<Milliliters>>,
  arrives_at: Ticks = 0,
  leaves_at: Ticks = closing_time,
) -> Grower {
  Grower {
    id,
    name: "Grower {id}",
    variety: :dabinett,
    ripeness: :ripe,
    loads: loads.map(drips => Load(drips)),
    arrives_at,
    leaves_at,
  }
}
