// The tanks and the pasteurizer. Each grower has a tank to themselves, from their first load until
// their last drop is bagged, and the pasteurizer takes the tanks in the order they were filled.
import ./batch { Batch }
import ./growers { Grower }
import ./heater { Heater, milliliters_per_tick }
import ./units { Milliliters }

pub const tank_count = 3

pub type Plant {
  // There's a batch for each grower whose turn has come, and the first `served` are finished.
  pub readonly batches: List<Batch> = [],
  pub readonly served: Int = 0,
  pub readonly heater: Heater = Heater(),
}
  // The tanks are used in rotation.
  claim 0 <= @served <= @batches.size <= @served + tank_count
  claim every place, batch in @batches { batch.tank == place % tank_count }

  // A tank only goes to a second grower once the first has no juice in it, and none to come.
  claim every later in 0..@batches.size {
    every earlier in 0..later {
      @batches[earlier].tank != @batches[later].tank or @batches[earlier].is_finished()
    }
  }

  // Only the latest grower can have apples left, so no tank waits for juice that won't come.
  claim every place in 0..@batches.size - 1 { @batches[place].is_pressed() }

  // A grower who has been served has their whole yield, in full bags and a remainder.
  claim every place in 0..@served {
    batch = @batches[place]
    batch.is_finished()
      and batch.meter.sum(readings => readings.sum()) == batch.bags * 5000 + batch.remainder
  }

pub fn Plant.new() -> Plant { Plant {} }

pub fn Plant.has_free_tank(self) -> Bool { @batches.size - @served < tank_count }

// Whether the latest grower still has apples to press.
pub fn Plant.has_apples(self) -> Bool { @batches.last() is some(batch) and not batch.is_pressed() }

pub fn Plant.is_drained(self) -> Bool { @served == @batches.size }

// The batches that have a tank now, starting with the one that feeds the pasteurizer.
pub fn Plant.in_progress(self) -> [Batch] { @batches[@served..] }

pub fn Plant.batch_in(self, tank: Int) -> Batch? {
  // Whoever has juice in a tank, or more to come, is the one whose name is on it.
  claim every batch in @batches {
    if batch.tank == tank and not batch.is_finished() { identical(result, some(batch)) }
  }

  @in_progress().first_where(batch => batch.tank == tank)
}

// The batch whose bags are at the bagger. They stay there until the next grower's begin.
pub fn Plant.latest_bagged(self) -> Batch? { @batches.last_where(batch => batch.bagged() > 0) }

pub fn Plant.juice(self) -> Int { @batches.sum(batch => batch.juice()) }

// The readings so far of the load that's in the press.
pub fn Plant.readings(self) -> [Milliliters] {
  batch = @batches.last() else return []
  batch.meter.get(batch.loads_done) else []
}

// One load's readings, with whose load it is and which of theirs, counting from 1.
pub data Squeeze { name: Text, number: Int, of: Int, readings: List<Milliliters> }

// The most recent load that has any readings. It may have been emptied since.
pub fn Plant.latest_squeeze(self) -> Squeeze? {
  for batch in reverse @batches {
    load = batch.meter.find_last_where(readings => not readings.is_empty()) else continue
    return Squeeze {
      name: batch.grower.name,
      number: load + 1,
      of: batch.meter.size,
      readings: batch.meter[load],
    }
  }

  none
}

pub fn Plant.admit(edit self, take grower: Grower) {
  proved require @has_free_tank() and not @has_apples()

  @batches.push(Batch(grower, @batches.size % tank_count))
}

// Squeezes the latest grower's load for a tick, and returns the juice that ran.
pub fn Plant.squeeze(edit self) -> Milliliters {
  proved require @has_apples()

  @batches[@batches.size - 1].squeeze()
}

pub fn Plant.end_load(edit self) {
  proved require @has_apples() and not @readings().is_empty()

  @batches[@batches.size - 1].end_load()
}

// Each tick warms the heater, bags some juice or frees a tank, which makes up for a tick's cooling.
pub spec fn bagging_left(plant: Plant) -> Int {
  780
    - plant.heater.temperature
    + plant.batches.sum(batch => batch.in_tank)
    + 5 * (plant.batches.size - plant.served)
}

pub fn Plant.pasteurize(edit self) {
  // While the heater is too cool, no tank loses any juice and no bag gains any.
  claim if @heater.temperature < 720 {
    every place, batch in old @batches {
      @batches[place].in_tank == batch.in_tank and @batches[place].bagged() == batch.bagged()
    }
  }

  // Only the oldest tank is drawn from, and at 72 °C whatever the pump passes is bagged.
  claim @batches.size == old @batches.size
  claim every place, batch in old @batches {
    place == old @served or identical(@batches[place], batch)
  }

  claim if not old @is_drained() and @heater.activity() == :bagging {
    batch = old @batches[@served]
    @batches[old @served].bagged() == batch.bagged() + min(batch.in_tank, 1100)
  }

  // A receipt's coolest temperature is never warmer than juice that went into its bags.
  claim every place, batch in old @batches {
    if @batches[place].bagged() > batch.bagged() {
      @batches[place].coolest_bagged
        == min(@heater.temperature, batch.coolest_bagged else @heater.temperature)
    }
  }

  // Juice can't go around forever once the pressing is done.
  claim if not old @is_drained() and not old @has_apples() {
    bagging_left(self) < bagging_left(old self)
  }

  if @is_drained() {
    _ = @heater.run(0, false)
    return
  }

  edit batch = @batches[@served]
  amount = @heater.run(batch.in_tank, not batch.is_pressed())
  if amount > 0 { batch.pass_heater(amount, @heater.temperature) }
  if batch.is_finished() { @served += 1 }
}

// How many ticks of work the pasteurizer has ahead of it, with the juice that's in the tanks now.
pub fn Plant.backlog(self) -> Int {
  waiting = @in_progress().sum(batch => batch.in_tank)
  if waiting == 0 { 0 } else { waiting / milliliters_per_tick + @heater.reheating_time() }
}
