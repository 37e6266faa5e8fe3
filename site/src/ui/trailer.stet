// The machines on the trailer, and the pipes between them.
import ../batch { Batch, bag_size }
import ../day { Day }
import ../format { degrees, liters }
import ../heater { Heater, air_temperature, safe_temperature, working_temperature }
import ../plant { Plant, tank_count }
import ../press { emptying_time, loading_time }
import ./colors

const layers = 6
const tank_height = 86.0
const tank_capacity = 300_000.0

pub view Trailer(day: Day) {
  <path class="hitch" d="M490 202l-22 8v16"/>
  <rect class="deck" x="484" y="196" width="596" height="11" rx="3"/>
  for x in [700, 752, 940] {
    <circle class="wheel" cx={x} cy="216" r="15"/>
    <circle class="steel" cx={x} cy="216" r="6"/>
  }
  <Pipes day={day}/>
  <Press day={day}/>
  for tank in 0..tank_count {
    <Tank x={tank_x(tank)} batch={day.plant.batch_in(tank)}/>
  }
  <Pasteurizer heater={day.plant.heater} is_off={day.is_over()}/>
  <Bagger plant={day.plant}/>
  <text class="note" x="545" y="243">"Press"</text>
  <text class="note" x="732" y="243">"A tank for each grower"</text>
}

// This is the middle of the tank.
fn tank_x(tank: Int) -> Int { 662 + tank * 70 }

fn filling_pipe(tank: Int) -> Text { "M590 174H614V64H{tank_x(tank) - 12}V84" }
fn feeding_pipe(tank: Int) -> Text { "M{tank_x(tank)} 168V186H856V150H872" }
fn return_pipe(tank: Int) -> Text { "M956 112H982V44H{tank_x(tank) + 12}V84" }
const bagging_pipe = "M956 112H1036V128"

view Pipes(day: Day) {
  live activity = day.plant.heater.activity()

  for tank in 0..tank_count {
    <path class="pipe" d="{filling_pipe(tank)}{feeding_pipe(tank)}{return_pipe(tank)}"/>
  }
  <path class="pipe" d={bagging_pipe}/>

  if day.stage == :squeezing and day.plant.batches.last() is some(batch) {
    <path class="stream filling" d={filling_pipe(batch.tank)}/>
  }

  // The heater may have just finished a tank, and then the next one has no juice to draw yet.
  if @activity != :starved
      and day.plant.in_progress().first() is some(batch)
      and batch.in_tank > 0 {
    <path class="stream" d={feeding_pipe(batch.tank)}/>
    if @activity == :bagging {
      <path class="stream hot" d={bagging_pipe}/>
    } else {
      <path class="stream cool" d={return_pipe(batch.tank)}/>
      <text class="note heat" x="900" y="34">"too cool: going around again"</text>
    }
  }
  <circle class="valve" cx="982" cy="112" r="7"/>
}

// How many cloths of pulp are stacked in the press.
fn layers_in(day: Day) -> Int {
  match day.stage {
    :idle => 0
    :loading(left) => layers - left * layers / loading_time
    :squeezing => layers
    :emptying(left) => left * layers / emptying_time
  }
}

fn layer_height(day: Day) -> F64 {
  match day.stage {
    :idle | :loading(_) => 14.0
    :squeezing =>
      (14.0 - F64(day.plant.readings().sum()) / 10_000.0).max_ignoring_nan(5.0).round_to(1)
    :emptying(_) => 7.5
  }
}

view Press(day: Day) {
  live thickness = layer_height(day)
  live plate_y = if day.stage == :squeezing { 160.0 - @thickness * F64(layers) } else { 64.0 }

  <rect class="steel" x="539" y="50" width="12" height={@plate_y - 48.0}/>
  <path class="frame" d="M500 196V48H590V196"/>
  <rect class="painted" x="530" y="26" width="30" height="32" rx="4"/>
  <rect class="plate" x="509" y={@plate_y} width="72" height="8" rx="2"/>
  for layer in 0..layers_in(day) {
    y = 168.0 - @thickness * F64(layer + 1)
    <rect
      class="cloth"
      class.spent={day.stage is :emptying(_)}
      x="513"
      y={y}
      width="64"
      height={@thickness}
      rx="5"
    />
    <path class="rack" d="M510 {y}h70"/>
  }
  if day.stage == :squeezing {
    <path class="stream drips" d="M511 {@plate_y + 14.0}V168M579 {@plate_y + 20.0}V168"/>
  }
  <path class="steel" d="M494 166h102l-5 14h-92z"/>
}

view Tank(x: Int, batch: Batch?) {
  <g class="tank" transform="translate({x} 84)">
    <path class="legs" d="M-20 84v28M20 84v28"/>
    <rect class="glass" x="-30" width="60" height={tank_height} rx="7"/>
    if batch is some(held) {
      // A square root keeps a few liters in sight, in a tank that has room for three loads.
      depth = (tank_height * min(F64(held.in_tank) / tank_capacity, 1.0).sqrt()).round_to(1)
      <rect
        class="level"
        x="-29"
        y={tank_height - depth - 1.0}
        width="58"
        height={depth}
        rx="5"
        fill={colors.juice(held.grower.variety)}
      />
      <rect
        x="-27"
        y="5"
        width="54"
        height="17"
        rx="4"
        fill="{colors.of_grower(held.grower.id).name_tag}"
      />
      <text class="name" y="17.5">{held.grower.name}</text>
      <text class="amount" y="38">{liters(held.in_tank)}</text>
    } else {
      <text class="clean" y="47">"clean"</text>
    }
  </g>
}

fn mercury_y(temperature: Int) -> Int {
  178 - 54 * (temperature - air_temperature) / (working_temperature - air_temperature)
}

view Pasteurizer(heater: Heater, is_off: Bool) {
  <g class="pasteurizer" class.too-cool={heater.temperature < safe_temperature}>
    <rect class="steel" x="880" y="72" width="14" height="24"/>
    <rect class="painted" x="868" y="92" width="92" height="104" rx="8"/>
    <rect class="window" x="876" y="99" width="76" height="19" rx="3"/>
    <text class="temperature" x="914" y="113">{degrees(heater.temperature)}</text>
    <rect class="window" x="876" y="123" width="58" height="66" rx="4"/>
    <path class="coil" d="M880 156h44a4 4 0 0 0 0-8h-38a4 4 0 0 1 0-8h38a4 4 0 0 0 0-8h-44"/>
    if heater.activity() != :starved and not is_off {
      for x in [890, 905, 920] { <path class="flame" d="M{x} 186q-10-6 0-22q10 16 0 22z"/> }
    }
    <path class="thermometer" d="M946 126V184"/>
    <path class="mercury" d="M946 184V{mercury_y(heater.temperature) + 2}"/>
    <path class="safe-mark" d="M940 {mercury_y(safe_temperature) + 2}h12"/>
    <text class="note heat" x="914" y="243">
      "Pasteurizer: {if is_off { "off" } else { heater.activity().name }}"
    </text>
  </g>
}

view Bagger(plant: Plant) {
  <path class="legs" d="M1012 196v-14h48v14"/>
  <rect class="glass" x="1016" y="130" width="40" height="50" rx="9"/>
  if plant.latest_bagged() is some(batch) {
    depth = if batch.is_finished() { 0 } else { 48 * batch.remainder / bag_size }
    <rect
      x="1017"
      y={179 - depth}
      width="38"
      height={depth}
      rx="7"
      fill={colors.juice(batch.grower.variety)}
    />
    <Stack batch={batch}/>
  }
}

// Each full bag is in a box, and the remainder joins them in a jug at the end.
view Stack(batch: Batch) {
  for bag in 0..batch.bags {
    <g class="box" transform="translate({1088 + bag % 5 * 18} {213 - bag / 5 * 15})">
      <rect width="17" height="14" rx="1.5"/>
      <circle cx="8.5" cy="7" r="3.5" fill="{colors.of_grower(batch.grower.id).plain}"/>
    </g>
  }
  if batch.is_finished() and batch.remainder > 0 {
    <path
      class="jug"
      d="M1181 227v-13l4-4v-4h5v4l4 4v13z"
      fill={colors.juice(batch.grower.variety)}
    />
  }
  <text class="note stack" x="1136" y="243">
    "{batch.grower.name}: {batch.bags.with_noun("bag", "bags")}"
  </text>
}
