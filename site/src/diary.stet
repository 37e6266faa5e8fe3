// A day together with a record of how the press and the pasteurizer spent it.
import ./day { Day, Policy, work_left }
import ./growers { Grower }
import ./heater { Activity }

pub type PressWork = idle | changeover | squeezing | past_advice

// A stretch of ticks that were all spent in the same way.
pub data Span<T> { from: Int, ticks: Int, spent: T }

pub data Diary { day: Day, press: List<Span<PressWork>> = [], heater: List<Span<Activity>> = [] }

pub fn Diary.new(growers: [Grower]) -> Diary { Diary { day: Day(growers) } }

pub fn Diary.step(edit self, policy: Policy) {
  claim if old @day.stage == :squeezing { (@day.stage != :squeezing) == old @day.is_due(policy) }
  claim if old @day.is_over() {
    identical(self, old self)
  } else {
    work_left(@day) < work_left(old @day)
  }

  if @day.is_over() { return }

  // A load that's due is emptied first, so that its stage says how this tick will be spent.
  if @day.is_due(policy) { @day.empty() }
  work = press_work(@day)
  @day.step(policy)

  record(edit @press, work)
  record(edit @heater, @day.plant.heater.activity())
}

fn press_work(day: Day) -> PressWork {
  match day.stage {
    :idle => :idle
    :loading(_) | :emptying(_) => :changeover
    :squeezing => if day.advice().verdict == :empty { :past_advice } else { :squeezing }
  }
}

fn record<T: Equal + Copy + Owned>(edit spans: List<Span<T>>, spent: T) {
  if spans.last()?.spent == spent {
    spans[spans.size - 1].ticks += 1
  } else {
    spans.push(Span { from: spans.sum(span => span.ticks), ticks: 1, spent })
  }
}

pub fn Diary.reheating_ticks(self) -> Int {
  @heater.sum(span => if span.spent == :reheating { span.ticks } else { 0 })
}
