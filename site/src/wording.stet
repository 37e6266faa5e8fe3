// What the console says, in the owner's words.
import ./advice { Advice, Situation }
import ./bookings { Booking, longest_wait }
import ./contest { Outcome }
import ./curve { fewest_readings }
import ./day { Day, ExtraTime, extra_time_per_press }
import ./format { duration, liters, time_of_day }
import ./game { Decision }
import ./growers { Grower, closing_time }
import ./kept { Notice }
import ./line { Reason, Turn }
import ./offers { Offer }
import ./press { changeover, longest_squeeze, time_left_after }

pub type Tone = calm | go | stop
pub data Headline { title: Text, detail: Text, tone: Tone = :calm }

pub fn headline(day: Day, advice: Advice) -> Headline {
  // During a squeeze, the words come from the advice alone, so they're as blind as it is.
  claim if day.stage == :squeezing { result == verdict_headline(advice, day.ticks_squeezed()) }

  name = day.plant.batches.last()?.grower.name else ""
  match day.stage {
    :idle => idle_headline(day)
    :loading(left) => Headline {
      title: "Loading {name}’s apples",
      detail: "The squeeze starts in {duration(left)}.",
    }
    :squeezing => verdict_headline(advice, day.ticks_squeezed())
    :emptying(left) => Headline {
      title: "Emptying the press",
      detail: "The pomace will be out in {duration(left)}.",
    }
  }
}

fn idle_headline(day: Day) -> Headline {
  if day.is_over() {
    Headline { title: "Closed for the day", detail: "Every tank is empty." }
  } else if not day.line.in_order(day.now).is_empty() {
    Headline { title: "Waiting for a tank", detail: "Each tank still has someone else’s juice." }
  } else if day.now >= closing_time {
    Headline { title: "Closing up", detail: "The last of the juice is being bagged." }
  } else {
    Headline {
      title: "Waiting for a grower",
      detail: if day.is_quiet() {
        "The clock runs fast until someone comes."
      } else {
        "Nobody is in line."
      },
    }
  }
}

fn verdict_headline(advice: Advice, ticks_squeezed: Int) -> Headline {
  if ticks_squeezed >= longest_squeeze {
    return Headline {
      title: "Empty the press",
      detail: "No load is squeezed for more than {duration(longest_squeeze)}.",
      tone: :stop,
    }
  }

  if advice.verdict == :measuring {
    return Headline {
      title: "Measuring the flow",
      detail: if ticks_squeezed < fewest_readings {
        "It takes a minute to fit a curve."
      } else {
        "It’s too soon to say how long it needs."
      },
    }
  }

  curve = advice.curve else panic("advice before the limit comes from a curve")
  if advice.verdict is :squeeze(left) {
    gain = liters(curve.juice_between(ticks_squeezed, ticks_squeezed + left))
    return Headline {
      title: "Keep squeezing",
      detail: "About {duration(left)} to go, for {gain} more.",
      tone: :go,
    }
  }

  longer = min(extra_time_per_press, time_left_after(ticks_squeezed))
  gain = liters(curve.juice_between(ticks_squeezed, ticks_squeezed + longer))
  Headline {
    title: "Empty the press",
    detail: "Another {duration(longer)} would give about {gain}.",
    tone: :stop,
  }
}

pub fn about_extra_time(extra_time: ExtraTime) -> Text? {
  match extra_time {
    :not_asked_for => none
    :no_room => "This load should reach the 20-minute limit, so there’s no time to add."
    :expected(ticks) => "On your word, this load has {duration(ticks)} to run past the advice."
  }
}

pub fn line_reason(situation: Situation) -> Text {
  loads = "{situation.loads_waiting.with_noun("load", "loads")} waiting"
  if situation.is_line_too_late {
    return if situation.loads_waiting == 0 {
      "too late for anyone in it"
    } else {
      "{loads}, too late for the rest"
    }
  }

  if situation.loads_waiting == 0 { return "no load is waiting" }

  reason: Text = if situation.is_next_blocked {
    "no tank is free for the next"
  } else if situation.growers_at_risk == 0 {
    loads
  } else {
    "{loads}, {situation.growers_at_risk} may leave"
  }

  if situation.kept_waiting == 0 {
    reason
  } else {
    "{reason}, {situation.kept_waiting} kept waiting"
  }
}

pub fn pasteurizer_reason(situation: Situation) -> Text {
  if situation.backlog == 0 { return "nothing in hand" }
  if situation.backlog < changeover { return "dry in {duration(situation.backlog)}" }
  "fed for {duration(situation.backlog)}"
}

// This counts the rows that are marked, even when the bar leaves out a line that's beyond reach.
pub fn line_heading(waiting: Int, turns: [Turn]) -> Text {
  at_risk = turns.count(turn => turn.is_too_late)
  if at_risk == 0 { "{waiting} waiting" } else { "{waiting} waiting, {at_risk} may leave" }
}

pub fn apples_of(grower: Grower) -> Text {
  "{grower.loads.size.with_noun("load", "loads")} of {grower.ripeness.name} {grower.variety.label}"
}

pub fn put_at_risk(offer: Offer, waiting: [Grower]) -> Text {
  names = waiting.filter(grower => offer.at_risk.has(grower.id)).map(grower => grower.name)
  if names.is_empty() { "Puts nobody at risk" } else { "{names.join(", ")} would likely give up" }
}

pub fn undo_label(decision: Decision, day: Day) -> Text {
  what: Text = match decision.move {
    :empty => "Empty now"
    :extend => "2 min longer"
    :reorder(id, _) => "moving {name_of(id, day)}"
    :send_home(id) => "sending {name_of(id, day)} home"
    :finish => "Skip to closing"
    :tick(_) | :book(_, _) => panic("that move can't be undone")
  }

  "Undo {what} at {time_of_day(decision.at)}"
}

// Since the decision, the grower may have been started or gone home, but can't have been booked.
fn name_of(id: Int, day: Day) -> Text {
  day.line.waiting.first_where(grower => grower.id == id)?.name
    else day.plant.batches.first_where(batch => batch.grower.id == id)?.grower.name
    else day.line.sent_home.first_where(departure => departure.grower.id == id)?.grower.name
    else panic("no grower is lost")
}

// `extra` is how many more growers the owner has sent home than the console alone has.
pub fn sent_home_compared(extra: Int) -> Text {
  if extra == 0 { return "the same as the console alone" }
  "{extra.abs()} {if extra > 0 { "more" } else { "fewer" }} than the console alone"
}

pub table why_gone(reason: Reason) -> Str {
  :out_of_time => "couldn’t wait"
  :closing     => "still in line at closing"
  :owner       => "sent by you"
}

pub table about_keeping(notice: Notice) -> Str {
  :brought_back => "Your day was kept."
  :unreadable   => "Your day couldn’t be brought back."
  :unsaved      => "The browser won’t save, so a reload will lose this day."
}

// This can show beside one of those.
pub const about_other_day = "A different day is kept. Playing here will replace it."

// A day without bookings has nothing to say about them.
pub fn about_bookings(bookings: [Booking]) -> Text? {
  longest = try longest_wait(bookings)
  made = "You made {bookings.size.with_noun("booking", "bookings")}"
  if longest.ticks == 0 { return "{made}, and no booked grower had to wait." }
  "{made}. The longest wait past a promised time was {longest.name}’s {duration(longest.ticks)}."
}

pub fn closing_verdict(difference: Outcome) -> Str {
  (gained, extra_home) = (difference.juice, difference.sent_home)
  if gained == 0 and extra_home == 0 { return "You matched the console" }
  if gained >= 0 and extra_home <= 0 { return "You beat the console" }
  if gained <= 0 and extra_home >= 0 { return "The console did better" }
  if gained > 0 { "More juice, but more sent home" } else { "Fewer sent home, but less juice" }
}
