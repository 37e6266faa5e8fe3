// The one day that the browser keeps, which any of its tabs may replace or drop.
import browser
import ../game { Game }
import ../kept
import ./clock
import ./session

const storage_key = "day"

// Text that wouldn't open is no day.
type KeptDay = no_day | same_day | other_day(Game)

// What the browser was keeping, and how that compared with the day on screen.
data Sighting { text: Text? = none, day: KeptDay = :no_day }

var last_seen = Sighting {}

pub live is_other_day_kept = @last_seen.day is :other_day(_)

pub fn text() -> Text? { Storage.get(:local, storage_key) }

// Keeps the text of the day on screen. Returns false if the browser won't.
pub fn save(day_text: Str) -> Bool {
  if Storage.set(:local, storage_key, day_text) {
    @last_seen = Sighting { text: day_text, day: :same_day }
    return true
  }

  // An older copy would come back as if it were the day that the owner left.
  drop()
  false
}

// This only fails in a browser that allows no storage, where there's nothing to drop.
pub fn drop() {
  if Storage.set(:local, storage_key, none) { @last_seen = Sighting {} }
}

// Reading the text is quickest if its day goes on from `near`.
fn sighting(stored: Text?, near: Game) -> Sighting {
  found = kept.game_in(stored, near) else return Sighting { text: stored }
  day: KeptDay = if found.is_same_day(session.game) { :same_day } else { :other_day(found) }
  Sighting { text: stored, day }
}

// Once the day on screen has been swapped, even text that has been seen may compare differently.
pub fn compare_with_new_day() { @last_seen = sighting(text(), session.game) }

task follow_other_tabs {
  give_way_to_other_tabs()
  window.on_storage(_ => give_way_to_other_tabs())

  // A hidden tab may be frozen, and hear nothing.
  document.on_visibilitychange(_ => give_way_to_other_tabs())
}

// If another tab has replaced or dropped this one's day, this one stops saying that it was kept. If
// it was replaced, the clock stops too, since the next tick would write over the other's.
pub fn give_way_to_other_tabs() {
  claim Storage.set never called

  stored = text()
  if stored == @last_seen.text { return }

  was_other_day_kept = @is_other_day_kept
  @last_seen = match @last_seen.day {
    :other_day(earlier) => sighting(stored, earlier)
    else => sighting(stored, session.game)
  }

  if @last_seen.day is not :same_day { session.stop_saying_it_was_kept() }

  // A tab that has just been set going to replace another day mustn't give way to it.
  if @is_other_day_kept and not was_other_day_kept and session.has_been_played { clock.interrupt() }
}
