// The page's address and its history. The address names the day, so that a friend who's sent the
// link gets the same growers.
import browser
import router
import ../growers { Crowd, DayNumber, Plan }
import ../kept { first_plan }
import ./browser_copy
import ./session

// The views start over when this changes, as they would at a reload.
pub var times_reopened = 0

pub fn named_plan() -> Plan? {
  crowd = Crowd.from_name(router.query("crowd") else "")
  number = DayNumber.of(router.query("day")?.to_int() else 0)
  if crowd is none and number is none { return none }
  Plan { crowd: crowd else first_plan.crowd, number: number else first_plan.number }
}

pub fn name_plan(plan: Plan) { router.replace("?crowd={plan.crowd.name}&day={plan.number}") }

task name_kept_day {
  restart on @times_reopened

  if session.notice == :brought_back { name_plan(session.contest.plan) }
}

// Back and Forward may bring back a page as it was left, or change its address without loading it.
task follow_history {
  window.on_pageshow(event => if event.persisted { reopen() })
  window.on_popstate(_ => reopen())
}

// Shows what a reload would.
fn reopen() {
  claim Storage.set never called

  (stored, named) = (browser_copy.text(), named_plan())

  // While the browser won't save, this page has the only copy of its day.
  is_only_copy = session.notice == :unsaved and stored is none
  if is_only_copy and (named is none or named == session.contest.plan) { return session.halt() }

  session.show(kept.opening(stored, named))
  browser_copy.compare_with_new_day()
  @times_reopened += 1
}
