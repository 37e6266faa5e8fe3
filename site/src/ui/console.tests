import test_tabs { BrowserTab, becomes_true, css, wait }
import ../page_helpers {
  book, drag_to_top, is_asking, open_page, paused_at_question, play_to_question, send_home, text_of,
  wait_for_question, wait_for_verdict,
}

with test_tabs

fn paused_as_the_clock_turns(address: Str, time: Str) -> BrowserTab {
  tab = open_page(address)
  tab.click("Start")
  expect becomes_true(2m, () => text_of(tab, ".clock") == time)
  tab.click("Pause")
  tab
}

fn ask_for_longer(tab: BrowserTab, presses: Int) {
  for _ in 0..presses { tab.click("2 min longer") }
}

fn expect_extra(tab: BrowserTab, time: Str, can_ask: Bool) {
  expect text_of(tab, ".hint") == "On your word, this load has {time} to run past the advice."
  expect tab.is_enabled("2 min longer") == can_ask
}

test "a load that should run to twenty minutes is promised no extra time" {
  tab = paused_as_the_clock_turns("/?crowd=quiet&day=64", "9:35")
  expect text_of(tab, ".verdict p").starts_with("About 10 min to go")
  expect text_of(tab, ".hint") == "The console empties each load, unless you step in."
  ask_for_longer(tab, 1)
  expect text_of(tab, ".hint")
    == "This load should reach the 20-minute limit, so there’s no time to add."

  tab.click("Resume")
  wait_for_verdict(tab, "Emptying the press")
  expect text_of(tab, ".clock, .hint")
    == "9:45 | The console empties each load, unless you step in."
}

test "the extra time that's shown leaves room for the time to go" {
  tab = paused_as_the_clock_turns("/?crowd=busy&day=8", "9:05")
  expect text_of(tab, ".verdict p").starts_with("About 3 min 30 s to go")
  ask_for_longer(tab, 7)
  expect_extra(tab, "14 min", can_ask: true)
  ask_for_longer(tab, 1)
  expect_extra(tab, "14 min 30 s", can_ask: true)
  ask_for_longer(tab, 1)
  expect_extra(tab, "14 min 30 s", can_ask: false)

  // By hand, nothing ends the load at the advice, so there's no extra time to speak of.
  tab.click("By hand")
  expect text_of(tab, ".hint").starts_with("The console only advises.")
}

test "once all of the twenty minutes are asked for, no more presses are taken" {
  tab = paused_at_question("9:08")
  ask_for_longer(tab, 8)
  expect_extra(tab, "14 min 20 s", can_ask: false)
  tab.press("l")
  tab.click(css(".undo"))
  expect_extra(tab, "14 min", can_ask: true)
}

test "a day that was kept with presses that added nothing still opens" {
  presses = `,{"move":"extend","times":1}`.repeat(10)
  history = `{"move":{"tick":"ask"},"times":52}` + presses
  start = `{"plan":{"crowd":"busy","number":8},"speed":"fast","control":"ask","history":[`
  tab = open_page()
  tab.store(:local, "day", start + history + "]}")
  tab.reload()
  expect text_of(tab, ".keeping span, .clock") == "Your day was kept. | 9:08"
  expect_extra(tab, "14 min 20 s", can_ask: false)
}

test "a question that goes away unanswered leaves the day paused" {
  tab = open_page()
  play_to_question(tab, "9:08")
  if each(true, false) { book(tab, "Nell") } else { send_home(tab, "Nell") }
  wait(20s)
  expect text_of(tab, ".clock, .play, .verdict h2") == "9:08 | Resume | Keep squeezing"

  tab.click("Resume")
  wait_for_question(tab)
  expect text_of(tab, ".clock") == "9:12"
}

test "a question that stands after a booking sets the clock going when it's answered" {
  tab = open_page()
  tab.set_frame_rate(4)
  play_to_question(tab, "10:20")
  book(tab, "Otto")
  expect is_asking(tab) and text_of(tab, ".clock, .play") == "10:20 | Pause"
  tab.click("Empty now")
  expect becomes_true(5s, () => text_of(tab, ".clock") != "10:20")
}

type LineChange = drag | send_home | book

test "no change to the line starts the clock, and only one that ends the question pauses the day" {
  set_time_limit(120s)
  change = each(LineChange.all)
  tab = open_page("/?crowd=busy&day=9")
  tab.set_frame_rate(4)
  play_to_question(tab, "9:16")

  var stood = List<Bool>()
  for _ in 0..8 {
    wait_for_question(tab)

    // The clock only shows minutes, but the load's time shows every tick.
    time = text_of(tab, ".clock, figcaption strong")
    if tab.texts(css(".waiting:not(.booked) strong")).last() is some(name) {
      match change {
        :drag => drag_to_top(tab, name)
        :send_home => send_home(tab, name)
        :book => book(tab, name)
      }

      wait(1s)
      expect text_of(tab, ".clock, figcaption strong") == time
      expect tab.is_visible(if is_asking(tab) { "Pause" } else { "Resume" })
      stood.push(is_asking(tab))
    }

    tab.click(if is_asking(tab) { "Empty now" } else { "Resume" })
  }

  expect stood.has(false)
  if change == :drag { expect stood.has(true) }
}
