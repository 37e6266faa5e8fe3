// Two tabs of one browser, against a plain model of whose day is kept and whose clock runs.
import random
import test_tabs { BrowserTab, css, wait }
import ./page_helpers { begin_new_day, open_page, send_home, text_of }

with test_tabs

type Which = Int where 0 <= it <= 1
type Deed = press_play | send_home | new_day | choose_speed | hide | show | reload

// The tabs have different crowds, so they never show the same day.
const crowds: List<Text> = ["busy", "quiet"]

data Model { running: Which? = none, kept: Which? = none }

fn Model.play(edit self, which: Which) {
  @kept = which
  if @running != which { @running = none }
}

fn Model.stop(edit self, which: Which) {
  if @running == which { @running = none }
}

fn carry_out(deed: Deed, tab: BrowserTab, which: Which, edit model: Model) {
  if deed != :hide { tab.show() }
  match deed {
    :press_play => {
      tab.click(css(".play"))
      if model.running == which {
        model.stop(which)
      } else {
        model = Model { running: which, kept: which }
      }
    }
    :send_home => if tab.texts(css(".waiting strong")).first() is some(name) {
      send_home(tab, name)
      model.play(which)
    }
    :new_day => {
      begin_new_day(tab)
      model.stop(which)

      // A tab that's running keeps its day again at the next tick.
      model.kept = model.running
    }
    :choose_speed => tab.click("4×")
    :hide => {
      tab.hide()
      model.stop(which)
    }
    :show => return
    :reload => {
      tab.reload()
      model.stop(which)
    }
  }
}

// Two tabs are too slow for hundreds of generated runs, so this takes a few long ones.
test "only playing changes the kept day, and a tab whose day isn't kept is paused and says so" {
  set_time_limit(120s)
  var rng = random.new(each(1, 2, 3))
  tabs = crowds.map(crowd => open_page("/?crowd={crowd}&day=8"))
  for tab in tabs { tab.set_frame_rate(4) }
  var model = Model {}
  for _ in 0..50 {
    which: Which = rng.below(2)
    deed = if rng.below(4) == 0 { Deed.press_play } else { Deed.all[rng.below(Deed.all.size)] }
    before = tabs[0].stored(:local, "day")
    was_still = model.running is none
    carry_out(deed, tabs[which], which, edit model)
    wait(1s)

    stored = tabs[0].stored(:local, "day")
    if was_still and deed is :hide | :show | :reload { expect stored == before }
    expect crowds.find_where(crowd => stored?.contains(crowd) else false) == model.kept
    for place, tab in tabs {
      expect (text_of(tab, ".play") == "Pause") == (model.running == place)
      expect tab.is_visible("A different day is kept. Playing here will replace it.")
        == (model.kept == 1 - place)
    }
  }
}
