import random
import test_tabs { BrowserTab, css, wait }
import ../playing { resume_on_phone, saved_week, scroll_to }
import ../rules/calendar { Shift }
import ../rules/plan { Job }
import ../weeks { WeekSoFar, tax_week, time }

with test_tabs

const as_planned: List<Text> = ["10%", "30%", "0%", "30%", "0%", "40%"]

fn planned_week() -> WeekSoFar { tax_week().replace_disk(8).sliders(:night, [3, 3, 4]) }

// How far along a slider its knob is at this percentage. The knob is 14 pixels wide.
fn place_of(tab: BrowserTab, slider: Str, percent: Int) -> F64 {
  7.0 + (tab.bounding_box(slider).width - 14.0) * F64(percent) / 100.0
}

// Puts a finger on a slider, and takes it through these points, measured from where it landed.
fn stroke(tab: BrowserTab, slider: Str, percent: Int, path: [(F64, F64)]) {
  scroll_to(tab, slider, 400.0)
  (start, x) = (tab.bounding_box(slider), place_of(tab, slider, percent))
  tab.finger_down(slider, x, 10.0)
  for (right, down) in path {
    tab.finger_move(slider, x + right, 10.0 + down + start.y - tab.bounding_box(slider).y)
  }
}

test "a swipe up from the end of a track scrolls the page, and leaves the plan alone" {
  tab = resume_on_phone(planned_week())
  for slider in ["Rebuild, overnight", "Check, office hours"] {
    stroke(tab, slider, 100, [(0.0, -200.0)])
    tab.finger_up()
    expect tab.bounding_box(slider).y < 250.0
    expect tab.texts(css(".percent")) == as_planned
  }

  tab.reload()
  expect tab.texts(css(".percent")) == as_planned
}

test "a sideways drag sets a slider as it goes, and so does a tap on its track" {
  tab = resume_on_phone(planned_week())
  slider = "Rebuild, overnight"
  stroke(tab, slider, 30, [(place_of(tab, slider, 50) - place_of(tab, slider, 30), 0.0)])
  expect tab.texts(css(".percent")) == ["10%", "50%", "0%", "10%", "0%", "40%"]
  tab.finger_up()
  expect tab.value(slider) == "5"

  stroke(tab, slider, 100, [])
  tab.finger_up()
  expect tab.texts(css(".percent")) == ["10%", "100%", "0%", "0%", "0%", "0%"]
  expect tab.value(slider) == "10"
}

// Straight, slanting, nearly diagonal, after a wobble, and with a turn at the end.
const swipes: List<List<(F64, F64)>> = [
  [(0.0, -200.0)],
  [(0.0, 120.0)],
  [(40.0, -120.0)],
  [(88.0, -96.0)],
  [(9.0, 0.0), (9.0, -150.0)],
  [(0.0, -80.0), (90.0, -80.0)],
]

test "no swipe that scrolls makes a move or leaves a knob astray, from anywhere on any slider" {
  set_time_limit(2m)
  kind = each(0..swipes.size)
  var rng = random.new(kind)
  tab = resume_on_phone(planned_week())
  tab.click("Run")
  for job in Job.all {
    for shift in Shift.all {
      slider = "{job.label}, {shift.label.lower_ascii()}"
      before = tab.value(slider)
      inward = if shift == :day { 1.0 } else { -1.0 }
      stroke(tab, slider, rng.below(101), swipes[kind].map(((x, y)) => (x * inward, y)))
      wait(500ms)
      expect tab.value(slider) == before
      tab.finger_up()
      expect (tab.bounding_box(slider).y - 400.0).abs() > 40.0
      expect tab.value(slider) == before and saved_week(tab).moves == planned_week().saved.moves
    }
  }

  expect saved_week(tab).now >= time(:monday, 9, 0)
}

test "a second finger that lands on a slider during a scroll makes no move" {
  tab = resume_on_phone(planned_week())
  slider = "Rebuild, overnight"
  stroke(tab, "Check, office hours", 100, [(0.0, -100.0)])
  tab.finger_down(slider, place_of(tab, slider, 100), 10.0, finger: 2)
  for finger in [1, 2] { tab.finger_up(finger: finger) }
  expect saved_week(tab) == planned_week().saved
}

test "a swipe from the slider in Go back leaves its moment alone" {
  tab = resume_on_phone(tax_week().until(time(:tuesday, 0, 40)))
  tab.resize(390, 360)
  tab.click("Go back")
  slider = "Moment to go back to"
  tab.finger_down(slider, 20.0, 10.0)
  tab.finger_move(slider, 20.0, -60.0)
  tab.finger_up()
  expect tab.value(slider) == "100" and tab.texts(css(".moment")) == ["Tuesday 00:40"]
  tab.tap(slider)
  expect tab.texts(css(".moment")) == ["Monday 16:20"]
}

test "a finger that doesn't scroll leaves the plan as the mouse would" {
  set_time_limit(2m)
  route: List<Int> = each([30, 50], [100], [100, 50], [30, 70, 30], [30, 0])
  slider = "Rebuild, overnight"
  tab = resume_on_phone(planned_week())
  places = route.map(percent => place_of(tab, slider, percent))
  scroll_to(tab, slider, 400.0)
  tab.point_at(slider, places[0], 10.0)
  tab.pointer_down()
  for x in places[1..] { tab.point_at(slider, x, 10.0) }
  by_mouse = tab.texts(css(".percent"))
  tab.pointer_up()
  expect by_mouse[1] == "{route[route.size - 1]}%"
  tab.close()

  touched = resume_on_phone(planned_week())
  stroke(touched, slider, route[0], places[1..].map(x => (x - places[0], 0.0)))
  touched.finger_up()
  expect touched.texts(css(".percent")) == by_mouse
}

test "after a swipe, or a touch that's interrupted, a tap, the mouse and the keys all still work" {
  set_time_limit(2m)
  slider = "Rebuild, overnight"
  tab = resume_on_phone(planned_week())
  is_swipe = each(true, false)
  stroke(tab, slider, 100, if is_swipe { swipes[0] } else { [] })
  if is_swipe { tab.finger_up() } else { tab.cancel_touch() }
  expect tab.texts(css(".percent")) == as_planned

  way = each("tap", "mouse", "keys")
  match way {
    "tap" => tab.tap(slider)
    "mouse" => tab.click(slider)
    else => for _ in 0..2 { tab.press_in(slider, "right") }
  }

  expect tab.texts(css(".percent")) == ["10%", "50%", "0%", "10%", "0%", "40%"]
}
