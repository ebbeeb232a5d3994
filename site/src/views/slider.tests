import test_tabs { BrowserTab, css }
import ../playing { by_default, resume_on_phone, scroll_to, sliders }
import ../rules/record { Record }

with test_tabs

const as_planned: List<Text> = ["10%", "30%", "0%", "30%", "0%", "40%"]

fn planned_week() -> Record {
  Record { moves: by_default(:busy, 1, 0).moves + sliders(:night, [3, 3, 4]) }
}

// How far along a slider its knob is at this percentage. The knob is 14 pixels wide.
fn place_of(tab: BrowserTab, slider: Str, percent: Int) -> F64 {
  7.0 + (tab.bounding_box(slider).width - 14.0) * F64(percent) / 100.0
}

// Puts a finger on a slider, and takes it through these points, measured from where it landed.
fn stroke(tab: BrowserTab, slider: Str, percent: Int, path: [(F64, F64)]) {
  scroll_to(tab, slider, 400.0)
  (start, x) = (tab.bounding_box(slider), place_of(tab, slider, percent))
  tab.finger_down(slider, x, 10.0)
  for (right, down) in path {
    tab.finger_move(slider, x + right, 10.0 + down + start.y - tab.bounding_box(slider).y)
  }
}

test "a swipe up from the end of a track scrolls the page, and leaves the plan alone" {
  tab = resume_on_phone(planned_week())
  for slider in ["Rebuild, overnight", "Check, office hours"] {
    stroke(tab, slider, 100, [(0.0, -200.0)])
    tab.finger_up()
    expect tab.bounding_box(slider).y < 250.0
    expect tab.texts(css(".percent")) == as_planned
  }

  tab.reload()
  expect tab.texts(css(".percent")) == as_planned
}

test "a sideways drag sets a slider as it goes, and so does a tap on its track" {
  tab = resume_on_phone(planned_week())
  slider = "Rebuild, overnight"
  stroke(tab, slider, 30, [(place_of(tab, slider, 50) - place_of(tab, slider, 30), 0.0)])
  expect tab.texts(css(".percent")) == ["10%", "50%", "0%", "10%", "0%", "40%"]
  tab.finger_up()
  expect tab.value(slider) == "5"

  stroke(tab, slider, 100, [])
  tab.finger_up()
  expect tab.texts(css(".percent")) == ["10%", "100%", "0%", "0%", "0%", "0%"]
  expect tab.value(slider) == "10"
}
