// The page as a whole. Each part of the screen has its tests beside it, in views/.
import test_tabs { css }
import ./playing { begin_week, resume }
import ./weeks { tax_week, time, week_from_hell }

with test_tabs

test "the page fits a phone, with the clock in reach" {
  tab = begin_week()
  tab.resize(360, 740)
  expect not tab.overflows_horizontally(css("html"))
  expect not tab.overflows_horizontally(css(".clock"))
}

// The narrower width leaves room for a scroll bar.
test "on a laptop, the map and all six sliders fit without scrolling" {
  set_time_limit(2m)

  // The second week has a long subtitle, and a long alarm in its banner.
  troubled =
    week_from_hell(number: 9999).until(time(:wednesday, 10, 0)).replace_disk(3).having_gone_back(12)

  tab = resume(each(tax_week().until(time(:monday, 8, 10)), troubled))
  for width in [1366, 1349] {
    tab.resize(width, 768)
    boxes = tab.bounding_boxes(css(".map, .slider"))
    expect boxes.size == 7 and boxes.all(box => box.y >= 0 and box.y + box.height <= 768)
    expect not tab.overflows_horizontally(css(".map"))
      and not tab.overflows_horizontally(css("html"))
  }
}

test "on a laptop, the header's buttons share a line with the clock" {
  tab = resume(tax_week().until(time(:wednesday, 10, 0)).having_gone_back(1))
  for width in [1600, 1541, 1366, 1280] {
    tab.resize(width, 768)
    (clock, extras) = (tab.bounding_box(css(".clock")), tab.bounding_box(css(".extras")))
    expect extras.y < clock.y + clock.height
  }
}

test "pressing things at random breaks nothing" {
  set_time_limit(2m)
  begin_week().run_random_steps(60)
}
