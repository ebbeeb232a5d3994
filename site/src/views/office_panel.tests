import test_tabs { css }
import ../playing { begin_week, resume }
import ../rules/calendar { deadline }
import ../rules/plan { Shares }
import ../weeks { WeekSoFar, kind_week, tax_week, time }

with test_tabs

test "the forecast and the staff's mood follow the sliders" {
  tab = begin_week()
  expect tab.is_visible("On course for all 200 returns")
  expect tab.is_visible("Whatever you're doing, carry on.")

  // A tenth of the array, less 11% of drag, is 8 a tick. There are 414 ticks of office hours, and a
  // return takes 125.
  tab.type("Check, office hours", "9")
  expect tab.is_visible("On course for 26 of 200 returns")
  expect tab.is_visible("Nobody can work. Explain.")
}

test "Mrs. Hartley minds more as the check takes more of her day" {
  tab = resume(tax_week().replace_disk(8))
  tab.type("Check, office hours", "3")
  expect tab.texts(css(".remark :is(q, small)")) == ["It's a little sticky today.", "Mrs. Hartley"]
  tab.type("Check, office hours", "5")
  expect tab.texts(css(".remark :is(q, small)"))
    == ["Does this have to be this week?", "Mrs. Hartley"]
}

// Kind week 1, with disk 8 replaced, the nights at 40 / 20 / 40, and these office hours.
fn with_office_hours(by_day: [Shares; 3]) -> WeekSoFar {
  kind_week().replace_disk(8).sliders(:night, [4, 2, 4]).sliders(:day, by_day)
}

fn filed_by_friday(so_far: WeekSoFar) -> Int {
  so_far.until(deadline).played().books.returns_filed()
}

test "a backup that will have edits to copy again is forecast to cost the last few returns" {
  so_far = with_office_hours([1, 0, 4]).until(time(:tuesday, 12, 0))
  tab = resume(so_far)
  expect tab.texts(css(".forecast")) == ["On course for 196 of 200 returns"]
  expect tab.texts(css(".advice"))[0].starts_with("At this pace the staff will miss")
  expect filed_by_friday(so_far) == 197
}

test "a backup that has all of the office hours is forecast to stop the staff for each edit" {
  so_far = with_office_hours([0, 0, 10])
  expect resume(so_far).texts(css(".forecast")) == ["On course for 167 of 200 returns"]
  expect filed_by_friday(so_far) == 166
}

test "the staff are forecast to speed up as the rebuild goes on" {
  so_far = with_office_hours([1, 1, 1])
  tab = resume(so_far)
  expect tab.texts(css(".forecast")) == ["On course for all 200 returns"]
  expect tab.texts(css(".advice"))[0].ends_with("the staff are on course.")
  expect filed_by_friday(so_far) == 200
}
