import test_tabs { css, wait }
import ../playing { begin_week, resume }
import ../weeks { tax_week, time }

with test_tabs

test "raising one job past what's free takes from another" {
  tab = begin_week()
  tab.type("Check, overnight", "5")
  tab.type("Back up, overnight", "4")
  expect tab.texts(css(".percent")) == ["10%", "30%", "0%", "30%", "0%", "40%"]
  expect tab.value("Check, overnight") == "3"
}

test "the rebuild takes nothing from the staff until there's a disk to rebuild onto" {
  tab = begin_week()
  tab.type("Rebuild, office hours", "4")
  expect tab.texts(css(".left-over")) == ["100% left for the staff", "100% unused"]
  tab.click(css(".disk-dead"))
  expect tab.texts(css(".left-over")) == ["60% left for the staff", "70% unused"]
  expect (tab.attribute(css(".shift-day .job-rebuild"), "style") else "").contains("width: 40%")
}

test "each job says when it will be done" {
  tab = begin_week()
  expect tab.texts(css(".outlook"))[..2] == ["nothing to do for now", "a full pass, not running"]

  // A pass is 96 stripes at 4 shares each, which at 8 shares a tick takes 48 ticks, or 8 hours.
  tab.type("Check, office hours", "8")
  expect tab.texts(css(".outlook"))[1] == "a full pass, done by Mon 16:00"
  tab.type("Back up, overnight", "1")
  expect tab.texts(css(".outlook"))[2].ends_with("stripes, not done by the deadline")
}

test "a job that runs only overnight stops running once the last night is over" {
  is_night = each(true, false)
  now = if is_night { time(:friday, 6, 50) } else { time(:friday, 7, 0) }
  tab = resume(tax_week().slider(:night, :check, 1).until(now))
  expect tab.texts(css(".outlook"))[1]
    == if is_night { "a full pass, not done by the deadline" } else { "a full pass, not running" }
}
