import test_tabs { css }
import ../playing { begin_week }

with test_tabs

test "the log has the newest entry first" {
  tab = begin_week()
  tab.click("Disk 8: Dead")
  expect tab.texts(css(".log .what"))
    == ["You put a blank disk in bay 8, and ordered another.", "Disk 8 has failed."]
}

test "the log declares each file that a pull takes, with the newest entry first" {
  tab = begin_week()
  tab.click("Disk 4: Aging")
  tab.click("Pull it")
  expect tab.texts(css(".log .what")) == [
    "Deeds is lost for good.",
    "Templates is lost for good.",
    "Payroll is lost for good.",
    "Returns 2019 is unreadable, but the tape can restore it.",
    "You put a blank disk in bay 4, and ordered another.",
    "Disk 8 has failed.",
  ]
}
