import test_tabs { css }
import ../playing { begin_week, resume }
import ../weeks { time }
import ./alarm { brink_of_everything }

with test_tabs

test "the log has the newest entry first" {
  tab = begin_week()
  tab.click("Disk 8: Dead")
  expect tab.texts(css(".log .what"))
    == ["You put a blank disk in bay 8, and ordered another.", "Disk 8 has failed."]
}

test "the log declares each file that a pull takes, with the newest entry first" {
  tab = begin_week()
  tab.click("Disk 4: Aging")
  tab.click("Pull it")
  expect tab.texts(css(".log .what")) == [
    "Deeds is lost for good.",
    "Templates is lost for good.",
    "Payroll is lost for good.",
    "Returns 2019 is unreadable, but the tape can restore it.",
    "You put a blank disk in bay 4, and ordered another.",
    "Disk 8 has failed.",
  ]
}

test "a failure, a delivery and each file lost for good are bold, and a file on tape isn't" {
  tab = resume(brink_of_everything().until(time(:wednesday, 6, 20)))
  (lines, bold) = (tab.texts(css(".log .what")), tab.texts(css(".log .bold .what")))
  expect bold[0] == "The courier has brought a spare disk." and bold[7] == "Disk 4 has failed."
  expect bold[1..7].all(line => line.ends_with(" is lost for good."))
  expect lines[..9].filter(line => not bold.has(line))
    == ["Returns 2019 is unreadable, but the tape can restore it."]
}
