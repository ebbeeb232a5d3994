import test_tabs { css, wait }
import ../playing { begin_week, resume }
import ../weeks { tax_week, time }

with test_tabs

test "the chart draws the work that was done, what's expected, and the files at risk" {
  tab = begin_week()
  tab.click("Run")
  wait(1100ms)
  tab.click("Pause")
  tab.type("Check, office hours", "10")

  // Early on Monday the staff want 60%, and six files are at risk.
  expect tab.attribute(css("path.done"), "d") == "M0 100H0V40H2V100Z"
  expect tab.attribute(css("path.expected"), "d") == "M2 100H630V100Z"
  expect tab.attribute(css("path.at-risk"), "d") == "M0 100H0V76H2V100Z"
}

test "the chart ends at the files that the audit leaves at risk, against a scale" {
  set_time_limit(2m)
  tab = resume(tax_week().replacing_disks_until(time(:friday, 16, 50)))
  expect tab.count(css(".left-at-risk")) == 0
  tab.click("Run")
  wait(600ms)
  expect tab.texts(css(".tally dd"))[..2] == ["5", "6"]
  expect tab.texts(css(".report .left-at-risk, .report figcaption .at-risk"))
    == ["5", "Files at risk, 5 after the audit"]

  // Each file is 4 tall, and the audit's block begins at the deadline.
  expect (tab.attribute(css(".report path.at-risk"), "d") else "").ends_with("H630V80H640V100Z")
  expect tab.texts(css(".report .level")) == ["0", "12", "24"]
  expect (tab.attribute(css(".report .level", text: "12"), "style") else "").contains("bottom: 48%")
}
