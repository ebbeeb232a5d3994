import test_tabs { css, wait }
import ../playing { begin_week }

with test_tabs

test "the tally counts the files at risk, the files lost and the returns" {
  tab = begin_week()
  expect tab.texts(css(".tally dd")) == ["6", "0", "0 of 200"]

  // The staff want 60 a tick until 09:00, and a return takes 125.
  tab.click("Run")
  wait(2600ms)
  tab.click("Pause")
  expect tab.texts(css(".tally dd"))[2] == "2 of 200"

  // Of the four files that disk 4 takes, one is on tape.
  tab.click("Disk 4: Aging")
  tab.click("Pull it")
  expect tab.texts(css(".tally dd"))[1] == "3"
}
