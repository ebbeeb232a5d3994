import test_tabs { css, role }
import ../playing { resume }
import ../weeks { tax_week, time }

with test_tabs

test "on a phone, the clock's buttons leave room for the longest day's name" {
  tab = resume(tax_week().until(time(:wednesday, 10, 0)))
  tab.resize(360, 740)
  expect tab.has_text(role(:timer), "Wednesday") and not tab.overflows_horizontally(css(".time"))
}
