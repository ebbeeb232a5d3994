import test_tabs { css }
import ../playing { begin_week, inspect, resume }
import ../weeks { tax_week, time }

with test_tabs

test "a file opens at its weakest stripe, and the others are a press away" {
  tab = begin_week()
  tab.click("Returns 2019")
  expect tab.texts(css("dialog [aria-selected=true]")) == ["Stripe 2"]
  expect tab.is_visible("4 of its 5 pieces are left, so it can't lose another.")
  expect tab.texts(css(".cards b")).count(text => text == "?") == 1
  expect tab.texts(css(".copies"))[0].ends_with("The copy on tape is up to date.")

  tab.click("Stripe 3")
  expect tab.is_visible("5 of its 5 pieces are left, so it can lose 1 more.")
  expect not tab.texts(css(".cards b")).has("?")
  tab.click("Close")
  expect tab.count(css("dialog")) == 0
}

test "a stripe on the map opens, and one that has lost too much can't be worked out" {
  tab = begin_week()
  tab.click("Disk 4: Aging")
  tab.click("Pull it")
  tab.click(css("[data-stripe='56']"))
  expect tab.texts(css("dialog h2, dialog .badge")) == ["Templates", "Lost for good"]
  expect tab.is_visible("3 of its 5 pieces are left, and it needs 4, so it's unreadable.")
  expect tab.has_text(css(".working"), "there's no telling what was there")
}

test "each stripe says when it was read, and what the tape has of it" {
  // Backing up a stripe takes two ticks at six shares, so only the first has been done.
  planned = tax_week().back_up_first("Templates").slider(:day, :backup, 6)
  tab = resume(planned.until(time(:monday, 8, 30)))
  tab.click(css("[data-stripe='56']"))
  expect tab.texts(css(".copies"))
    == ["It was last read on Mon 08:20. The copy on tape is up to date."]
  tab.click("Stripe 2")
  expect tab.texts(css(".copies"))
    == ["It hasn't been read this week, and may hide bad spots. There's no copy on tape."]
}

test "an outdated copy says what restoring it would cost" {
  tab = resume(tax_week().replace_disk(8))
  inspect(tab, "Birch Bakery")
  tab.click("Stripe 1")
  expect tab.texts(css(".copies"))[0].ends_with(
    "The copy on tape is outdated, so restoring it would cost the staff a return's work."
  )
}
