import test_tabs { BrowserTab, css, open_tab, role, wait }
import ../playing { go_back_to, inspect, play_to_the_end, resume }
import ../rules/calendar { deadline }
import ../weeks { tax_week, time, week_from_hell }

with test_tabs

fn open_from_inspector(tab: BrowserTab, name: Str) {
  inspect(tab, name)
  tab.click("Post-mortem")
}

fn open_from_report(tab: BrowserTab, name: Str) {
  if tab.count(css(".report")) == 0 { tab.click("See the report") }
  tab.click(css(".report button", text: name))
}

fn story(tab: BrowserTab) -> List<Text> { tab.texts(css(".post-mortem :is(h3, li, .verdict)")) }

// The moment that Try again offers. Canceling comes back to the post-mortem.
fn offer(tab: BrowserTab) -> Text {
  tab.click("Try again")
  offered = tab.texts(css(".moment"))[0]
  tab.click("Cancel")
  offered
}

test "a file that the rebuild finds lost had passed saving a day before" {
  set_time_limit(2m)
  tab = resume(tax_week().replacing_disks_until(time(:thursday, 6, 40)))
  open_from_inspector(tab, "Holt Farms")
  expect story(tab) == [
    "Stripe 1",
    "A bad spot on disk 6 from before Monday, found by the rebuild on Thursday at 06:40.",
    "Disk 8 failed on Monday at 08:00.",
    "Disk 4 failed on Wednesday at 06:20.",
    "It passed saving on Wednesday at 06:20, and was declared unreadable on Thursday at 06:40. "
      + "It may have been past saving sooner.",
  ]

  tab.click("Close")
  expect tab.texts(css("dialog h2")) == ["Holt Farms"]
}

test "only a file that's lost for good has a post-mortem" {
  tab = resume(tax_week().replace_disk(4))
  name = each("Payroll", "Returns 2019", "Old mail")
  inspect(tab, name)
  expect tab.is_visible("Post-mortem") == (name == "Payroll")
}

test "each lost file's name in the report opens its post-mortem, which closes onto the report" {
  set_time_limit(2m)
  tab = resume(tax_week().replacing_disks_until(deadline))
  open_from_report(tab, "Elm St Rentals")
  expect story(tab) == [
    "Stripe 1",
    "A bad spot on disk 3 from before Monday, found by someone in the office on Thursday at 08:30.",
    "A bad spot on disk 6 from Wednesday at 04:50, found by someone in the office on Thursday at 08:30.",
    "Disk 4 failed on Wednesday at 06:20.",
    "It passed saving on Wednesday at 06:20, and was declared unreadable on Thursday at 08:30.",
  ]

  tab.press("escape")
  names = tab.texts(css(".report .link"))
  expect names.size == 6 and tab.texts(css(".detail"))[0] == "Lost: {wording.list_of(names)}."
  for name in names {
    open_from_report(tab, name)
    expect tab.texts(css("dialog h2")) == ["Post-mortem: {name}"]
    tab.click("Close")
  }
}

test "a rebuilt piece isn't listed, and the audit's find moves the time of passing saving" {
  set_time_limit(2m)
  is_over = each(false, true)
  tab = resume(
    week_from_hell().replacing_disks_until(if is_over { deadline } else { time(:thursday, 21, 30) })
  )
  open_from_inspector(tab, "Deeds")
  expect story(tab)
    == if is_over {
      [
        "Stripe 1",
        "A bad spot on disk 7 from Tuesday at 08:50, found by the closing audit on Friday at 17:00.",
        "Disk 4 failed on Wednesday at 02:20.",
        "Disk 1 failed on Thursday at 21:30.",
        "It passed saving on Wednesday at 02:20, and was declared unreadable on Thursday at 21:30.",
      ]
    } else {
      [
        "Stripe 1",
        "Disk 4 failed on Wednesday at 02:20.",
        "Disk 1 failed on Thursday at 21:30.",
        "It passed saving on Thursday at 21:30, and was declared unreadable on Thursday at 21:30. "
          + "It may have been past saving sooner.",
      ]
    }

  expect offer(tab) == if is_over { "Wednesday 00:20" } else { "Thursday 19:30" }
}

test "after going back from Friday, a post-mortem is as it first was" {
  set_time_limit(2m)
  (number, name, lost_at) =
    each((1, "Deeds", time(:thursday, 21, 30)), (3, "Signed forms", time(:thursday, 17, 20)))

  tab = resume(week_from_hell(number: number).replacing_disks_until(lost_at))
  open_from_inspector(tab, name)
  first = (story(tab), offer(tab))
  tab.close()

  later = resume(week_from_hell(number: number).replacing_disks_until(deadline))
  open_from_report(later, name)
  expect story(later) != first.0
  later.click("Close")
  go_back_to(later, time(:thursday, 22, 0))
  open_from_inspector(later, name)
  expect (story(later), offer(later)) == first
}

test "a spot that went unread with its disk is told only once the week is over" {
  set_time_limit(2m)
  is_over = each(false, true)
  tab = resume(
    week_from_hell(number: 3)
      .replacing_disks_until(if is_over { deadline } else { time(:thursday, 17, 20) })
  )
  open_from_inspector(tab, "Signed forms")
  expect story(tab)[..4] == [
    "Stripe 1",
    "A bad spot on disk 4 from before Monday, found by someone in the office on Monday at 10:50.",
    "Disk 2 failed on Wednesday at 03:20.",
    if is_over {
      "A bad spot on disk 6 from Thursday at 14:30, never found."
    } else {
      "Disk 6 failed on Thursday at 17:20."
    },
  ]

  expect offer(tab) == if is_over { "Thursday 12:30" } else { "Thursday 15:20" }
}

test "a pull is blamed on the technician, in each stripe that it took" {
  tab = resume(tax_week().sliders(:day, [0, 0, 10]).until(time(:monday, 8, 30)).replace_disk(1))
  open_from_inspector(tab, "Old mail")
  expect story(tab) == [1, 3, 4].flat_map(number => [
    "Stripe {number}",
    "Disk 8 failed on Monday at 08:00.",
    "You pulled disk 1 on Monday at 08:30.",
    "It passed saving on Monday at 08:30, and was declared unreadable on Monday at 08:30. "
      + "It may have been past saving sooner.",
  ])

  expect offer(tab) == "Monday 08:00"
}

test "a post-mortem closes when another tab starts the week over" {
  tab = resume(tax_week().replace_disk(4))
  open_from_inspector(tab, "Payroll")
  other = open_tab("/")
  other.click("New week")
  other.click("Give up and start over")
  expect tab.count(css("dialog")) == 0
}

fn expect_wednesday_morning(tab: BrowserTab) {
  expect tab.texts(role(:timer)) == ["Wednesday 04:20"]
  expect tab.texts(css(".practice")) == ["Practice, went back once"]
  expect tab.is_visible("Disk 4: Clicking") and tab.is_visible("One spare on the shelf")
  expect tab.texts(css(".log .when"))
    .all(it => it[..3] is "Mon" | "Tue" or "Wed" < it <= "Wed 04:20")
  expect tab.is_visible("Unreadable (0)")
}

test "trying again from the report saves Holt Farms" {
  set_time_limit(2m)
  tab = resume(tax_week().replacing_disks_until(deadline))
  open_from_report(tab, "Holt Farms")
  tab.click("Try again")
  expect tab.texts(css(".moment, dialog dd")) == ["Wednesday 04:20", "0", "0", "92 of 200"]
  tab.click("Cancel")
  expect tab.texts(role(:timer)) == ["Friday 17:00"] and tab.count(css(".practice")) == 0

  tab.click("Try again")
  tab.click("Confirm and go back")
  expect_wednesday_morning(tab)
  tab.reload()
  expect_wednesday_morning(tab)
  second = open_tab("/")
  expect_wednesday_morning(second)
  second.close()

  tab.click("All (24)")
  tab.click("Back up Holt Farms first")
  tab.type("Back up, overnight", "10")
  tab.click("10×")
  wait(1s)
  expect tab.texts(role(:timer)) == ["Wednesday 06:20"]
  expect tab.texts(css("tr:has([aria-label='Back up Holt Farms first']) .badge"))
    == ["Needs the tape"]
  expect tab.texts(css(".map .name-on_tape")).has("Holt Farms")

  play_to_the_end(tab)
  expect tab.count(css(".report .link")) == 4 and tab.has_text(css(".report"), "You went back once")
  tab.click("Look at the array")
  tab.click(css("#listing [role=tab]:nth-child(2)"))
  expect tab.count(css(".file-name")) >= 4 and not tab.texts(css(".file-name")).has("Holt Farms")
}
