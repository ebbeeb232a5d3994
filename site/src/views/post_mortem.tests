import test_tabs { BrowserTab, css, open_tab, role }
import ../playing { by_default, inspect, resume, sliders, time }
import ../rules/calendar { deadline }
import ../rules/record { Record, TimedMove }

with test_tabs

fn open_from_inspector(tab: BrowserTab, name: Str) {
  inspect(tab, name)
  tab.click("Post-mortem")
}

fn open_from_report(tab: BrowserTab, name: Str) {
  if tab.count(css(".report")) == 0 { tab.click("See the report") }
  tab.click(css(".report button", text: name))
}

fn story(tab: BrowserTab) -> List<Text> { tab.texts(css(".post-mortem :is(h3, li, .verdict)")) }

test "a file that the rebuild finds lost had passed saving a day before" {
  set_time_limit(2m)
  tab = resume(by_default(:busy, 1, time(:thursday, 6, 40)))
  open_from_inspector(tab, "Holt Farms")
  expect story(tab) == [
    "Stripe 1",
    "A bad spot on disk 6 from before Monday, found by the rebuild on Thursday at 06:40.",
    "Disk 8 failed on Monday at 08:00.",
    "Disk 4 failed on Wednesday at 06:20.",
    "It passed saving on Wednesday at 06:20, and was declared unreadable on Thursday at 06:40. "
      + "It may have been past saving sooner.",
  ]

  tab.click("Close")
  expect tab.texts(css("dialog h2")) == ["Holt Farms"]
}

test "only a file that's lost for good has a post-mortem" {
  tab = resume(Record { moves: [TimedMove { tick: 0, move: :replace_disk(3) }] })
  name = each("Payroll", "Returns 2019", "Old mail")
  inspect(tab, name)
  expect tab.is_visible("Post-mortem") == (name == "Payroll")
}

test "each lost file's name in the report opens its post-mortem, which closes onto the report" {
  set_time_limit(2m)
  tab = resume(by_default(:busy, 1, deadline))
  open_from_report(tab, "Elm St Rentals")
  expect story(tab) == [
    "Stripe 1",
    "A bad spot on disk 3 from before Monday, found by someone in the office on Thursday at 08:30.",
    "A bad spot on disk 6 from Wednesday at 04:50, found by someone in the office on Thursday at 08:30.",
    "Disk 4 failed on Wednesday at 06:20.",
    "It passed saving on Wednesday at 06:20, and was declared unreadable on Thursday at 08:30.",
  ]

  tab.press("escape")
  names = tab.texts(css(".report .link"))
  expect names.size == 6 and tab.texts(css(".detail"))[0] == "Lost: {wording.list_of(names)}."
  for name in names {
    open_from_report(tab, name)
    expect tab.texts(css("dialog h2")) == ["Post-mortem: {name}"]
    tab.click("Close")
  }
}

test "a rebuilt piece isn't listed, and the audit's find moves the time of passing saving" {
  set_time_limit(2m)
  is_over = each(false, true)
  tab = resume(by_default(:cursed, 1, if is_over { deadline } else { time(:thursday, 21, 30) }))
  open_from_inspector(tab, "Deeds")
  expect story(tab)
    == if is_over {
      [
        "Stripe 1",
        "A bad spot on disk 7 from Tuesday at 08:50, found by the closing audit on Friday at 17:00.",
        "Disk 4 failed on Wednesday at 02:20.",
        "Disk 1 failed on Thursday at 21:30.",
        "It passed saving on Wednesday at 02:20, and was declared unreadable on Thursday at 21:30.",
      ]
    } else {
      [
        "Stripe 1",
        "Disk 4 failed on Wednesday at 02:20.",
        "Disk 1 failed on Thursday at 21:30.",
        "It passed saving on Thursday at 21:30, and was declared unreadable on Thursday at 21:30. "
          + "It may have been past saving sooner.",
      ]
    }
}

test "a spot that went unread with its disk is told only once the week is over" {
  set_time_limit(2m)
  is_over = each(false, true)
  tab = resume(by_default(:cursed, 3, if is_over { deadline } else { time(:thursday, 17, 20) }))
  open_from_inspector(tab, "Signed forms")
  expect story(tab)[..4] == [
    "Stripe 1",
    "A bad spot on disk 4 from before Monday, found by someone in the office on Monday at 10:50.",
    "Disk 2 failed on Wednesday at 03:20.",
    if is_over {
      "A bad spot on disk 6 from Thursday at 14:30, never found."
    } else {
      "Disk 6 failed on Thursday at 17:20."
    },
  ]
}

test "a pull is blamed on the technician, in each stripe that it took" {
  pulling: List<TimedMove> = [TimedMove { tick: 3, move: :replace_disk(0) }]
  tab = resume(Record { moves: sliders(:day, [0, 0, 10]) + pulling, now: 3 })
  open_from_inspector(tab, "Old mail")
  expect story(tab) == [1, 3, 4].flat_map(number => [
    "Stripe {number}",
    "Disk 8 failed on Monday at 08:00.",
    "You pulled disk 1 on Monday at 08:30.",
    "It passed saving on Monday at 08:30, and was declared unreadable on Monday at 08:30. "
      + "It may have been past saving sooner.",
  ])
}

test "a post-mortem closes when another tab starts the week over" {
  tab = resume(Record { moves: [TimedMove { tick: 0, move: :replace_disk(3) }] })
  open_from_inspector(tab, "Payroll")
  other = open_tab("/")
  other.click("New week")
  other.click("Give up and start over")
  expect tab.count(css("dialog")) == 0
}
