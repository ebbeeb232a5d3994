# Reviews

## 2027-01-09, of fffc5ff

I found two small bugs, and none in SPEC.md's three rules or in "Rebuild sooner".

**Tried.** I played 300 generated weeks over the three scenarios, with random sliders, boxes and pulls, and checked the repair order, what's declared unreadable, the list, the warnings, the post-mortems' times and the replay. In Chromium I tried the keys, Escape through nested dialogs, double clicks, moves that cancel out, dragging a slider at 10×, a week of 3,100 moves, a save that fails, a frozen tab, one brought back by Back, and 16 window sizes from 320 to 1441 wide. Of 80 ticks made in one window while another ran the clock, none was lost.

### Bugs

1. **Enter gives up a week that's under way, and it can't be got back.**
   - Input: start tax week 1, replace disk 8, run for a few hours and pause. Press New week, click "A kind week", and press Enter. Enter in the "Week number" field does the same, even with nothing changed.
   - Right: the week is kept. README.md says that giving it up "takes a button that says so", and the dialog opens on "Keep playing".
   - Seen: a new week starts at Monday 08:00 and is saved over the old one, though "Give up and start over" was never pressed or focused. Go back has nothing to undo.
2. **The banner says to leave the staff more of the office hours when they have all of them.**
   - Input: in tax week 1, on Monday at 08:00, set all three office-hours sliders to 0, and overnight set Rebuild to 10, Check to 80 and Back up to 10. Replace each disk as it dies, and run to Wednesday 06:20.
   - Right: advice that can be followed, or none. No slider can give the staff more.
   - Seen: "At this pace the staff will miss Friday's deadline. Leave them more of the office hours, once you dare", above "100% left for the staff". It's still the advice on Friday at 05:20.

### For the owner to decide

- **The advice's all-clear ignores the files at risk.** In kind week 1, with bug 2's sliders and disk 8 replaced at once, the banner says "Every job that has work gets some time, and the staff are on course" from Monday 08:00 to Friday 06:50. The rebuild is "not done by the deadline", and the week ends with 8 files at risk. Should the banner warn of that?
- **A failure can take a file that the list never showed,** if a bad spot is found in the same ten minutes. In tax week 77, set Rebuild and Check to 10 and 20 by day and to 30 and 70 overnight, and replace disk 7 at once. On Wednesday at 06:00 no file is at risk. At 06:10 the check finds a spot in Holt Farms, disk 4 fails, and Holt Farms is lost for good. That follows the rules, and happened in 2 of the first 150 tax weeks under this plan.
- **The map has a needless vertical scroll bar** where scroll bars take up room, as at 1366 by 768 and 1920 by 1080 in tax week 1 on Monday at 08:40, with disk 8 replaced. It scrolls by 4 pixels.

## 2027-01-09, second review, of ffd75da

I found two more small bugs, and none in SPEC.md's three rules or in "Rebuild sooner". The code hasn't changed since the review above, so its findings stand.

**Tried.** I used the released site in Chromium, with touch and high contrast emulated, and no real phone. By touch I tried swipes, double taps and the dialogs, upright and sideways. I also tried the dark theme, the Tab order, a focused row that leaves the list, sorting, 18 ways to type a week number, damaged saves, blocked storage, the best stars, a processor six times slower, and the inspector's sums for all 96 stripes of a badly damaged week. Outside the browser, all 29,997 weeks start with every file readable, and I compared the late forecast with the outcome in 360 weeks.

### Bugs

1. **On a phone, scrolling from a slider changes the plan, and can set other jobs to 0.**
   - Input: on a touch screen of 390 by 800, start tax week 1 and replace disk 8. Overnight, leave Rebuild at 30, and set Check to 30 and Back up to 40. Put a finger on the right end of Rebuild's overnight track, away from its knob, and swipe straight up to reach the files.
   - Right: the page scrolls and the plan stays, since the swipe never went sideways. The sliders lie between the map and the list, so a player scrolls over them all week.
   - Seen: the page scrolls, and overnight becomes Rebuild 100, Check 0 and Back up 0. That's saved as a move. The same swipe from Check's office-hours track sets it to 100 and Rebuild to 0, and the forecast falls from 200 returns to 0.
2. **In a high-contrast theme, the map shows no pieces.**
   - Input: turn on forced colors, as a Windows contrast theme does (in DevTools, emulate `forced-colors: active`), and start tax week 1.
   - Right: each piece can be seen, and sound, bad, dead and not yet rebuilt can be told apart, since that's what the map is for.
   - Seen: 96 empty columns under their numbers. Dead disk 8's row looks like every other, "On tape" is empty, and the key has words but no marks. The bars over the sliders are gone too. The list, the banner and the sliders are still readable.

### For the owner to decide

- **On a phone, an alarm is out of sight while you watch the sliders or the list.** At 390 by 800 in tax week 1, replace disk 8, scroll to the sliders and run. The clock stops on Tuesday at 16:40 (disk 4 clicks), and on Wednesday at 06:20 (it fails) and 17:20 (Finch Florist is lost for good). Each time the banner is over 500 pixels above the screen, and the clock's bar only goes back to "Run". Pressing that clears the alarm unread, and leaves disk 4 dead with a spare on the shelf. Should the bar say why it stopped?
- **The forecast can promise every return an hour before the week falls short.** In kind week 18, replace disk 8 at once, and set Rebuild, Check and Back up to 20, 10 and 10 by day, and to 40, 20 and 40 overnight. On Friday at 16:00 the badge is green, "On course for all 200 returns". The staff file 199, which costs the third star. README.md allows for this, and it happened on the Friday of 4 of the 360 weeks. Should the badge say when it's close?
- **Dragging a slider too far and back doesn't give the other jobs their time back.** From bug 1's plan, drag Rebuild overnight from 30 to 70 and back to 30 without letting go. Check is left at 0 and Back up at 30.
- **Once a week is over, New week has no button that closes it.** Its only buttons are Shuffle and "Start the week", which replaces the finished week, with its report and post-mortems. At 390 by 800 the dialog leaves 10 pixels at each side, and 19 above and below, in which to tap outside it.
