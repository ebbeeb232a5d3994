# Reviews

## 2027-01-09, of fffc5ff

I found two small bugs, and none in SPEC.md's three rules or in "Rebuild sooner".

**Tried.** I played 300 generated weeks over the three scenarios, with random sliders, boxes and pulls, and checked the repair order, what's declared unreadable, the list, the warnings, the post-mortems' times and the replay. In Chromium I tried the keys, Escape through nested dialogs, double clicks, moves that cancel out, dragging a slider at 10×, a week of 3,100 moves, a save that fails, a frozen tab, one brought back by Back, and 16 window sizes from 320 to 1441 wide. Of 80 ticks made in one window while another ran the clock, none was lost.

### Bugs

1. **Enter gives up a week that's under way, and it can't be got back.**
   - Input: start tax week 1, replace disk 8, run for a few hours and pause. Press New week, click "A kind week", and press Enter. Enter in the "Week number" field does the same, even with nothing changed.
   - Right: the week is kept. README.md says that giving it up "takes a button that says so", and the dialog opens on "Keep playing".
   - Seen: a new week starts at Monday 08:00 and is saved over the old one, though "Give up and start over" was never pressed or focused. Go back has nothing to undo.
2. **The banner says to leave the staff more of the office hours when they have all of them.**
   - Input: in tax week 1, on Monday at 08:00, set all three office-hours sliders to 0, and overnight set Rebuild to 10, Check to 80 and Back up to 10. Replace each disk as it dies, and run to Wednesday 06:20.
   - Right: advice that can be followed, or none. No slider can give the staff more.
   - Seen: "At this pace the staff will miss Friday's deadline. Leave them more of the office hours, once you dare", above "100% left for the staff". It's still the advice on Friday at 05:20.

### For the owner to decide

- **The advice's all-clear ignores the files at risk.** In kind week 1, with bug 2's sliders and disk 8 replaced at once, the banner says "Every job that has work gets some time, and the staff are on course" from Monday 08:00 to Friday 06:50. The rebuild is "not done by the deadline", and the week ends with 8 files at risk. Should the banner warn of that?
- **A failure can take a file that the list never showed,** if a bad spot is found in the same ten minutes. In tax week 77, set Rebuild and Check to 10 and 20 by day and to 30 and 70 overnight, and replace disk 7 at once. On Wednesday at 06:00 no file is at risk. At 06:10 the check finds a spot in Holt Farms, disk 4 fails, and Holt Farms is lost for good. That follows the rules, and happened in 2 of the first 150 tax weeks under this plan.
- **The map has a needless vertical scroll bar** where scroll bars take up room, as at 1366 by 768 and 1920 by 1080 in tax week 1 on Monday at 08:40, with disk 8 replaced. It scrolls by 4 pixels.
