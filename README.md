# Rebuilding the Old Server

This is a game about keeping an old disk array alive. A disk has died in an accounting office's server on the Monday of tax week, and you're the part-time technician. The page shows which files are one failure from loss, and you decide how much of the array's time goes to protecting them and how much to the staff.

A week ends on Friday at 17:00, and takes about five minutes. You earn one star for losing no file for good, one for letting the staff file all 200 returns, and one for leaving no file at risk or waiting for the tape.

It's a web page with no server, written in Stet. To start it, run the first of these commands, which needs Node 22.15 or later, and open http://127.0.0.1:8080.

    stet run --watch
    stet test --scripts    # runs the tests
    stet prove             # proves the rules
    stet release           # writes the site to site/dist

## A first week

Each file is cut into *stripes*. A stripe has four *pieces* of data and one or two spares, each on a different disk, and any four pieces are enough to work out the rest. The map has a row for each disk and a column for each stripe, and the number over a stripe is how many more pieces it can lose.

1. Choose "A kind week", leave the week number at 1, and press "Start the week". It's Monday at 08:00, and disk 8 is dead. The list has six files at risk, such as Payroll, because each has a stripe that's down to four pieces.
2. Press "Replace disk 8". The disk now says "New, 0 of 72". It's empty, so the same six files are at risk.
3. Set Rebuild to 20% in office hours, and set Rebuild and Check to 50% each overnight. The rebuild fills the new disk, and the check looks for hidden bad spots. The page says "80% left for the staff", "72 stripes, done by Wed 17:00" and "On course for all 200 returns". The banner advises giving Back up some time, but this week can do without it.
4. Press Run. At 09:10, someone in the office finds a bad spot in Holt Farms, which makes it the seventh file at risk.
5. The rebuild takes the weakest stripes first. So at 23:00 no file is at risk, though the new disk has only 14 of its 72 pieces. At 23:20 the check finds a spot in Returns 2019, which is back on the list until the rebuild mends it ten minutes later.
6. On Wednesday at 19:20, the log says "Disk 8 holds all that can be rebuilt onto it." That's later than planned, because there were bad spots to mend too.
7. On Friday at 17:00, the report says "Nobody noticed a thing.", and gives you three stars. Sixteen bad spots came to light during the week, and the closing audit finds no more.

Then try "Tax week", in which a second disk fails. Point at a disk to see which files would be lost for good without it, and which would have to come back from tape. Press a disk to replace it. Press a stripe or a file's name to open the *inspector*, which shows the sums that bring lost pieces back. P runs or pauses the clock, 1, 2 and 3 set its speed, and ? opens the help.

## The rules

A rule that's marked **Proved** holds for every array and every week, whatever you do. One that's marked **Tested** is only tested. The first three are the brief's, from SPEC.md.

A *tick* is ten minutes of the clock. A *move* is replacing a disk, setting a slider, or ticking or clearing a box. A piece is *sound* if it's readable as far as anyone knows, and *really good* if it hides no bad spot either.

### 1. A stripe is unreadable exactly when it has lost more than its spares cover

**Proved.** A stripe is declared unreadable exactly when fewer than four of its pieces are left. A piece is lost if its disk is dead, it hasn't been rebuilt yet, or a read has found it bad. A file is declared unreadable exactly when one of its stripes is, and *lost for good* exactly when such a stripe has no copy on tape. Any other unreadable file *waits for the tape*. The parity sums give back the right figures from any four pieces and give up with fewer, for figures too small to overflow.

**Tested.** The inspector hands those sums the right pieces. On the map, a file's name is struck out if it's lost for good, and is on purple if it waits for the tape.

### 2. Repair takes the least known protection first

**Proved.** Of the stripes that can be repaired, the one with the least to spare goes first. Ties go to the files that are ticked under "Rebuild sooner", and then from left to right. So a ticked file never passes a stripe that has less to spare, and it doesn't matter which file was ticked first. Repair skips a stripe whose only lost pieces are on a dead disk, since there's nowhere to write them.

Once the rebuild has a stripe's worth of time, it reads the first in line. It rewrites the lost pieces that are on working disks exactly when enough of the rest are really good, and otherwise makes none up. It changes no other stripe.

**Tested.** The rebuild's marker and the forecast follow this order. The time that the rebuild has put toward its next stripe is spent on whichever is then first.

### 3. A replacement protects only the stripes already rebuilt onto it

**Proved.** A disk that has just gone in has no sound piece, and no read, failure or move makes one sound. A tick makes a piece sound only in the stripe that was next for repair, or in one that was past repair and had a copy on tape, and only if that job had been given time.

### 4. Disks

**Proved.** A disk that fails or is pulled takes all of its own pieces, and no others. Once the week has begun, a disk fails only after it has clicked. A replacement never clicks, fails or gets a bad spot.

**Tested.** There's one spare disk, and using it orders another, which takes 26 hours.

### 5. Bad spots

**Proved.** A hidden bad spot changes no piece until it's read, so a stripe may be past saving before it's declared unreadable. Any read of a stripe, by a job or by the staff, finds all of its spots, logs each, and notes the time. A closing audit on Friday leaves none hidden, so it never pays not to look.

### 6. The files at risk

**Proved.** The files at risk are exactly those that one disk's failure is known to threaten. A readable file is at risk if that would make it unreadable, even if it's on tape. A file that waits for the tape is at risk if that would lose it for good. Each is listed once, with just the disks that would do it. At the instant that a disk fails or is pulled, only listed files become unreadable or lost for good, and the warning before a pull names exactly which, and how.

**A file that isn't listed can still be lost,** through a bad spot that's found later, or in the same tick as the failure.

**Tested.** The pull's dialog, the caption under the map and the banner's count for a clicking disk all show that warning.

### 7. The sliders

**Proved.** The sliders never give Rebuild, Check and Back up more than all of the array's time, in office hours or overnight. A job with nothing to do gets none, and the staff work with just what the jobs leave.

**Tested.** Each job gets its own share, goes at its own speed, and gets its work done. The check goes round the stripes in turn. No job skips a file that's lost for good, so its other stripes are rebuilt, copied and restored in their turn, even ahead of files that can be saved. The "done by" times count only the stripes that are waiting now.

### 8. The tape

**Proved.** The tape never copies a stripe that can't be read, never brings back one that it has no copy of, and never loses a copy. A restore changes just one stripe. No move makes or outdates a copy, and no mishap outdates one. The staff's edit does, but they can't change a stripe that's unreadable.

**Tested.** Back up restores what it can before it copies anything. Within each, it takes the files that are ticked under "Back up first", then the stripes with no copy, and then the least protected. Restoring an outdated copy costs the staff one return's work.

### 9. The two boxes

**Proved.** Each of a file's two boxes marks or clears just that file's stripes, whether or not they need work yet. It changes nothing else, such as a piece, the plan, the time that a job has put in or the other box. A week starts with every box clear, nothing else ticks or clears one, and they do nothing once the week is over.

**Tested.** Any file's boxes can be ticked until then. The list's All tab has every file.

### 10. The clock and its alarm

**Proved.** A tick's alarm names exactly the files that it leaves newly waiting for the tape or newly lost for good, each as one or the other. So a file that's restored and becomes unreadable again within one tick isn't named. A pull adds its own files, and no move drops one. The log is only added to, and gets each change of a file's fate as it's noted.

**Tested.** The clock stops for those files, for a disk that clicks or fails, and for a spare that comes while a disk is clicking or dead. The banner says why until you run it again, and it names the closing audit's losses behind the report. After a reload, and in other tabs, it still names the files, but a disk's alarm is cleared.

On a phone, a strip at the foot of the screen shows the alarm for just as long, wherever you've scrolled to. It has three lines at most, leads with a failure and the files lost for good, and neither moves the page nor hides its foot.

The log has nothing but what happened. A new disk gets one line there when its rebuild is over, whether the last stripe was rebuilt or lost.

### 11. The forecast

**Tested.** The office's badge, the chart and the advice share one forecast. The console can't know what the staff will edit, so it supposes these things:

- The plan stays as it is, and the jobs share the time as in rule 7.
- Back up gets one more stripe to copy at each 08:00, 10:00, 12:00, 14:00, 16:00, 18:00 and 20:00 that's later than now.
- A stripe stops slowing the staff once the rebuild is due to have done it, unless it has a piece on a dead disk.
- Nothing else changes. No disk fails or is replaced, no bad spot is found, and unreadable files go on holding up the staff.

The real edits come at other times, may be more or fewer, and add nothing to a stripe that's already waiting to be copied. The forecast can be too hopeful if a disk fails or bad spots turn up, and too gloomy about a file that the tape is about to bring back. It leaves out the retyping after an outdated copy is restored. Even an hour before the deadline, it can promise every return in a week that ends one short.

On Monday morning of the first 30 kind weeks, under five plans each, it was within 3 returns of the outcome in 104 of 150 tries. At worst it was 11 too hopeful, and 14 too gloomy.

### 12. The advice

**Proved.** The banner asks for a replacement only of a dead disk, with a spare on the shelf. Otherwise, until the week is over, it asks for a restore exactly when the tape could bring a file back and Back up gets no more time.

It says that the staff are on course only if the forecast is for every return, and each job that has work gets some time before the deadline. **That doesn't mean that the jobs will finish, or that the files are safe.**

It asks you to leave the staff more of the office hours only if the forecast is short and a job with work has a share of them. It says that they'll miss the deadline even with all of those hours only if the forecast is short, no such job has a share, and each job that has work gets some time.

**Tested.** It does say those last two things when it should. The staff have all of the office hours when the figure over the sliders says 100%, which counts the share of a job with nothing to do. The rest of the advice is tested by example.

### 13. The stars

**Proved.** The star for keeping the files is given exactly when every unreadable stripe has a copy. If the star for leaving them safe is given too, every stripe is known to have a piece to spare.

**Tested.** A safe array does get its star, and the returns' star takes all 200.

### 14. The post-mortem

A file that's lost for good has a post-mortem, which opens from its inspector and from its name in the report.

**Proved.** It covers exactly the file's unreadable stripes that have no copy. It lists each recorded loss of a piece that's known, once, oldest first and ties by disk number. It says that a stripe *passed saving* when those losses first outnumbered its spares. Until the week is over, it names no spot that a read hasn't found, so the true time may have been sooner.

Once the week is over, the time is the true one, when the stripe first had fewer than four really good pieces. That's proved in three parts. The week's record of lost pieces is always right about the present. For a stripe with no copy, it never changes its word on whether an earlier moment had too few. And after the audit, the post-mortem gives the first moment that the record says had too few.

"Try again" offers to go back either to two hours before the earliest of the stripes passed saving, or to Monday at 08:00.

**Tested.** It offers the later of those two. A piece's cause is the first thing that took it since it was last sound: its disk failed, you pulled it, or a bad spot formed. Replacing a dead disk changes no cause, and the first dead disk failed on Monday at 08:00. A bad spot is dated from when it formed, or "before Monday", with who found it and when. A spot that went unread with its disk is put down to the disk until the week is over, and is then "never found". A stripe was declared unreadable when the console knew of too many losses, which may be later than its file was lost.

### 15. Going back

**Proved.** Going back keeps the scenario, its number and exactly the moves made before the chosen moment, and sets the clock to that moment. It makes the week *practice*, even back at Monday 08:00. Every earlier moment is allowed, no later one is, and the present is refused if no move was made in it. A refusal changes nothing.

**Tested.** "Go back", by the clock and in the report, offers every tick from Monday 08:00 to now, with that moment's files at risk, files lost and returns filed. The week returns to how it stood when the clock reached that moment, with the clock stopped and the banner as it was, and the same mishaps lie ahead. The present is also refused if its moves cancel out.

A practice week doesn't change your best stars, and the header and the report count the times that you went back. Starting any week afresh clears that. Closing a post-mortem, or canceling the choice, returns to where it was opened from, and both close if another tab changes the week.

### 16. Starting and saving a week

**Tested.** A scenario and a week number always bring the same mishaps, so you can try a week again or give it to a friend. Not every number need be winnable, and the page says so. Neglect loses files in tax week, and a scripted careful technician wins some weeks of each scenario outright. In one trial of numbers 1 to 100, it got three stars in 80 kind weeks, 53 tax weeks and 19 weeks from hell.

A week is *under way* from its first move or tick, even if it goes back to Monday. It's then given up only by pressing "Give up and start over" itself. Enter in the number or on a scenario starts a week only if none is under way.

The week is saved in the browser as you go, and comes back as it was. Every tab has the same week, so when you play in one, the others pause and follow it. If two tabs save within a few milliseconds, one move may be lost.

### 17. The screen

**Tested.** The map and all six sliders fit a window that's 1366 by 768 inside. The list's headings and the caption fit at six widths, and both boxes are in view on a phone. A finger sets a slider by a tap or a sideways drag, and a swipe that scrolls the page never does. In a high-contrast theme, the rack, the bars, the chart and every other mark keep their usual colors, and the rest of the page takes the theme's.

## Rough edges

- Stet's pages are experimental, and this one has been tried only in Chromium. Touch was emulated, with no real phone.
- A swipe at exactly 45 degrees from a slider counts as a drag, and doesn't scroll.
- A touch that stops a gliding page doesn't set a slider, but that was only tried by hand.
- If you drag a slider too far and back, the other jobs don't get back the time that it took from them.
- Once a week is over, New week has no button that closes it, so press Escape or tap outside it.
- A touch screen that's 320 pixels wide gets a page that's 352 wide.
- Where scroll bars take up room, the map can have a needless vertical one, which scrolls by 4 pixels.

## How far the proofs and tests go

The proofs stop at the edge of site/src/rules, so everything that's drawn is only tested. They say what a job may do, but not that its time adds up from tick to tick, or which stripes the check and the backup have waiting. They say nothing of a call that panics, or of one on which a function that its claim names would panic. Where an index, a sum or a `require` isn't proved safe, it's checked at run time. The proofs about a tick rely on a rebuild or a backup costing at least a whole tick of the array's time, and would need more work if either were made cheaper.

- Whole generated weeks are compared, after every tick and move, with a plain model in plain_week.tests that takes only the scenario's setup and the plan from the real code. That covers the jobs, the timing of the mishaps and the spare, the alarm and every post-mortem. Other generated weeks check rules 1 to 3 directly, and going back.
- The forecast is compared with the model every few hours, and has to come true to the tick in weeks that go as it supposes.
- No forecast, warning or post-mortem may give away a hidden bad spot or what's still to come, so twin weeks that differ only in those have to get the same ones. The compiler also checks that no forecast or warning reads a stripe, even on a copy.
- What a scenario sets up, the staff's pace, the finishing times and the wording are tested by example.
- Page tests work the controls and read back what each part of the screen shows, and one plays the first week above. The scripts in test/ check colors and styles in Chromium, which a page test can't.

## The code

- **site/src/rules** has no vars or views. Read stripe.stet, array.stet and then week.stet, whose parts in week/ each have one concern. file_state.stet says how a file stands, and alarm.stet says why the clock stopped. harm.stet records what takes each piece, and post_mortem.stet decides how much of that to tell.
- **site/src/game.stet** has the page's state and its clock, and **site/src/views** has a file for each part of the screen. What their style sheets share is in site/style.css.
- **Tests** are beside what they test. A page test describes its week with weeks.tests, and takes its steps from playing.tests. The spec functions, the plain model and the tests' own ways of working out an answer look like copies of the code on purpose, so never merge them with what they check.

A week is saved as its moves, and is played again on loading or going back. So a change to the dice or to a rule changes the weeks that people have saved, which a sample in record.tests watches for.

The page uses Stet's look, icons, data table, dialogs, tabs and shortcuts. It leaves these parts:

- Tooltips would cover the narrow columns that they describe, so there's a caption under the map.
- Toasts go away by themselves, and an alarm has to stay until it's dealt with.
- extra/zoomable would pan the map's rows away from their disks, so on a phone the map only scrolls sideways.
- extra/undo keeps a copy for each step, and only until a reload, while the saved moves already give every moment.
- A post-mortem is a few sentences for each stripe, so it's a list and not a data table.
- extra/tree_view and extra/panes aren't needed for a flat list and a fixed layout.
