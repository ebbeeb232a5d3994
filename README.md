# Rebuilding the Old Server

A disk has died in an accounting office's server, on the Monday of tax week. You're the part-time technician. Get to Friday at five with no file lost, all 200 returns filed, and nothing left one failure from loss. A week takes about five minutes.

It's a web page with no server, written in Stet. Stet's pages are experimental, and this one has been tried only in Chromium.

    stet run --watch    # serves it at http://127.0.0.1:8080, with Node 22.15 or later
    stet test --scripts
    stet prove
    stet release        # writes the site to site/dist

## How to play

- **The map** has a row for each disk and a column for each stripe. The number over a stripe is how many more pieces it can lose. Point at a disk to see which files would be lost for good without it, and which would have to come back from tape. Press it to replace it. Press a stripe or a file's name to see the sums that bring lost pieces back. A file's name is struck out if it's lost for good, and on purple if it's waiting for the tape.
- **The sliders** share the array's time among rebuilding, checking and backing up, by day and by night. The staff get the rest. A finger sets one by a tap or a sideways drag. A swipe that scrolls the page never does, and nor does a touch that stops the page gliding.
- **The list** has the files that are one failure from loss, and All has every file. Each has two boxes, "Back up first" and "Rebuild sooner".
- **Run** starts the clock, which stops by itself when there's something to decide, and whenever a tick or a pull leaves a file newly waiting for the tape or newly lost for good. The banner names those files until you run it again. On a phone, a strip at the foot of the screen says what happened for just as long, wherever you've scrolled to. It has three lines at most, and leads with a failure and the files lost for good. P pauses, 1, 2 and 3 set the speed, and ? opens the help.
- **Go back** returns to an earlier moment, for practice. A lost file's **post-mortem** says what went wrong, and when.

In a high-contrast theme, the rack, the bars, the chart and every other mark keep their usual colors, and the rest of the page takes the theme's.

A scenario and a week number always bring the same mishaps, so you can try a week again or give it to a friend. The week is saved in the browser as you go. Every tab has the same week: play in one, and the others pause and follow it.

## Rebuild sooner

A ticked file's stripes go ahead of every unticked stripe that has as much to spare. **They never pass a stripe that has less,** since SPEC.md has repair take the least known protection first. That's as far up the queue as they can go. So Holt Farms, ticked on Monday morning, still waits for the 13 stripes that have nothing to spare.

- The boxes are clear when a week starts, and any file's can be ticked until the week is over. It also covers stripes that need repair later, until it's cleared.
- Ticked stripes keep their usual order among themselves, whichever file was ticked first, and so do the rest. The rebuild's marker and the forecast follow the queue.
- The rebuild keeps the time that it has put toward its next stripe, and spends it on whichever is then first. It gets no more, and the box by itself protects nothing.
- This box and "Back up first" have no effect on each other. Ticking or clearing either is a move, for a reload, another tab and going back.

## The forecast

The office's badge, the chart and the advice share one forecast. The console can't know what the staff will edit, so it goes by a simple rule:

- The plan stays as it is. Each job goes at its own speed, and leaves its share to the staff while it has nothing to do.
- Back up gets one more stripe to copy at each 08:00, 10:00, 12:00, 14:00, 16:00, 18:00 and 20:00 that's later than now.
- A stripe stops slowing the staff once the rebuild is due to have done it, unless it has a piece on a dead disk.
- Nothing else changes. No disk fails or is replaced, no bad spot is found, and unreadable files go on holding up the staff.

So it has limits. The real edits come at other times, may be more or fewer, and add nothing to a stripe that's already waiting to be copied. It can be too hopeful if a disk fails, or if bad spots turn up and have to be repaired. It can be too gloomy about a file that the tape is about to bring back, and leaves out the retyping after an outdated copy is restored. The "done by" times over the sliders count only the stripes that are waiting now.

On Monday morning of the first 30 kind weeks, under five plans each, it was within 3 returns of the outcome in 104 of 150 tries. At worst it was 11 too hopeful, and 14 too gloomy.

## The post-mortem

A file that's lost for good has one, which opens from its inspector and from its name in the report. It covers each of the file's stripes that's unreadable and has no copy, and lists its lost pieces, oldest first and ties by disk number.

- A piece's cause is the first thing that took it since it was last sound: its disk failed, you pulled it, or a bad spot formed. Replacing a dead disk changes no cause. The first dead disk failed on Monday at 08:00.
- A bad spot is dated from when it formed, or "before Monday", and says who found it and when.
- Until the week is over, a spot that no read has found counts for nothing, so a piece whose disk then went is put down to the disk. After that all are told, and such a one is "never found".
- A stripe passed saving when the listed losses first outnumbered its spares. Until the week is over, it may have been sooner. It was declared unreadable when the console knew of that many, which may be later than its file was lost.

## Going back

"Go back", by the clock and in the report, offers every ten-minute mark from Monday 08:00 to now, with that moment's files at risk, files lost and returns filed. A post-mortem's "Try again" sets it to two hours before the earliest of its stripes passed saving, or to Monday 08:00 if that's later.

- The week returns to how it stood when the clock reached that moment, with the clock stopped and the banner as it was then. Moves made then or later are dropped, and the same mishaps lie ahead.
- A choice that would undo nothing is refused. That's the present moment, if no move has been made in it, or if its moves cancel out.
- The week is then practice, even back at Monday 08:00. The header and the report count the times that you went back, and the best stars don't change. Starting any week afresh clears this.
- Closing a post-mortem, or canceling the choice, returns to where it was opened from. Both close if another tab changes the week.

## The rules, and what's proved

The rules are in site/src/rules, and `stet prove` proves these for every array and every week, whatever the technician does. A *tick* is ten minutes of the clock, and a *move* is something that the technician does. A piece is *sound* if it's readable as far as anyone knows, and *really good* if it hides no bad spot either.

1. **A stripe is declared unreadable exactly when it has lost more pieces than its spares cover,** which is when fewer than four are left. A piece is lost if its disk is dead, it hasn't been rebuilt yet, or a read has found it bad. A file is always declared unreadable exactly when one of its stripes is, and lost for good exactly when such a stripe has no copy. The parity sums give back the right figures from any four pieces and give up with fewer, for figures too small to overflow.
2. **Automatic repair takes the least known protection first,** of the stripes that can be repaired. Of those that tie, the ones under "Rebuild sooner" go first, and then it's from left to right. Once the rebuild has a stripe's worth of time, it reads the first in line, and fills its blank pieces if enough of the rest are really good. A repair changes no other stripe.
3. **A replacement disk protects only the stripes already rebuilt onto it.** A disk that has just gone in has no sound piece, and no read, failure or move makes one sound. A tick makes a piece sound only in the stripe that was next for repair, or in one that was past repair and had a copy on tape, and only if that job had been given time. A restore changes just one stripe.
4. **A hidden bad spot changes no piece until it's read.** A read by a job or by the staff finds all of the stripe's spots, logs each, and notes the time. The closing audit leaves none hidden. A repair succeeds exactly when enough pieces are really good, and otherwise makes none up.
5. **The files at risk are exactly those that one disk's failure is known to threaten:** it would make them unreadable, or lose them for good while they wait for the tape. Each is listed once, with just the disks that would do it. At the instant that a disk fails or is pulled, only listed files become unreadable or lost for good, and the warning before a pull names exactly which, and how. **A file that isn't listed can still be lost,** through a bad spot that's found later, or in the same tick as the failure.
6. **The tape** never copies a stripe that can't be read, never brings back one that it has no copy of, and never loses a copy. No move makes or outdates a copy, and no mishap outdates one. The staff's edit does, if they can read the stripe.
7. **A plan never gives the jobs more than all of the array's time.** A job with nothing to do gets none, and the staff work with just what the other jobs leave.
8. **A disk that fails or is pulled takes all of its own pieces, and no others.** Once the week has begun, a disk fails only after it has clicked. A replacement never clicks, fails or gets a bad spot.
9. **The star for keeping the files** is given exactly when every unreadable stripe has a copy. If the star for leaving them safe is given too, every stripe is known to have a piece to spare.
10. **The advice asks for a replacement only of a dead disk, with a spare on the shelf.** Otherwise, until the week is over, it asks for a restore exactly when the tape could bring a file back and Back up gets no more time. It says that the staff are on course only if the forecast is for every return, and each job that has work gets some time before the deadline. **That doesn't mean that the jobs will finish, or that the files are safe.** It asks to leave the staff more of the office hours only if the forecast is short and a job with work has a share of them. It says that they'll miss the deadline even with all of those hours only if the forecast is short, no such job has a share, and each job that has work gets some time. That it does say either of those when it should is only tested.
11. **A tick's new losses are exactly the files** that it leaves newly waiting for the tape or newly lost for good, each named as one or the other. A pull adds its own, and no move drops one. That the page stops the clock for them and names them is only tested.
12. **Once the week is over, a post-mortem's time of passing saving is the true one:** when the stripe first had fewer than four really good pieces. That's proved in three parts. The week's record of lost pieces is always right about the present. For a stripe with no copy, it never changes its word on whether an earlier moment had too few. And after the audit, the post-mortem gives the first moment that the record says had too few.
13. **A post-mortem covers exactly the file's unreadable stripes that have no copy.** It lists each recorded loss that's known once, oldest first and ties by disk, and says that a stripe passed saving when those first outnumbered its spares. Until the week is over, it names no spot that a read hasn't found. Try again offers either two hours before the earliest passed saving, or Monday 08:00. That it picks the later of those is only tested. So are each piece's cause, date and finder, and the time of declaring.
14. **Going back keeps the scenario, its number and exactly the moves made before the chosen moment,** sets the clock to it, and makes the week practice. Every earlier moment is allowed, no later one is, and the present is refused if no move was made in it. A refusal changes nothing. That those moves play out as they did before is only tested.
15. **"Rebuild sooner" marks or clears just that file's stripes, and changes nothing else in the week,** such as a piece, the plan, the time that a job has put in or what's to be backed up first. A week starts with none marked, nothing else marks or clears one, and the box does nothing once the week is over. With none marked, rule 2's order is the one from before there was such a box. That whole weeks then play as they used to is only tested.

**That the jobs get their work done is only tested.** The proofs say what a job may do, but not that its time adds up from tick to tick, or which stripes the check and the backup have waiting.

The proofs stop at the edge of site/src/rules, and say nothing of a call that panics, or of one on which a function that its claim names would panic. Where an index, a sum or a `require` isn't proved safe, it's checked at run time. The proofs about a tick rely on a rebuild or a backup costing at least a whole tick of the array's time, and would need more work if either were made cheaper.

## What's only tested

Whole generated weeks are compared, after every tick and move, with a plain model in plain_week.tests that takes only the scenario's setup and the plan from the real code. Other generated weeks check rules 1 to 3 directly.

- By the model: that each job gets its own share and goes at its own speed, and the staff get the rest. That the check goes round in turn, and that backups and restores are made, in the right order. That mishaps and the spare come when they're due, and what an outdated copy costs.
- By the model too: every post-mortem, with each cause, finder and time. The model notes when a stripe first falls short, and when that's first known, as it happens.
- That going back gives the very week that the clock once reached, with the figures that were offered, and that moves which cancel out are refused. Page tests compare the console after going back from Friday with one that was played only that far, and check that practice leaves the best stars alone.
- That the log has nothing but what happened. It's proved that the log is only added to, and that it gets the bad spots and the changes of fate as they're noted. The generated weeks check that a new disk gets one line when its rebuild is over, whether the last stripe was rebuilt or lost. The wording is tested by example.
- That the dialog, the caption and the banner's count for a clicking disk all show rule 5's warning.
- That the forecast follows its rule. It's compared with the model every few hours, and has to come true to the tick in weeks that go as it supposes.
- That no forecast, warning or post-mortem gives away a hidden bad spot, or what's still to come. Twin weeks that differ only in those get the same ones. The compiler also checks that no forecast or warning reads a stripe, even on a copy.
- That the inspector hands the sums the right pieces.
- What a scenario sets up, the staff's pace, the finishing times, the rest of the advice, the returns' star, and that a safe array does get its star.
- That only "Give up and start over" ends a week that's under way. Each control of New week is pressed in five ways.
- That scrolling makes no move. Six kinds of swipe are tried from each slider with the clock running, and taps and drags are compared with the mouse. Touch is emulated, and no real phone has been tried. A touch that stops a gliding page was only tried by hand.
- That each kind of alarm is in view all down the page, on two upright phones and one on its side, and neither moves the page nor hides its foot.
- That a contrast theme loses no mark. test/contrast.mjs compares ten screens with and without forced colors, dark and light. It's a script because a page test can't force colors.
- That a saved week comes back as it was, and that tabs keep to one week. If two tabs save within a few milliseconds, one move may be lost.
- Everything that's drawn. Page tests read back the map and its markers, the list and its boxes, the warnings, the log, the chart, the figures, the report and the post-mortems. Others check that the list's headings and the caption fit, at six widths, that both boxes are in view on a phone, and that the map and all six sliders fit a window of 1366 by 768.
- The balance. A scripted careful technician wins some weeks of each scenario outright, and neglect loses files in tax week.

## The owner's decisions

- **Not every week number need be winnable,** and the page says so where a number is picked. Of numbers 1 to 100, the scripted careful technician gets three stars in 80 kind weeks, 53 tax weeks and 19 weeks from hell.
- **The choices under "Going back" stand,** and a laptop's 1366 by 768 is the window's inside.
- **The jobs don't skip a file that's lost for good.** Its other stripes are rebuilt, copied and restored in their turn, even ahead of files that can be saved.

## What the brief left open

- A hidden bad spot counts as lost only once it's read, since the console can't know sooner. So a stripe may be past saving before it's declared so. A closing audit reads everything on Friday, so that it never pays not to look.
- Any read of a stripe reads all of its pieces, whether it's by a job or by the staff. Only the rebuild and a restore write lost pieces.
- Repair skips a stripe whose only lost pieces are on a dead disk, since there's nowhere to write them. Ties go from left to right, after "Rebuild sooner".
- A file is at risk even if it's on tape. An unreadable file is lost for good if one of its unreadable stripes has no copy. Otherwise it waits for the tape, and is at risk as well while a stripe of it has no copy and nothing to spare.
- The staff can't change a stripe that's unreadable. Restoring an outdated copy costs them one return's work.
- The banner keeps naming new losses after a reload, and in other tabs. It names the closing audit's too, behind the report. A file that's restored and becomes unreadable again within one tick isn't a new loss.
- A week is under way from its first move or tick, even if it goes back to Monday, and it's then given up only by pressing "Give up and start over" itself. Enter in the number or on a scenario starts a week only if none is under way.
- For the advice, the staff have all of the office hours when the figure over the sliders says 100%. That counts the share of a job that has nothing to do for now.
- There's one spare disk, and using it orders another, which takes 26 hours. Replacements never fail or get bad spots.

## The code

site/src/rules has no vars or views. There a file is *pinned* by "Back up first", and *hurried* by "Rebuild sooner". Read stripe.stet, array.stet and then week.stet. harm.stet records what takes each piece, and post_mortem.stet decides how much of that to tell. site/src/game.stet has the page's state and its clock, and site/src/views has a file for each part of the screen.

A week is saved as its moves, and played again on loading or going back. So a change to the dice or to a rule changes the weeks that people have saved, which a sample in record.tests watches for.

The page uses Stet's look, icons, data table, dialogs, tabs and shortcuts. It leaves these parts:

- Tooltips would cover the narrow columns that they describe, so there's a caption under the map.
- Toasts go away by themselves, and an alarm has to stay until it's dealt with, so there's a banner, and a strip on a phone.
- extra/zoomable would pan the map's rows away from their disks, so on a phone the map only scrolls sideways.
- extra/undo keeps a copy for each step, and only until a reload, while the saved moves already give every moment.
- A post-mortem is a few sentences for each stripe, so it's a list and not a data table.
- extra/tree_view and extra/panes aren't needed for a flat list and a fixed layout.
