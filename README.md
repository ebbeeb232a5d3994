# Rebuilding the Old Server

A disk has died in an accounting office's server, on the Monday of tax week. You're the part-time technician. Get to Friday at five with no file lost, all 200 returns filed, and nothing left one failure from loss. A week takes about five minutes.

It's a web page with no server, written in Stet. Stet's pages are experimental, and this one has been tried only in Chromium.

    stet run --watch    # serves it at http://127.0.0.1:8080, with Node 22.15 or later
    stet test
    stet prove
    stet release        # writes the site to site/dist

## How to play

- **The map** has a row for each disk and a column for each stripe. The number over a stripe is how many more pieces it can lose. Point at a disk to see what it would take with it, and press it to replace it. Press a stripe or a file's name to see the sums that bring lost pieces back.
- **The sliders** share the array's time among rebuilding, checking and backing up, by day and by night. The staff get the rest.
- **The list** has the files that are one failure from loss. Tick one to have it backed up first.
- **Run** starts the clock, which stops by itself when there's something to decide. P pauses, 1, 2 and 3 set the speed, and ? opens the help.

A scenario and a week number always bring the same mishaps, so you can try a week again or give it to a friend. Not every number is known to be winnable. The week is saved in the browser as you go. If two tabs play at once, the later save is kept.

## The rules, and what's proved

The rules are in site/src/rules, and `stet prove` proves these for every array.

1. **A stripe is declared unreadable exactly when it has lost more pieces than its spares cover,** which is exactly when fewer than four are left. A piece is lost if its disk is dead, it hasn't been rebuilt yet, or a read has found it bad. The sums that the page shows give back the right figures from any four pieces and give up with fewer, for figures too small to overflow.
2. **Automatic repair takes the least known protection first.** Each repair changes one stripe, and no stripe that could have been repaired was less protected. It does nothing only when nothing can be repaired.
3. **A replacement disk protects only the stripes already rebuilt onto it.** A disk that has just gone in has no sound piece. No read, failure or move of the technician's makes a piece sound, and a repair or a restore changes just one stripe.
4. **A hidden bad spot changes no piece until it's read,** and a read finds all that the stripe has. A repair succeeds exactly when enough pieces are really good, and otherwise makes none up.
5. **The files at risk are exactly those** that can be read now, and that some one disk's failure would make unreadable, going by what's known.
6. **The tape** never copies a stripe that can't be read, and never brings back one that it has no copy of.
7. **The jobs never get more than all of the array's time.**

## What's only tested

- The week's loop: that it calls those rules at the right times, and that the log declares files unreadable when it should. Generated weeks check rules 1 and 2 at every tick.
- The order of backups, the staff's pace, the forecast, the finishing times, the advice and the stars.
- That a saved week comes back as it was.
- Everything that's drawn. Page tests read back the map, the list, the chart, the figures and the report.
- The balance. A scripted careful technician wins some weeks of each scenario outright, and neglect loses files in tax week.

## What the brief left open

- A hidden bad spot counts as lost only once it's read, since the console can't know sooner. So a stripe may be past saving before it's declared so. A closing audit reads everything on Friday, so that it never pays not to look.
- Any read of a stripe reads all of its pieces, whether it's by a job or by the staff. Only the rebuild and a restore write lost pieces.
- Repair skips a stripe whose only lost pieces are on a dead disk, since there's nowhere to write them. Ties go from left to right.
- A file is at risk even if it's on tape. An unreadable file is listed apart, and is lost for good if one of its unreadable stripes has no copy.
- Restoring an outdated copy costs the staff one return's work.
- There's one spare disk, and using it orders another, which takes 26 hours. Replacements never fail or get bad spots.

## The code

site/src/rules has no vars or views. Read stripe.stet, array.stet and then week.stet. site/src/game.stet has the page's state and its clock, and site/src/views has a file for each part of the screen.

The page uses Stet's look, icons, data table, dialogs, tabs and shortcuts. It leaves these parts:

- Tooltips would cover the narrow columns that they describe, so there's a caption under the map.
- Toasts go away by themselves, and an alarm has to stay until it's dealt with, so there's a banner.
- extra/zoomable would pan the map's rows away from their disks, so on a phone the map only scrolls sideways.
- extra/tree_view and extra/panes aren't needed for a flat list and a fixed layout.
