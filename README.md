# There and Back Car Pool

A car pool board for a few families. It plans each ride there and each ride back separately, so it catches the child who has no way home, and the booster seat that was left in the wrong car.

It's a web page with no server, written in Stet, whose pages are experimental. The pool is saved only in your browser.

    stet run --watch    # serves it on this computer
    stet test           # some of the page's tests need Chromium
    stet prove
    stet release        # writes the site to site/dist

## Using it

It opens on a sample whose Monday has two mistakes to mend. **Start your own** clears that.

1. Under **Families**, enter the drivers and their free times, the cars, the children and the boosters. Under **Activities**, enter school and the practices.
2. On the **Board**, add the driver that it proposes, tap a child, and tap a free seat. Or press **Fill in Monday**. Tapping a child also offers a parent's own pickup, a day off, and their booster.
3. Tap a flag to go to what's wrong. **Boosters** shows each booster's trail, and **Turns** who has driven how much.
4. Under **Lists**, copy each family's pickup list.
5. The week's menu, at the top, starts the next week and downloads a backup. Undo is beside it.

## The rules, and what's proved

The rules are in site/src/rules, which has no vars or views.

**A child who's taken somewhere stays flagged until a ride or a parent's own pickup gets them home** (visits.stet). It's proved that a child who has a way to one of their day's stops, and isn't among that day's stranded children, has a seat or a parent's pickup home from there or from a later stop. It's also proved that the next week can't begin while anyone is stranded (next_week.stet). Finding a child's stops from their activities, and showing the flags, are only tested.

**A booster can only leave from where it was last left** (trail.stet). Given the seats that count on a booster, it's proved that each finds it where the one before left it, and that it goes on a ride just when the ride can reach that spot and the booster's earlier rides are over. Otherwise it doesn't move. Putting those seats in time order, working out which spots a ride reaches and where it leaves the booster, and flagging the child who has none are only tested.

**Riders are counted exactly against seats, including the driver's own children** (pool.stet). It's proved that no change leaves a car with more riders than seats, and that `Pool.set_way` gives a seat on the child's leg whenever one is free. A saved pool is checked for this as it's read. Working out which of a driver's children have to come along is only tested.

**The driver who has done the least is proposed** (turns.stet). It's proved that if anyone can drive, someone is proposed, and nobody who could drive has done fewer. The proof takes for granted that its lookups don't panic. Counting the drives, and deciding who's free and has a car, are only tested.

**A child who's down for their own parent is flagged while all their family's drivers are driving for the pool** (flags.stet). It's proved that the week's flags have one for that child on that trip, if the family has a driver and each of them has a ride during some of the trip, or touching it. Finding a family's drivers and a trip's times, what the flag says, and that nobody else gets it are only tested.

**Nobody is told to drive, or credited with driving, for an outing that the board says nobody is going to** (changes.stet). It's proved that no change to the plan or the roster, and no new week, leaves a ride there or back for such an outing. Working out that nobody is going, keeping the other rides, and opening a saved pool or a backup without such rides are only tested.

**A day isn't "All set" while a child is due to leave an activity before it ends** (flags.stet). It's proved that the week's flags have one for each child whose seat or parent's trip leaves one of their stops before it's over, and that a day with a flag isn't all set. Leaving in the very minute that it ends is fine. Finding the stops and the times, what the flag says, and that nobody else gets it are only tested. So is a child with nothing planned for that trip, who has no such flag, but keeps the day from being all set by waiting.

Everything else is only tested, including the pickup lists, the forms, saving and all that's drawn. One test makes random changes, and checks children and boosters against plain models after each (sessions.tests). Another does that for the plans that can't happen, on timetables drawn at random (afternoons.tests).

## What was decided, where the brief is silent

- The board holds one week. The next one replaces it, and keeps the tally and where each booster was left.
- A child who'd have under 15 minutes at home goes straight on to their next activity, and needs no ride if that's at the same place. A child's activities can't overlap.
- A child can be marked as not going only on the way there. That cancels their being taken, so it clears their flag, as does calling off or removing the activity.
- The board says that nobody is going once all of an activity's children are marked as not going. An activity with no children at all still shows its cars, and keeps them.
- A driver's own children get in first. One who "comes along with" a parent is flagged until they have a seat in that car, or are marked as staying home.
- A ride can take a booster from its own car, the driver's home, or where that child is picked up. From anywhere else the driver has to fetch it, which goes on the lists. The time that takes isn't checked.
- A missing booster is flagged, and the seat isn't refused. On a parent's own trip a booster is followed, but its lack isn't flagged.
- Each direction of a planned ride counts as one drive, and a parent's own trip as none. A tie goes to the driver whose family has done less.
- A driver is busy only for the ride's own minutes, and not for getting to its start or home again.
- Free times and cars play no part in flagging a parent's own trip. So there's no flag if the parent who isn't driving for the pool isn't free then, or has no car left, or if the family has no drivers.
- If a child leaves early from several activities in a row at one place, they get one flag, which names the last of them.
- A parent who's driving for the pool, and a child who leaves early, count as "to fix". Neither plan is refused, or stops the next week.
- Drivers, children and boosters each need names that differ, since the board shows only those.

## Stet's parts

It uses the look, icons, tabs, menus, dialog, toasts, tooltips, shortcuts, combobox with its MultiSelect, uploads, extra/data_table and extra/undo. It leaves out extra/sortable, since seats have no order and a child is placed by tapping, and avatar, since a person's color here is their family's and not their name's.
