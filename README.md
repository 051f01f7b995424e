# There and Back Car Pool

A car pool board for a few families. It plans each ride there and each ride back separately, so it catches the child who has no way home, and the booster seat that was left in the wrong car.

It's a web page with no server, written in Stet, whose pages are experimental. The pool is saved only in your browser.

    stet run --watch    # serves it on this computer
    stet test           # some of the page's tests need Chromium
    stet prove
    stet release        # writes the site to site/dist

## Using it

It opens on a sample whose Monday has two mistakes to mend. **Start your own** clears that.

1. Under **Families**, enter the drivers and their free times, the cars, the children and the boosters. Under **Activities**, enter school and the practices.
2. On the **Board**, add the driver that it proposes, tap a child, and tap a free seat. Or press **Fill in Monday**, or **Copy from…** another day. Tapping a child also offers a parent's own pickup, a day off, and their booster. For one who'd get home to an empty house, it offers "Someone's home this time".
3. If one day is different, press **Change this day** on the activity, or **Who's out?**. Then press **Find cover**, if it's offered.
4. Tap a flag to go to what's wrong. **Boosters** shows each booster's trail, and **Turns** who has driven how much.
5. Under **Lists**, copy each family's pickup list.
6. The week's menu, at the top, starts the next week and downloads a backup. Undo is beside it.

## Copying another day

**Copy from…** lists the week's other days that have a ride or a parent's own trip. Choosing one copies its rides, with the same driver, car and riders, and its own-parent trips, for the activities that are on both days. They go by this day's times and places.

- A way there or back that already has a car is left as it is.
- A child is copied only for a trip that they make on this day, and have nothing planned for yet. One who comes along with the driver keeps their seat too.
- A ride is left out if it would have nobody to take, apart from such a child. So is one whose driver or car is out then, since nobody who's out is ever given a ride.
- Boosters are given as when each child is seated by hand, through the day in order.
- Days off, staying home, "Someone's home this time" and changes for one day only aren't copied.
- A copy never removes or changes a ride, a seat or a parent's own trip that's already planned, on any day, apart from giving a child a booster that they lacked. Copying the same day again straight away changes nothing.

## Changes for one day only

- **Change this day** gives an activity another start, end, place or drive on one day. Everything on that day goes by it. Its rides stay, and children keep their seats on the trips that they still make. Each family with a child going, or a driver driving for it, gets a "Changed" line first under that day.
- No change, **Back to usual** or edit under Activities may put a child at two activities at once, in this week or in a usual one. Such an edit leaves a changed day's four values alone, unless it removes that day.
- **Who's out?** marks a driver or a car as out, all day or between two times, both of which count. They get no new ride that shares a minute with that. A ride that they already have stays, and is flagged as "to fix". A driver who's out can't make their family's own trips either.
- **Find cover** removes a day's rides whose driver or car is out, or whose driver isn't free. It then fills in just the ways there or back that lost one.
- None of these alters the times, the places or who can drive on another day. A new week has no changed days and nobody out, and its boosters start where the changed week left them.

## The rules, and what's proved

The rules are in site/src/rules, which has no vars or views. A *leg* is one way, there or back, of one day's activity. A *ride* is a pool car on a leg, and an *own trip* is one that a child makes with their own parent.

These hold for all the rules below:
- Proved: a day isn't "All set" while it has a flag, or a child who's still waiting.
- Only tested: that nobody is flagged without cause. That's proved for stranded children alone.

**A child who's taken somewhere stays flagged until a ride or a parent's own pickup gets them home** (visits.stet, flags.stet).
- Proved: a child's stops are those of the activities that they go to, in order. They're flagged as stranded just when they have a way to a stop and none away from it. So a child who's taken to a stop, and isn't flagged that day, has a seat or a parent's pickup home from there or from a later one. Any seat or pickup counts here. Whether its driver can make it is left to the other flags.
- Proved: while a child is stranded, the day's verdict says so, as does "Where each child ends up", and the next week can't begin.
- Only tested: how many children the verdict counts, and the place that's named.

**A booster can only leave from where it was last left** (boosters.stet, trail.stet).
- Proved: its trail has each trip that counts on it and no other, in time order. Each finds it where the one before left it. It goes just when the trip reaches that spot or is to fetch it from there, and its earlier rides are over. It's then left in the car or at the drop-off, as planned, and otherwise doesn't move.
- Proved: a child who needs a booster is flagged on any planned trip where none goes with them. The one exception is an own trip that counts on no booster, in a family that has entered none.
- Proved: a new week starts each booster where its trail ended, or else at its owner's home if boosters are handed back.
- Only tested: which booster is chosen for a seat, which of two seats that leave together gets it, and which boosters are handed back.

**Riders are counted exactly against seats, including the driver's own children** (pool.stet, trips.stet).
- Proved: no change leaves a car with more riders than seats. Its riders and free seats add up to its seats, and the count never refuses a seat that's free.
- Proved: a child has to come along just when the parent that they come with drives a leg that the child has no trip on, and they're home as it leaves. They're flagged until they're in that parent's car or are staying home, and no change leaves them in another car. A new week repeats neither staying home nor a day off.
- Proved: among those in line for a car, children who must come along are first, then the driver's other children, and then the rest.
- Only tested: who's in that line, and that cars are filled in its order.
- Checked at run time: a saved pool or a backup with an overfull car isn't opened.

**The driver who has done the least is proposed** (turns.stet).
- Proved: whoever is proposed is free for the whole ride, isn't out or on another ride then, and has a spare car in the family that isn't out. Own trips aren't looked at, so a parent who's down for one can still be proposed.
- Proved: if there's such a driver, one is proposed, and no other such driver has fewer drives, counting earlier weeks and this one. A tie goes to the family that has done less.
- Proved: a new week keeps each driver's count, and is later than the one on the board.
- Only tested: that they take their largest spare car, and that "Fill in" adds the drivers who are proposed, apart from any who'd have nobody to take.

**A child who's down for their own parent is flagged while all their family's drivers are driving for the pool** (flags.stet).
- Proved: the child is flagged if the family has a driver, and each of its drivers has a ride that shares a minute with that trip.

**A day isn't "All set" while a family with drivers has more own trips at once than they can make, or one that no parent can make all of** (parents.stet, flags.stet).
- Proved: if in any minute the family has more own trips under way than drivers who are neither out nor on a ride, each of its children who's on one is flagged. It's the flag above if that's due, and otherwise says that their parent is needed somewhere else. Trips in the same direction, for activities at the same place, count as one. A trip or a ride includes its first and last minutes.
- Proved: a child is flagged in the same way if each of the family's drivers is out, or on a ride, in some minute of their own trip. So on a day that's "All set", each own trip has one parent who's neither, from its first minute to its last.
- Not covered: that the trips can all be shared out. Two that overlap may both be counting on the same parent, if the other one is at hand only while they overlap.
- Only tested: that a trip gets just one of the two flags, and that it's on that family's list alone.

**Nobody is told to drive, or credited with driving, for an outing that the board says nobody is going to** (changes.stet).
- Proved: nobody is going just when the activity has no children, or each is marked as not going. No change to the plan or the roster, and no new week, leaves a ride there or back for it. Dropping those rides drops no others.
- Only tested: that a change leaves the rest of the plan alone, and that a saved pool or a backup opens without such rides.

**A day isn't "All set" while a driver has nobody to take** (trips.stet, flags.stet).
- Proved: a ride has a flag for its driver if it has no riders and nobody is waiting on its leg, leaving out children who only come along. So on a day that's "All set", each car has a child in it who isn't just coming along.
- Only tested: that the flag is about no child, is on the driver's family's list alone, and gives way to any flag for that driver or car. Also that the ride stays, and counts as a drive, until it's removed.

**A day isn't "All set" while a child is due to leave an activity before it ends** (flags.stet).
- Proved: a child is flagged if their seat or own trip leaves one of their stops before it's over.
- Only tested: that there's no flag for leaving in the very minute that it ends, or for a trip with nothing planned yet.

**A child who's down for two cars at once is flagged** (flags.stet).
- Proved: a child who comes along on a parent's ride is flagged if another of their planned trips leaves during that ride, or as it ends.
- Only tested: that when a child's trips overlap in any other way, they're flagged for leaving early.

**A child who can't be left is flagged if they're brought home while their parent is out** (trips.stet, flags.stet).
- Proved: the child is flagged if another family's driver brings them home in a minute when the parent that they come with is marked as out, is on a ride, or is the family's only driver while one of its own trips is under way. A ride's or a trip's last minute counts, and its first doesn't. Nor does one back from the same activity.
- Proved: only "Someone's home this time", for that very trip, lets such a plan go unflagged. It never carries into a new week.
- Not covered: an own trip in a family with two or more drivers (see Limits).
- Only tested: that a trip gets one such flag, which says "out driving" if the parent is both out and driving, that saying that someone's home clears the flag and can be taken back, and that both families' lists have the flag or else say that someone will be home.

**Names differ, and a child's activities don't overlap** (entries.stet).
- Proved: in a pool that keeps these rules, no form that's saved makes two drivers, two children or two boosters share a name. Nor does it put a child at two activities at once, in this week or a usual one. That goes for a day's change and "Back to usual" too.
- Proved: saving something new adds one record, so it never takes an old one's place.
- Only tested: that a form is refused if another tab has changed or removed its record.
- Checked at run time: a backup that breaks either rule is refused, by a check that's proved exact. A pool that's already in the browser isn't checked, since refusing it would lose it.

**A change for one day never alters the times, the places or who can drive on another day, or in the next week** (entries.stet, changes.stet, turns.stet, next_week.stet).
- Proved: changing a day, or putting it back, leaves every activity's usual values and its other days as they were, and the rest of the roster too. An edit under Activities keeps the changed days that the activity is still on, and no others.
- Proved: marking someone as out, taking that back, finding cover and copying to a day leave every other day with the same times, places, drivers and cars, and the same ones out. Who can drive a leg depends on nothing about another day.
- Proved: a new week has the usual times and places, with no changed day and nobody out.
- Not covered: boosters. A change can leave one where a later day won't find it, and that day is then flagged.
- Only tested: that other days keep their riders, that the values that were entered are the ones that are saved, that a changed day keeps its rides and each seat that's still needed, and the lists' "Changed" line.

The other rules here go by each day's own times and places, and so do their proofs.

**No driver or car is given a ride while out, and a day that has such a ride isn't "All set"** (outages.stet, changes.stet, flags.stet).
- Proved: after any change to the plan, each ride has the driver that it had, or one who isn't out in any of its minutes. The same goes for its car. An edit to the roster or to a day gives nobody a ride.
- Proved: a ride whose driver or car is out has a flag, which is for its driver and all its riders.
- Only tested: that marking someone records the times that were given and keeps their rides, that this flag takes the place of the ride's other one, and that "Fill in" seats nobody in such a ride.

**Finding cover replaces just the rides that can't go** (changes.stet).
- Proved: it leaves the day no ride whose driver or car is out, or whose driver isn't free. Every other ride keeps its driver and its car, and drivers are added only to a leg that lost one.
- Only tested: that anyone is found to take over, as "Fill in" would, that the other rides keep their riders, when it's offered, and what it says.

**A copy never removes or changes what's already planned, apart from giving a child a booster that they lacked** (copying.stet, changes.stet).
- Proved: on every day, each ride keeps its driver and its car, and each child keeps their seat, their own trip or their stay at home. A child who's down for a booster stays down for it, though it may no longer be at hand (see Limits).
- Proved: each ride that it adds has the driver and the car of one on the same leg of the other day, and is on a leg that had no car.
- Only tested: which rides and riders are copied and which are left out, the boosters that they're given, that what's for one day only isn't copied, the days that are offered, and what it says.

**Copying the same day again straight away changes nothing** (copying.stet, changes.stet).
- Proved: the second copy leaves every ride, seat, own trip and booster as the first left it.
- Only tested: that the rest of the pool stays the same too, so that it takes no Undo.

**No child is shown as "Home" on a day when a flag is about them** (whereabouts.stet).
- Proved: "Where each child ends up" never gives "Home" for a child whom one of that day's flags is about, and gives "To fix" for no other child. So nobody in a ride whose driver or car is out is "Home".
- Only tested: that a child who'd be "To plan" stays so, and that the flag for a driver who isn't free, or for a driver or a car that's down for two rides, is about all the riders.

**A list says "No rides." only if the family has none all week** (pickup_list.stet).
- Proved: if it says so, none of the family's drivers has a ride that week, and none of its children has a seat or an own trip. A list for one day has no such line if the family has any of those on that day.
- Only tested: that a day with nothing on is named, as in "No rides on Saturday.", above any boosters, that the line is shown and copied, and that the choice goes back to "The whole week" when its day is no longer offered.

### Where the proofs stop

- They say what holds if a change, a form or a new week is accepted. That a good one is accepted is only tested.
- A child is stranded only if they have a way there. That a change doesn't lose their way there, and so their flag, is only tested.
- The proofs about a copy assume that the pool has no ride for an outing that nobody goes to, and no seat for a trip that isn't made. Every change is proved to leave it so.
- They cover calls that return. The rules look records up by id, and that those lookups don't panic is only tested. That the roster's own ids all stand for something is checked as a form is saved, and as a pool is opened.
- The claims share a few one-line helpers with the code, so a slip in one could get past the proofs. Among them are `outings.has_leg`, `Outing.leg`, `Activity.time_and_place`, `outages.is_out_at`, `Way.ride`, `Way.with_loan`, `Pool.ride_of` and `Step.is_carried`.

Everything else is only tested. That includes what each flag says, the flag for a driver who isn't free, or for a driver or a car that's down for two rides, the rest of the pickup lists and of the forms, saving, that the page makes its changes through these rules, and all that's drawn.

sessions.tests makes random changes to two pools, one of which borrows boosters. They include changed days, outages, cover and copies. After each, it compares the trips, who comes along, each booster's moves, the flags, the verdicts and every family's list with plain models (model.tests, model_lists.tests). Those find the trips and follow the boosters by themselves. The lists' model takes its flags and small phrases from the code. A copy is compared with seating each child by hand. afternoons.tests makes the same comparisons on timetables drawn at random, with activities in a row or side by side, and has models for the plans that can't happen. plan.tests tries each number in a backup at its limits.

## Limits

- **No time is allowed between rides, or to fetch a booster.** A driver is busy only for a ride's own minutes, and not for getting to its start or home again. So one minute between two rides is enough.
- **The board doesn't know which rides have been made.** Calling off School at noon clears the flags of the children who are there. Removing a car on Friday takes its week's drives off the tally, and puts a booster that it carried back where it was before. So does taking the last child off an activity. And "Find cover" replaces the morning's ride of a driver who's marked as out all day at noon, so give the times.
- **A copy can leave a booster where a later day won't find it,** just as seating a child by hand can. That later seat keeps its plan, and is flagged.
- **With two drivers, an own trip doesn't count as leaving the house empty.** The board doesn't know which of them makes it, so a child who's brought home then isn't flagged.
- **Free times and cars play no part in a parent's own trip.** So there's no flag if the parent who's left to make it isn't free then, or has no car left or only one that's out, or if the family has no drivers.

## What was decided, where the brief is silent

- The board holds one week. The next one replaces it, and keeps the tally and where each booster was left.
- A child who'd have under 15 minutes at home goes straight on to their next activity, and needs no ride if that's at the same place. A child's activities can't overlap.
- A child can be marked as not going only on the way there. That cancels their being taken, so it clears their flag, as does calling off or removing the activity.
- The board says that nobody is going once all of an activity's children are marked as not going. An activity with no children at all stays on the board, with no rides and no way to add one.
- A driver's own children get in first. One who "comes along with" a parent is flagged until they have a seat in that car, or are marked as staying home.
- A child comes along if they're home as their parent's ride leaves.
- "Someone's home this time" lasts while the child has that trip, even if its car or its time changes, and is on the lists while they have a seat. "Nobody's home after all" takes it back. It goes if the trip does, as with a day off.
- A ride can take a booster from its own car, the driver's home, or where that child is picked up. From anywhere else the driver has to fetch it, which goes on the lists.
- A missing booster is flagged, and the seat isn't refused. A parent's own trip is given a booster if one is at hand. A family that has entered none is taken to have its own.
- Each direction of a planned ride counts as one drive, and a parent's own trip as none. A tie goes to the driver whose family has done less.
- A family's own trips aren't given to one parent or the other. A parent who's down for two pool rides at once counts as one busy driver.
- A parent who's on a pool ride or is marked as out leaves the house empty, even if the family has another driver.
- If a child leaves early from several activities in a row at one place, they get one flag, which names the last of them.
- An empty house, a parent who's driving for the pool or needed somewhere else, a child who leaves early, one who's down for two cars, and a driver with nobody to take count as "to fix". None of those plans is refused, or stops the next week.
- A day that's saved with its usual four values is back to usual. One that's changed stays so, even if the usual values are later edited to match.
- A child who's marked as not going still counts as being at that activity when overlaps are refused, since the mark can be taken back.
- A changed day's place counts as a known one, so the same name in other capitals takes its spelling.
- Marking a driver or a car as out again on the same day replaces its times.
- "Fill in" and the count of seats needed leave out the free seats of a ride whose driver or car is out. A child can still be put in it by hand, as with a driver who isn't free, and is then named by its flag.
- "Find cover" may put waiting children in the free seats of the rides that it keeps. It names every driver on the legs that it filled, and counts the seats still to find on those legs alone.
- A copied ride whose driver isn't free, or whose driver or car is down for another ride then, is flagged and isn't left out. A parent's own trip that the family can't make is copied and flagged too.
- A copy seats the children of one way there or back in the order in which they were planned on the other day, which settles who gets a booster that two could use. Which booster a child had, and whether it was fetched or left in the car, isn't copied.
- Once the lists have gone back to "The whole week", they stay there, even if Redo brings back the day that was chosen.
- A backup is refused if a tally or a counter in it is over a billion.
- Drivers, children and boosters each need names that differ, since the board shows only those.

## Stet's parts

It uses the look, icons, tabs, menus, dialog, toasts, tooltips, shortcuts, combobox with its MultiSelect, uploads, extra/data_table and extra/undo. It leaves out extra/sortable, since seats have no order and a child is placed by tapping, and avatar, since a person's color here is their family's and not their name's.
