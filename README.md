# There and Back Car Pool

This is a car pool board for a few families who share the driving to school and practice. One parent plans the week on it, and sends each family its own pickup list. It plans each ride there and each ride back separately, so it catches the child who has no way home, and the booster seat that was left in the wrong car.

It's a web page with no server, and the pool is saved only in your browser. It's written in Stet, whose pages are experimental.

## Try it

Run this in the project's folder, and open the address that it prints.

    stet run --watch

The page opens on a sample of six families, whose Monday has two mistakes. Both are flagged under "Needs attention".

1. Tap the flag "Orla is left at Maple Elementary with no way home.", and press **Ride with Priya**.
2. Tap the flag that begins "Lily has no booster in Priya's car.", and press **Take it out at the drop-off**. Monday now says "All set".
3. Tap **Tue**, and press **Fill in Tuesday**. The board picks the drivers and seats the children, and Tuesday says "All set" too.
4. Go to **Lists**, change "The whole week" to "Tuesday", and press **Copy** on the Chen family's list.

You can now paste this into a message. It will have your own week's date.

    Car pool: Chen family

    Tuesday, Mar 2
    • 7:55 am: Freja (555-0102) takes Lily to School.
    • 7:55 am: Freja needs Purple booster, which is at the Chen home.
    • 3:00 pm: Sean (555-0106) brings Lily home from School.

## Plan your own week

1. Press **Start your own** to clear the sample. Under **Families**, enter the drivers and their free times, the cars, the children and the boosters. Under **Activities**, enter school and the practices.
2. On the **Board**, add the driver that it proposes, tap a child, and tap a free seat. You can also fill in a whole day, or **Copy from…** another. Tapping a child offers a parent's own pickup, a day off, and their booster.
3. If one day is different, press **Change this day** on the activity, or **Who's out?**. Then press **Find cover**, if it's offered.
4. Tap each flag to go to what's wrong. **Boosters** shows each booster's trail, and **Turns** shows who has driven how much.
5. Send each family its list.
6. Use the week's menu, at the top, to start the next week or download a backup. Undo is beside it.

## What's proved, in short

Stet's prover has checked these for every pool, and not just for examples:

- A child who's taken somewhere stays flagged until they have a way home.
- A booster leaves only from where it was last left, and a child who's without one is flagged.
- No car has more riders than seats.
- The driver who's proposed is free and has a car, and no other such driver has done less.
- A day isn't "All set" while it has a flag, or a child who's still waiting.

The proofs are about the rules, and not about the page. The words of the flags, most of the lists and the forms, saving, and all that's drawn are only tested. So is the flag for a driver who isn't free, or for a driver or a car that's down for two rides. That nobody is flagged without cause is proved for stranded children, and only tested for the rest.

The next section has the detail, and whatever it doesn't call proved is only tested. [Limits](#limits) says what the board doesn't catch.

## The rules

The rules in bold must always hold. A *leg* is one way, there or back, of one day's activity. A *ride* is a pool car on a leg, and an *own trip* is one that a child makes with their own parent. Every rule goes by each day's own times and places.

### Getting home

**A child who's taken somewhere stays flagged until a ride or a parent's own pickup gets them home.** A child who'd have under 15 minutes at home goes straight on to their next activity, and needs no ride if that's at the same place.

A child can be marked as not going only on the way there. That cancels their being taken, so it clears their flag, as does calling off or removing the activity.

- It's proved that a child's stops are those of the activities that they go to, in order, and that they're flagged as stranded just when they have a way to a stop and none away from it. So a child who's taken to a stop, and isn't flagged that day, has a seat or a pickup home from there or from a later one. Whether its driver can make it is left to the other flags.
- Only tests cover the place that the flag names.

**A day isn't "All set" while a child is due to leave an activity before it ends.** A child who leaves early from several activities in a row at one place gets one flag, which names the last of them.

- It's proved that a child is flagged if their seat or own trip leaves one of their stops before it's over.
- It's only tested that there's no flag for leaving in the very minute that it ends, or for a trip with nothing planned yet.

### Boosters

**A booster can only leave from where it was last left.** A ride can take one from its own car, the driver's home, or where that child is picked up. From anywhere else the driver has to fetch it, which goes on the lists. An own trip is given a booster if one is at hand.

- It's proved that a booster's trail has each trip that counts on it and no other, in time order, and that each finds it where the one before left it. It goes just when the trip reaches that spot or is to fetch it from there, and its earlier rides are over. It's then left in the car or at the drop-off, as planned, and otherwise doesn't move.
- It's proved that a child who needs a booster is flagged on any planned trip where none goes with them. The one exception is an own trip that counts on no booster, in a family that has entered none, which is taken to have its own.
- Only tests cover which booster is chosen for a seat, and which of two seats that leave together gets it.

### Seats

**Riders are counted exactly against seats, including the driver's own children.**

- It's proved that no change leaves a car with more riders than seats, that its riders and free seats add up to its seats, and that the count never refuses a seat that's free.
- It's proved that in the line for a car, children who must come along are first, then the driver's other children, and then the rest.
- Only tests cover who's in that line, and that cars are filled in its order.

### Children who can't be left

A child who "comes along with" a parent has to come on each of that parent's rides that leaves while they're home, unless they need that leg anyway.

- It's proved that they have to come just then, that they're flagged until they're in that parent's car or are staying home, and that no change leaves them in another car.

**A child who's down for two cars at once is flagged.**

- It's proved that a child who comes along is flagged if another of their planned trips leaves during that ride, or as it ends.
- It's only tested that when a child's trips overlap in any other way, they're flagged for leaving early.

**A child who can't be left is flagged if they're brought home while their parent is out.** That means that another family's driver brings them home in a minute when the parent is marked as out, is on a ride, or is the family's only driver while one of its own trips is under way. The first two count even if the family has another driver. A ride's or a trip's last minute counts, and its first doesn't. Nor does one back from the same activity.

Tapping the child offers "Someone's home this time", and "Nobody's home after all" takes that back. It lasts while the child has that trip, even if its car or its time changes, and it goes if the trip does, as with a day off. Both families' lists have the flag, or else say that someone will be home while the child has a seat.

- It's proved that such a child is flagged, unless a parent has said that someone's home for that very trip.
- It's only tested that a trip gets one such flag, which says "out driving" if the parent is both out and driving.

### Whose turn it is

**The driver who has done the least is proposed.** Each direction of a planned ride counts as one drive, and an own trip as none. A tie goes to the driver whose family has done less.

- It's proved that whoever is proposed is free for the whole ride, isn't out or on another ride then, and has a spare car in the family that isn't out. If there's such a driver, one is proposed, and no other has fewer drives, counting earlier weeks and this one. Ties are proved too.
- It's only tested that they take their largest spare car, and that "Fill in" adds the drivers who are proposed, apart from any who'd have nobody to take.

**Nobody is told to drive, or credited with driving, for an outing that nobody is going to.** The board says that nobody is going once all of an activity's children are marked as not going. An activity with no children stays on the board, with no rides and no way to add one.

- It's proved that no change to the plan or the roster, and no new week, leaves a ride for either kind of outing, and that dropping those rides drops no others.
- It's only tested that a change leaves the rest of the plan alone, and that a saved pool or a backup opens without such rides.

**A day isn't "All set" while a driver has nobody to take.** The flag is about no child, so it's on the driver's family's list alone, and it gives way to any other flag for that driver or car. The ride stays, and counts as a drive, until it's removed.

- It's proved that a ride has a flag for its driver if it has no riders and nobody is waiting on its leg, leaving out children who only come along. So on a day that's "All set", each car has a child in it who isn't just coming along.

### Own trips

**A child who's down for their own parent is flagged if the family has drivers, but none to make the trip.** The board doesn't give a trip to one parent or the other. A trip or a ride includes its first and last minutes, and a parent who's down for two rides at once counts as one busy driver. The flag is on that family's list alone.

- It's proved that the child is flagged if each of the family's drivers has a ride that shares a minute with the trip. That flag says that the parent is "driving for the pool".
- It's proved that the child gets another flag, "needed somewhere else", in two other cases. One is that each driver is out, or on a ride, in some minute of the trip. The other is that in some minute of it, the family has more own trips under way than drivers who are neither. Trips in the same direction, for activities at the same place, count as one. So on a day that's "All set", each own trip has one parent who can make all of it.
- It's only tested that a trip gets just one of the two flags.

### Drivers and cars that are out

**No driver or car is given a ride while out, and a day that has such a ride isn't "All set".** "Who's out?" marks one as out all day, or between two times, both of which count. Marking it again on the same day replaces its times.

A ride that it already has stays, and is flagged for that in place of anything else about its driver or car. "Fill in" and the count of seats needed leave out its free seats. A child who's put in it by hand is named by its flag.

- It's proved that after any change to the plan, each ride has the driver that it had, or one who isn't out in any of its minutes, and likewise its car. An edit to the roster or to a day gives nobody a ride.
- It's proved that a ride whose driver or car is out has a flag, which is for its driver and all its riders.

**Finding cover replaces just the rides that can't go.** Those are the day's rides whose driver or car is out, or whose driver isn't free. It fills in the legs that lost one, as "Fill in" would, and may use the free seats of the rides that it keeps. It then names every driver on those legs, and counts the seats still to find on them alone.

- It's proved that it leaves the day no ride that can't go, that every other ride keeps its driver and its car, and that drivers are added only to a leg that lost one.
- Only tests cover that anyone is found to take over, that the other rides keep their riders, when it's offered, and what it says.

### Changing one day

"Change this day" gives an activity another start, end, place or drive on one day. Its rides stay, and children keep their seats on the trips that they still make. Each family with a child going, or a driver driving for it, gets a "Changed" line first under that day.

A day that's saved with its usual four values is back to usual. One that's changed stays so, even if the usual values are later edited to match. A changed day's place counts as a known one, so the same name in other capitals takes its spelling.

**A change for one day never alters the times, the places or who can drive on another day, or in the next week.**

- It's proved that changing a day, or putting it back, leaves every activity's usual values and its other days as they were, and the rest of the roster too. An edit under Activities keeps the changed days that the activity is still on, and no others.
- It's proved that marking someone as out, taking that back, finding cover and copying to a day leave every other day with the same times, places, drivers and cars, and the same ones out. Who can drive a leg depends on nothing about another day.
- Only tests cover that other days keep their riders, that what's entered is what's saved, that a changed day keeps its rides and seats, and the "Changed" line.

### Copying another day

"Copy from…" lists the week's other days that have a ride or an own trip. It copies that day's rides, with the same driver, car and riders, and its own trips, for the activities that are on both days.

A leg that already has a car is left as it is. A child is copied only for a trip that they make on this day, and have nothing planned for yet. One who comes along with the driver keeps their seat too, but a ride is left out if it would take nobody else, or if its driver or car is out then. Any other ride or own trip that can't be made is copied and flagged.

Boosters are given afresh, as when each child is seated by hand. The copy goes through the day in order, and through a leg's children in the order in which they were planned on the other day, which settles who gets a booster that two could use. Days off, staying home, "Someone's home this time" and changes for one day aren't copied.

**A copy only adds to the plan, and copying the same day again straight away changes nothing.**

- It's proved that on every day, each ride keeps its driver and its car, and each child keeps their seat, their own trip or their stay at home. They keep any booster that they're down for, and may be given one that they lacked. Each new ride has the driver and the car of one on the same leg of the other day, and is on a leg that had no car. A second copy leaves every ride, seat, own trip and booster as the first left it.
- Only tests cover which rides and riders are copied, their boosters, the days that are offered, what it says, and that a second copy takes no Undo.

### What the board and the lists say

A day is "stranded" while a child is. Every other flag counts as "to fix", and doesn't stop the next week. A seat, an own trip or an empty car is never refused because it would be flagged.

- It's proved that while a child is stranded, the day says so, as does "Where each child ends up". How many children it counts is only tested.

**No child is shown as "Home" on a day when a flag is about them.**

- It's proved that "Where each child ends up" never gives "Home" for such a child, and gives "To fix" for no other. So nobody in a ride whose driver or car is out is "Home".
- It's only tested that a child who'd be "To plan" stays so, and that the flag for a driver who isn't free, or for a driver or a car that's down for two rides, is about all the riders.

**A list says "No rides." only if the family has none all week.** A list for a day with nothing on names it, as in "No rides on Saturday.", above any boosters. If the chosen day is no longer offered, the lists go back to "The whole week", and stay there even if Redo brings the day back.

- It's proved that if a list says "No rides.", none of the family's drivers has a ride that week, and none of its children has a seat or an own trip. A list for one day has no such line if the family has any of those on that day.

### The next week

The board holds one week, and the next one replaces it. Its rides and own trips can be repeated.

- It's proved that a new week is later than the one on the board, and can't begin while a child is stranded. It keeps each driver's count. It starts each booster where its trail ended, or else at its owner's home if boosters are handed back.
- It's proved that it has the usual times and places, and that no day off, stay at home, "Someone's home this time", or driver or car that's out carries into it.
- Only tests cover which boosters are handed back.

### Forms and backups

**Names differ, and a child's activities don't overlap.** No two drivers, children or boosters share a name, since the board shows only those. No child is at two activities at once, in this week or in a usual one. A child who's marked as not going still counts as being there, since the mark can be taken back.

- It's proved that in a pool that keeps these rules, no form that's saved breaks them, and nor does a day's change or "Back to usual". Saving something new adds one record, so it never takes an old one's place.
- It's only tested that a form is refused if another tab has changed or removed its record.
- A backup is checked as it's opened. It's refused if it breaks either rule, by a check that's proved exact, or if a tally or a counter in it is over a billion. A pool that's already in the browser isn't checked for those, since refusing it would lose it. Neither is opened if it has an overfull car.

### Where the proofs stop

- They say what holds if a change, a form or a new week is accepted. That a good one is accepted is only tested, as is that the page makes its changes through these rules.
- A child is stranded only if they have a way there. That a change doesn't lose their way there, and so their flag, is only tested.
- The proofs about a copy assume that the pool has no ride for an outing that nobody goes to, and no seat for a trip that isn't made. Every change is proved to leave it so.
- They cover calls that return. The rules look records up by id, and that those lookups don't panic is only tested. That the roster's own ids all stand for something is checked as a form is saved, and as a pool is opened.
- The claims share a few one-line helpers with the code, so a slip in one could get past the proofs. Among them are `outings.has_leg`, `Outing.leg`, `Activity.time_and_place`, `outages.is_out_at`, `Way.ride`, `Way.with_loan`, `Pool.ride_of` and `Step.is_carried`.

## Limits

These are things that the board doesn't know or catch.

- **No time is allowed between rides, or to fetch a booster.** A driver is busy only for a ride's own minutes, so one minute between two rides is enough.
- **The board doesn't know which rides have been made.** Calling off School at noon clears the flags of the children who are there. Removing a car on Friday takes its week's drives off the tally, and puts a booster that it carried back where it was before. So does taking the last child off an activity. "Find cover" replaces the morning's ride of a driver who's marked as out all day at noon, so give the times.
- **Two own trips that overlap can both count on the same parent.** Neither is flagged if the other parent is at hand only while they overlap.
- **Free times and cars play no part in an own trip.** There's no flag if the parent who's left to make it isn't free then, or has no car left or only one that's out, or if the family has no drivers.
- **A parent who's down for an own trip can be proposed for the same time.** "Fill in" takes them too, and the child is then flagged if no other parent can go.
- **With two drivers, an own trip doesn't count as leaving the house empty.** The board doesn't know which of them makes it.
- **A copy or a day's change can leave a booster where a later day won't find it,** just as seating a child by hand can. That later seat keeps its plan, and is flagged.
- **A copy doesn't say why it left a ride out,** or try the family's other car for one that's out. It counts only rides, so a day of own trips gives "Copied 0 of Friday's 0 rides.", though they're copied.
- **A copy doesn't match two activities by their name.** Monday's Swimming isn't copied to a separate Swimming on Wednesday, which is the only way to give one day another time every week.
- **A list doesn't say that an activity is called off.** Its lines just go, so tell any family that has the earlier list.

The page has a few rough edges too.

- "Put it back on" also brings back a child who was marked as not going before the activity was called off.
- A sample that's been edited into a real pool still says that it's a sample, and never says that its week is over.
- If you tap a child who only comes along, and then remove their parent's ride, that leg's free seats can't be tapped until you press Escape or tap another child.
- If two tabs save in the same instant, one change can be lost. If "Change this week's dates" is open while another tab starts the next week, saving it gives the new week the old dates.
- A large pool is slow. With 20 families, 60 children and seven days planned, filling in or copying a day has taken about 2 s, and opening Lists 4 s. With six families, each takes under half a second.

## Working on the code

    stet test       # runs the tests, some of which need Chromium
    stet prove      # proves the claims
    stet release    # writes the site to site/dist

The page is in site/src, where plan.stet holds the pool, and views/ and forms/ draw it. The page's tests are beside them, and share the steps in page_steps.tests. The rules are in site/src/rules, which has no vars or views.

| For | Look in |
|-|-|
| What's saved | roster.stet, pool.stet |
| Who travels, when, and on which booster | outings.stet, visits.stet, trips.stet, boosters.stet, trail.stet |
| Who can drive | turns.stet, outages.stet |
| One flag's rule and its words | its file in flags/, which flags.stet gathers |
| What's said of a day, a child or a family | verdicts.stet, whereabouts.stet, pickup_list.stet |
| Making a change | changes.stet, which calls on seating.stet, boarding.stet, driving.stet, filling.stet and copying.stet, and then on tidying.stet |
| The forms' checks, and a new week | entries.stet, next_week.stet |

The random tests are in rules/random. sessions.tests plays random moves on two fixed pools, and afternoons.tests plays them on timetables that are drawn at random. Both draw from moves.tests. After each move, model_changes.tests checks what the move did, and model_board.tests compares the whole pool with plain models. Those find the trips and follow the boosters by themselves, in model.tests. model_flags.tests has a model of each flag, and model_lists.tests one of the lists, which takes its flags and small phrases from the code.

Of Stet's parts, the page uses the look, icons, tabs, menus, dialog, toasts, tooltips, shortcuts, combobox with its MultiSelect, uploads, extra/data_table and extra/undo. It leaves out extra/sortable, since seats have no order and a child is placed by tapping. It also leaves out avatar, since a person's color here is their family's and not their name's.
