# Reviews

## 2027-01-08, at a3afd70

**No bug was found.** Some gaps that README.md names could hurt a user, and are listed below.

### What was tried

I read the rules, the views and the forms, and used the page in Chromium.

- **The proved rules, on the built page:** 6,840 random steps on 114 random pools with changed days and outages, checked against a model written for this review. It agreed on seats, stranded children, missing boosters and rides while out. Each of 933 copies kept the plan, copied the right children to the right cars, and changed nothing when repeated.
- **Changing earlier entries:** copying days out of order, a changed day carried into the next week, "Back to usual", removing a car, and Ctrl+Z with a form open.
- **Saved work:** replacing the pool and undoing that, a backup that's cut short or has an overfull car, full storage, and restarting the browser.
- **Odd input:** markup and emoji in a name, a 30-letter family name at phone width, and malformed numbers.
- **Size:** with 20 families, 60 children and all seven days planned, a copy took up to 2 s, and opening Lists 4 s. With six families, each took under 0.4 s.

### For the owner to decide

Each was seen, and follows README.md. The worst is first. Unless it says otherwise, each starts from the sample with Monday mended.

1. **A parent's own trip is "All set" when neither parent can make all of it.** On Friday's way back from School (3:00 to 3:20 pm), choose "Own parent picks up" for Kofi. Mark Ada as out from 12:00 to 3:05 pm, and Emeka from 3:10 to 6:00 pm, and fill in Friday. It's "All set", and the Okafor list says "You take Kofi home from School." Should one parent have to be there for the whole trip?
2. **A child who can't be left is brought to an empty house, if their parent is on an own trip.** Have Nils come along with Freja. Add Preschool for Pip, on Fridays from 1:00 to 3:10 pm, 30 minutes away, and choose "Own parent picks up". Seat Nils with Priya home from School, add Emeka's car, and fill in Friday. It's "All set", though Nils gets home at 3:20 pm and Freja, the Linds' only driver, is out until 3:40 pm. Should an own trip count when the family has one driver?
3. **A family whose only car is out is still told to collect.** On Wednesday, choose "Own parent picks up" for Lily from School, mark the Chen sedan as out all day, and fill in. It's "All set", and the Chen list says "You take Lily home from School." Wei isn't free then, either. You accepted this limit before a car could be marked as out. Should that be flagged now?
4. **Mending a day that's under way can clear a true flag.** On the unmended sample, mark Ada as out all Monday and press "Find cover", as you might at noon. Her morning ride is replaced, so Lily's flag goes, and Purple booster is said to end the day at the Chen home, though it was left in Ada's minivan. Removing the minivan, or calling off School, clears Orla's stranded flag. You've accepted this limit. Should these three warn first?
5. **One minute between two rides is enough.** Make Tuesday's Soccer start at 3:36 pm, add Sean both home from School and to Soccer, and fill in. It's "All set". He ends a round of four homes at 3:20 pm, and collects from the school at 3:21 pm. You've accepted this limit too.
6. **A copy leaves out a ride whose driver or car is out, and doesn't say why.** Mark the Reyes SUV as out on Wednesday, and copy Monday there. It says "Copied 5 of Monday's 6 rides.", and Sofia and Mateo wait, though Marco could take the hatchback. The ticket doesn't cover this. Is that what you want?

Two smaller things, which are flagged or harmless:

- A parent who's down for their own trip can be proposed for that same time. With Nils down for his own parent from School on Wednesday, the board offers "Add Freja", "Fill in" takes her, and Nils is then flagged.
- Copying a day that has only own trips says "Copied 0 of Friday's 0 rides.", though the trips are copied.

## 2027-01-08, at b58c8e4

**One small bug was found.** It loses no data, and the board itself stays right.

### The bug

**The lists say "No rides." for a week that has rides, once the chosen day has left the week.**

- **Input:** start from the sample with Monday mended. Under Activities, add Sat to Swimming. Under Lists, choose Saturday, and press Undo. Opening a backup that has nothing on Saturday does the same as Undo.
- **The right answer:** the whole week's lists, or else lists that say which day they're for. Each family has rides on Monday, and Saturday can no longer be chosen.
- **What it did:** the choice of day went blank, and all six lists said "No rides." Copying the Okafor list gave "Car pool: Okafor family" and "No rides.", though Ada drives twice on Monday. Choosing "The whole week" brings the lists back.

### What was tried

I used the built page in Chromium, on what the last review left out.

- **Two tabs:** changes in each by turns, a form left open, a frozen tab, and one brought back by the Back button. Undo never erased the other tab's work. When a script pressed "Fill in" in both at the same instant, one of the two was lost, as Stet's guide to storage warns.
- **Stale screens:** 4,711 random steps on all six screens, with Undo, Redo and backups. After its 1,139 changes, that tab and a second open one were compared with a freshly loaded one, unless a child was picked. They differed only by an open menu or form, or a sorted table. Nothing panicked, and every saved pool opened again.
- **Older data:** a pool that was saved by the first finished version (ba824a6) opens with the same lists.
- **Input and layout:** forms by keyboard, double clicks, dates from year 1 to 20270, far time zones, the print layout, and touch at 360 px with seven days, 14 seats and 30-letter names.
- **Size:** with 20 families, 60 children and 60 boosters, "Fill in" took up to 2.3 s, a new week 0.6 s, and Lists 4.4 s. With six families, each took under 0.5 s.

### For the owner to decide

Each was seen, and neither SPEC.md nor README.md rules it out. The worst is first. Each starts from the sample with Monday mended.

1. **A child who can't be left is brought to an empty house, if their parent is marked as out.** Have Nils come along with Freja, mark her as out all Friday, and fill in Friday. It's "All set", and Sean brings Nils home, though Freja is the Linds' only driver. README.md names this gap. Does "out" mean away from home, or only unable to drive?
2. **A driver whose riders have all dropped out is still sent, and credited.** On Monday, mark Nils, Zuri and Kofi as not going to School. It's "All set", and the Lind list has Freja drive "home from School" only to pick up Pip at home and drop him there. It counts as a drive. With Sofia and Mateo off, Marco is likewise sent with "0 of 4 seats". README.md names this gap. Should such a ride be flagged?
3. **A child whose driver is out is shown as "Home".** Mark Priya as out all Monday. The day is "1 to fix", but "Where each child ends up" says "Home" for her five riders, who have no way back from School, and the next week can begin. README.md leaves this to the ride's flag. Should they count as stranded?
4. **A list doesn't say that an activity is called off.** Call off Monday's Swimming. Its lines just go from the Lind list, whereas another time or place gets a "Changed" line. Should a family that was sent the earlier list be told?
5. **A copy doesn't match two activities of the same name.** Give Wednesday a "Swimming" of its own, at 5:45 pm with the same place and children, which is the only way to have another time every week. Copying Monday there says "Copied 4 of Monday's 6 rides.", and the swimmers wait. Are these "on both days", in the ticket's sense?
6. **A sample that's been edited into a real pool stays a sample.** Rename all six families, and date the week in December 2026. It still says "This is a sample pool.", and never "This week is over." The notice's one button replaces the pool. Should there be a way to keep it?

Smaller things:

- A list for one day doesn't name that day if the family has nothing on, so a pasted "No rides." could be taken for the whole week.
- "Put it back on" also brings back a child who was marked as not going before the activity was called off. They show as waiting.
- If "Change this week's dates" is open while another tab starts the next week, saving it gives the new week the old dates.
- Tap Pip on Monday's way back, and remove Freja's ride. His choices close, but that leg's free seats can't be tapped while he's still picked, which nothing shows.
