# Reviews

## 2027-01-08, at a3afd70

**No bug was found.** Some gaps that README.md names could hurt a user, and are listed below.

### What was tried

I read the rules, the views and the forms, and used the page in Chromium.

- **The proved rules, on the built page:** 6,840 random steps on 114 random pools with changed days and outages, checked against a model written for this review. It agreed on seats, stranded children, missing boosters and rides while out. Each of 933 copies kept the plan, copied the right children to the right cars, and changed nothing when repeated.
- **Changing earlier entries:** copying days out of order, a changed day carried into the next week, "Back to usual", removing a car, and Ctrl+Z with a form open.
- **Saved work:** replacing the pool and undoing that, a backup that's cut short or has an overfull car, full storage, and restarting the browser.
- **Odd input:** markup and emoji in a name, a 30-letter family name at phone width, and malformed numbers.
- **Size:** with 20 families, 60 children and all seven days planned, a copy took up to 2 s, and opening Lists 4 s. With six families, each took under 0.4 s.

### For the owner to decide

Each was seen, and follows README.md. The worst is first. Unless it says otherwise, each starts from the sample with Monday mended.

1. **A parent's own trip is "All set" when neither parent can make all of it.** On Friday's way back from School (3:00 to 3:20 pm), choose "Own parent picks up" for Kofi. Mark Ada as out from 12:00 to 3:05 pm, and Emeka from 3:10 to 6:00 pm, and fill in Friday. It's "All set", and the Okafor list says "You take Kofi home from School." Should one parent have to be there for the whole trip?
2. **A child who can't be left is brought to an empty house, if their parent is on an own trip.** Have Nils come along with Freja. Add Preschool for Pip, on Fridays from 1:00 to 3:10 pm, 30 minutes away, and choose "Own parent picks up". Seat Nils with Priya home from School, add Emeka's car, and fill in Friday. It's "All set", though Nils gets home at 3:20 pm and Freja, the Linds' only driver, is out until 3:40 pm. Should an own trip count when the family has one driver?
3. **A family whose only car is out is still told to collect.** On Wednesday, choose "Own parent picks up" for Lily from School, mark the Chen sedan as out all day, and fill in. It's "All set", and the Chen list says "You take Lily home from School." Wei isn't free then, either. You accepted this limit before a car could be marked as out. Should that be flagged now?
4. **Mending a day that's under way can clear a true flag.** On the unmended sample, mark Ada as out all Monday and press "Find cover", as you might at noon. Her morning ride is replaced, so Lily's flag goes, and Purple booster is said to end the day at the Chen home, though it was left in Ada's minivan. Removing the minivan, or calling off School, clears Orla's stranded flag. You've accepted this limit. Should these three warn first?
5. **One minute between two rides is enough.** Make Tuesday's Soccer start at 3:36 pm, add Sean both home from School and to Soccer, and fill in. It's "All set". He ends a round of four homes at 3:20 pm, and collects from the school at 3:21 pm. You've accepted this limit too.
6. **A copy leaves out a ride whose driver or car is out, and doesn't say why.** Mark the Reyes SUV as out on Wednesday, and copy Monday there. It says "Copied 5 of Monday's 6 rides.", and Sofia and Mateo wait, though Marco could take the hatchback. The ticket doesn't cover this. Is that what you want?

Two smaller things, which are flagged or harmless:

- A parent who's down for their own trip can be proposed for that same time. With Nils down for his own parent from School on Wednesday, the board offers "Add Freja", "Fill in" takes her, and Nils is then flagged.
- Copying a day that has only own trips says "Copied 0 of Friday's 0 rides.", though the trips are copied.
