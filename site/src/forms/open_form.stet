// Which form is open. Each has the id of what it edits, if that isn't new, and its first values.
import ../plan
import ../rules/entries { Entry }
import ./activity_form { ActivityForm }
import ./booster_form { BoosterForm }
import ./car_form { CarForm }
import ./child_form { ChildForm }
import ./day_form { DayForm }
import ./driver_form { DriverForm }
import ./family_form { FamilyForm }

var current: Entry? = none

pub fn open(entry: Entry) { @current = entry }

// Returns what's wrong with the entry, if it can't be saved.
pub fn save(entry: Entry) -> Text? { plan.save(@current else panic("a form is open"), entry) }

fn close() { @current = none }

pub view OpenForm() {
  entry = @current else return

  match entry {
    :family(id, family) => <FamilyForm id={id} family={family} on.close={close()}/>
    :driver(id, driver) => <DriverForm id={id} driver={driver} on.close={close()}/>
    :car(id, car) => <CarForm id={id} car={car} on.close={close()}/>
    :child(id, child) => <ChildForm id={id} child={child} on.close={close()}/>
    :booster(id, booster) => <BoosterForm id={id} booster={booster} on.close={close()}/>
    :activity(id, activity) => <ActivityForm id={id} activity={activity} on.close={close()}/>
    :one_day(day, id, held) => <DayForm day={day} id={id} held={held} on.close={close()}/>
  }
}
