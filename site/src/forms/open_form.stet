// Which form is open. Each has the id of what it edits, if that isn't new, and its first values.
import ../rules/entries { Entry }
import ./car_form { CarForm }
import ./child_form { ChildForm }
import ./family_form { FamilyForm }

var current: Entry? = none

pub fn open(entry: Entry) { @current = entry }

pub view OpenForm() {
  entry = @current else return

  match entry {
    :family(id, family) => <FamilyForm id={id} family={family} on.close={@current = none}/>
    :car(id, car) => <CarForm id={id} car={car} on.close={@current = none}/>
    :child(id, child) => <ChildForm id={id} child={child} on.close={@current = none}/>
    else => {}
  }
}
