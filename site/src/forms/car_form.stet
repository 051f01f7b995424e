import ../rules/entries { Record }
import ../rules/roster { Car, CarId, Seats }
import ./entry_form { EntryForm, Filled }

pub view CarForm(id: CarId?, car: Car, on.close) {
  var name = copy car.name
  var seats: Seats? = car.seats
  live filled: Filled = match @seats {
    some(count) => :ready(:car(id, Car { ..car, name: @name.trim(), seats: count }))
    none => :unfinished("Enter the number of seats.")
  }

  <EntryForm
    noun="car"
    filled={@filled}
    existing={id.map(it => Record.car(it))}
    on.close={on.close()}
  >
    <label>
      "Name" <input autofocus maxlength="30" placeholder="blue minivan" value={edit @name}/>
    </label>
    <label>"Seats for children" <input inputmode="numeric" value={edit @seats}/></label>
    <small class="muted">
      "Leave out the driver's seat, but count those that your own children use."
    </small>
  </EntryForm>
}
