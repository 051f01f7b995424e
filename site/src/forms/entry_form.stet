// The dialog that each of the roster's forms is in.
import widgets/dialog
import ../plan
import ../rules/entries { Entry, Record }
import ./open_form

// What a form's fields add up to: an entry to save, or the reason that they aren't one yet.
pub type Filled = ready(Entry) | unfinished(Text)

// A stray click outside doesn't close it, so a half-filled form isn't lost.
pub view EntryForm(
  noun: Str,
  filled: Filled,
  existing: Record?,
  heading: Text? = none,
  on.close,
  children: view(),
) {
  var problem: Text? = none
  live title = heading else "{if existing is none { "New" } else { "Edit" }} {noun}"

  fn save() {
    @problem = match filled {
      :ready(entry) => open_form.save(entry)
      :unfinished(reason) => reason
    }

    if @problem is none { on.close() }
  }

  action remove(record: Record) {
    skip if running

    question = "Remove this {noun}?"
    if await dialog.confirm(
      question,
      detail: consequence(record),
      accept: "Remove",
      is_destructive: true,
    ) {
      plan.remove(record)
      await on.close()
    }
  }

  <dialog.AlertDialog aria-label={@title} on.close={on.close()}>
    <form on.submit={save()}>
      <h2>{@title}</h2>
      children()
      if @problem is some(problem) { <p class="alert danger" role="alert">{problem}</p> }
      <footer>
        if existing is some(record) {
          <button type="button" class="ghost remove" on.click={remove(record)}>"Remove…"</button>
        }
        <button type="button" on.click={on.close()}>"Cancel"</button>
        <button class="primary">"Save"</button>
      </footer>
    </form>
  </dialog.AlertDialog>
}

table consequence(record: Record) -> Str {
  :family(_)            => "Its drivers, cars, children and boosters go too, and so do its rides this week."
  :driver(_) or :car(_) => "This week's rides go too, and the children in them will need other seats."
  :child(_)             => "Their seats this week become free."
  :booster(_)           => "The children who use it this week will need another."
  :activity(_)          => "Its rides this week go too."
}
