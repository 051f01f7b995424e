import widgets/dialog
import widgets/shortcuts { Command }
import widgets/tabs
import widgets/toasts
import widgets/tooltips
import ./focus
import ./forms/open_form { OpenForm }
import ./plan
import ./views/activities { Activities }
import ./views/board { Board }
import ./views/booster_trails { BoosterTrails }
import ./views/families { Families }
import ./views/masthead { Masthead }
import ./views/notices { FirstSteps, Notices }
import ./views/pickup_lists { PickupLists }
import ./views/tally { Tally }

type Shortcut = undo | redo | put_down

const commands = [
  Command { id: Shortcut.undo, label: "Undo", keys: "mod+z" },
  Command { id: Shortcut.redo, label: "Redo", keys: "mod+shift+z" },
  Command { id: Shortcut.put_down, label: "Let go of the picked child", keys: "escape" },
]

view Page() {
  var listener = shortcuts.Listener()

  <div class="page" on.keydown={if @listener.press(event, commands) is some(id) { run(id) }}>
    <Masthead/>
    <main>
      <Notices/>
      <tabs.Panel id="screens">
        match focus.screen {
          :board => if plan.roster.activities.is_empty() { <FirstSteps/> } else { <Board/> }
          :lists => <PickupLists/>
          :boosters => <BoosterTrails/>
          :turns => <Tally/>
          :families => <Families/>
          :activities => <Activities/>
        }
      </tabs.Panel>
    </main>
    <OpenForm/>
    <dialog.ConfirmDialog/>
    <toasts.ToastList/>
    <tooltips.Tooltips/>
  </div>
}

fn run(shortcut: Shortcut) {
  match shortcut {
    :undo => plan.step_back()
    :redo => plan.step_forward()
    :put_down => focus.put_down()
  }
}
