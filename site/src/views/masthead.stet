// The bar along the top of the page.
import icons { Icon }
import widgets/tabs
import ../focus { Screen }
import ../plan
import ./pool_menu { PoolMenu }

pub view Masthead() {
  <header class="masthead">
    <h1><span class="logo"><Icon name={icons.arrow_right_left}/></span>"There and Back"</h1>
    <tabs.Tabs
      id="screens"
      class="screens"
      aria-label="Screens"
      items={Screen.all}
      selected={focus.screen}
      on.select={focus.show_screen(value)}
    >
      view label(screen) { <ScreenIcon screen={screen}/> {screen.title} }
    </tabs.Tabs>
    <div class="tools">
      <PoolMenu/>
      <button
        class="ghost icon"
        aria-label="Undo"
        data-tip="Undo"
        disabled={not plan.history.can_undo()}
        on.click={plan.step_back()}
      >
        <Icon name={icons.undo_2}/>
      </button>
      <button
        class="ghost icon"
        aria-label="Redo"
        data-tip="Redo"
        disabled={not plan.history.can_redo()}
        on.click={plan.step_forward()}
      >
        <Icon name={icons.redo_2}/>
      </button>
    </div>
  </header>
}

view ScreenIcon(screen: Screen) {
  match screen {
    :board => <Icon name={icons.car}/>
    :lists => <Icon name={icons.clipboard_list}/>
    :boosters => <Icon name={icons.armchair}/>
    :turns => <Icon name={icons.scale}/>
    :families => <Icon name={icons.users}/>
    :activities => <Icon name={icons.calendar}/>
  }
}
