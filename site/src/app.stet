import icons { Icon }
import ./plan
import ./rules/week
import ./views/board { Board }

view Page() {
  <div class="page">
    <header class="masthead">
      <h1><span class="logo"><Icon name={icons.arrow_right_left}/></span>"There and Back"</h1>
      <span class="week">"Week of {week.date_text(plan.pool.monday)}"</span>
    </header>
    <main><Board/></main>
  </div>
}
