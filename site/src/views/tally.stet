// How much each driver has done.
import fields
import extra/data_table
import ../plan
import ../rules/roster { DriverId }
import ../rules/turns
import ./colors

data Row { id: Int, driver: Text, family: Text, earlier: Int, this_week: Int, total: Int }
Row is fields.Fields

pub view Tally() {
  live rows = turns.in_turn(plan.pool).map(id => row_for(id))
  live most = max(1, @rows.map(row => row.total).max() else 0)
  live columns = [
    data_table.column("driver", "Driver"),
    data_table.column("family", "Family"),
    data_table.column("earlier", "Earlier weeks", numeric: true),
    data_table.column("this_week", "This week", numeric: true),
    data_table.column("total", "In all"),
  ]
  live table = data_table.table(@rows, row => "{row.id}", @columns)

  <div class="stack tally">
    <header class="screen-title">
      <hgroup>
        <h2>"Whose turn"</h2>
        <p>
          "Each direction counts as one drive. The board proposes the free driver who has the fewest."
        </p>
      </hgroup>
    </header>
    <div class="panel">
      <data_table.Table table={@table} label="Drives" empty="There are no drivers yet.">
        view cell(row, field) {
          if field == "total" {
            <span class="total {colors.of_driver(DriverId(row.id))}">
              <strong>"{row.total}"</strong>
              <span class="gauge">
                <span style.width="{F64(row.total) * 100.0 / F64(@most)}%"></span>
              </span>
            </span>
          } else {
            "{@table.cell_text(row, field)}"
          }
        }
      </data_table.Table>
      if @table.page_count > 1 { <data_table.Footer table={@table}/> }
    </div>
  </div>
}

fn row_for(id: DriverId) -> Row {
  driver = plan.roster.drivers[id]
  Row {
    id: Int(id),
    driver: driver.name,
    family: plan.roster.families[driver.family].name,
    earlier: driver.earlier_drives,
    this_week: turns.drives_this_week(plan.pool, id),
    total: turns.drives(plan.pool, id),
  }
}
