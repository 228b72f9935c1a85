// Printing. A data table draws one page of its rows, so paper gets a table of its own, with all of
// them. That's only drawn while printing, since a long one would slow the screen.
import browser
import fields
import icons { Icon }
import extra/data_table

var is_printing = false

task follow_printing {
  window.on_beforeprint(_ => @is_printing = true)
  window.on_afterprint(_ => @is_printing = false)
  await until false  // The listeners last as long as this task.
}

// The page can't be drawn during `Window.print`, so its beforeprint would come too late.
action print() {
  skip if running

  @is_printing = true
  await next_draw()
  Window.print()
}

pub view PrintButton() {
  <button class="ghost wide-only" on.click={print()}>
    <Icon name={icons.printer}/>"Print"
  </button>
}

// Goes beside a data table, which is kept off the paper by the class `screen-only`.
pub view PaperTable<T: fields.Fields + Owned + Copy>(
  table: data_table.table<T>,
  cell: view(T, Text),
) {
  live columns = table.visible_columns.filter(column => not column.is_actions)

  if @is_printing {
    <table class="paper">
      <thead>
        <tr>
          for column in @columns key column.field {
            <th class.number={column.numeric}>{column.label}</th>
          }
        </tr>
      </thead>
      <tbody>
        for i, row in table.matching_rows() key i {
          <tr>
            for column in @columns key column.field {
              <td class.number={column.numeric}>cell(row, column.field)</td>
            }
          </tr>
        }
      </tbody>
    </table>
  } else {
    // The browser can print a page whose script hasn't loaded yet.
    <p class="paper">"This list wasn't ready. Print it again."</p>
  }
}
