// The pieces that a job needs.
import calls
import fields
import icons { Icon }
import extra/data_table
import widgets/dialog
import ../../share/names { isolated }
import ../../src/parts { ListedPart }
import ./layout { SeatBadge }
import ./paper { PaperTable }
import ./part_forms { EditPartDialog, NewPartForm }
import ./saw_warning { send_or_ask }

data Row {
  id: Text,
  name: Text,
  stock: Text,
  length: Int,
  quantity: Int,
  cut_count: Int,
  is_seat: Bool,
}

Row is fields.Fields

fn Row.new(part: ListedPart) -> Row {
  order = part.order
  Row {
    id: part.id,
    name: isolated(order.name),
    stock: order.stock.label(),
    length: order.length,
    quantity: order.quantity,
    cut_count: part.cut_count,
    is_seat: order.is_seat,
  }
}

pub view CuttingList(job: Int, parts: List<ListedPart>, may_edit: Bool) {
  var edited_id: Text? = none
  live rows = parts.map(part => Row(part))
  live columns = [
    data_table.column("name", "Piece"),
    data_table.column("stock", "Wood and section"),
    data_table.column("length", "Length"),
    data_table.column("quantity", "Needed"),
    data_table.column("cut_count", "Cut"),
    data_table.actions_column("Changes", width: 96),
  ]
  live table = data_table.table(@rows, row => row.id, @columns)

  <div class="stack screen-only">
    if may_edit { <NewPartForm job={job} latest={parts.last()}/> }
    <data_table.Table table={@table} label="Pieces" empty="No pieces have been entered yet.">
      view cell(row, field) {
        if field != "actions" {
          <PartCell table={@table} row={row} field={field}/>
        } else if may_edit and parts.first_where(it => it.id == row.id) is some(part) {
          <span class="part-buttons">
            <PartButtons part={part} on.edit={@edited_id = part.id}/>
          </span>
        }
      }
    </data_table.Table>
    if @table.page_count > 1 { <data_table.Footer table={@table}/> }
  </div>
  <PaperTable table={@table}>
    view cell(row, field) { <PartCell table={@table} row={row} field={field}/> }
  </PaperTable>
  if parts.first_where(it => it.id == @edited_id) is some(part) {
    <EditPartDialog part={part} on.close={@edited_id = none}/>
  }
}

view PartCell(table: data_table.table<Row>, row: Row, field: Str) {
  match field {
    "name" => <span class="row">
      <strong>{row.name}</strong> if row.is_seat { <SeatBadge/> }
    </span>
    "length" => "{row.length} mm"
    else => "{table.cell_text(row, field)}"
  }
}

view PartButtons(part: ListedPart, on.edit) {
  live name = isolated(part.order.name)
  live decision = calls.deciding_on(part)

  <button class="ghost icon small" aria-label="Edit {@name}" on.click={on.edit()}>
    <Icon name={icons.pencil}/>
  </button>
  if part.cut_count == 0 {
    <button
      class="ghost icon small"
      aria-label="Remove {@name}"
      on.click={
        if await dialog.confirm(
          "Remove {@name} from the job?",
          accept: "Remove",
          is_destructive: true,
        ) {
          _ = await send_or_ask(accepted => await Server.parts.remove(@decision.seen, accepted))
        }
      }
    >
      <Icon name={icons.x}/>
    </button>
  }
}
