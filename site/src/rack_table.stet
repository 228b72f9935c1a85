// The table of boards, to sort, filter and search.
import fields
import extra/data_table { DataTable }
import ../../share/names { isolated }
import ../../share/timber
import ../../src/rack { RackBoard }
import ./drawing { Plank }
import ./layout { ReservedBadge }
import ./paper { PaperTable }

data Row {
  number: Int,
  mark: Text,
  wood: Text,
  section: Text,
  length: Int,
  place: Text,
  is_reserved: Bool,
  use: Text,
}

Row is fields.Fields

fn Row.new(board: RackBoard) -> Row {
  Row {
    number: board.number,
    mark: timber.mark(board.number),
    wood: isolated(board.stock.wood),
    section: board.stock.section(),
    length: board.length,
    place: isolated(board.place),
    is_reserved: board.is_reserved,
    use: if board.is_reserved { "Seats" } else { "Anything" },
  }
}

pub view RackTable(boards: List<RackBoard>) {
  var at_least: Int? = none
  live rows = boards.filter(board => board.length >= (@at_least else 0)).map(board => Row(board))
  live scale = boards.map(board => board.length).max() else 1
  live columns = [
    data_table.column("mark", "Board"),
    data_table.column("wood", "Wood", filter: true, cell_class: "wide-only"),
    data_table.column("section", "Section", filter: true, cell_class: "wide-only"),
    data_table.column("length", "Length", cell_class: "card-top"),
    data_table.column("drawing", "To scale", cell_class: "drawing-cell", has_data: false),
    data_table.column("use", "Kept for", filter: true, cell_class: "wide-only"),
    data_table.column("place", "Where", cell_class: "wide-only"),
  ]

  live table =
    data_table.table(@rows, row => row.mark, @columns, default_sort: "wood,section,-length")

  <PaperTable table={@table}>
    view cell(row, field) {
      <BoardCell table={@table} row={row} field={field} scale={@scale}/>
    }
  </PaperTable>
  <div class="screen-only">
    <DataTable table={@table} label="Boards" empty="No board is that long." class="rack">
      view filters() {
        <input
          class="at-least"
          inputmode="numeric"
          aria-label="At least this long"
          placeholder="At least … mm"
          value={edit @at_least}
        />
      }
      view cell(row, field) {
        <BoardCell table={@table} row={row} field={field} scale={@scale}/>
      }
    </DataTable>
  </div>
}

view BoardCell(table: data_table.table<Row>, row: Row, field: Str, scale: Int) {
  match field {
    "mark" => {
      <a class="row-link mark" href="/boards/{row.number}">{row.mark}</a>
      <span class="narrow-only screen-only brief">
        " {row.wood} {row.section}"
        if not row.place.is_blank() { " · {row.place}" }
        if row.is_reserved { " · for seats" }
      </span>
    }
    "length" => "{row.length} mm"
    "drawing" => <Plank
      wood={row.wood}
      length={row.length}
      scale={scale}
      is_reserved={row.is_reserved}
    />
    "use" => if row.is_reserved { <ReservedBadge label="Seats"/> }
    else => "{table.cell_text(row, field)}"
  }
}
