// The fields for a wood and a section, which the forms for boards and for pieces share.
import editing { Draft }
import text_search
import widgets/combobox
import ../../share/timber { Stock }
import ../../src/rack
import ./layout { Field }

// Picking a stock that the rack already has fills in all three fields.
pub view StockFields(edit stock: Draft<Stock>) {
  live known = Server.rack.stocks()
  live offered = (@known else []).filter(it => text_search.contains(it.label(), @stock.wood.text()))

  <div class="long">
    <label>
      "Wood"
      <combobox.Combobox
        text={@stock.wood.text()}
        options={@offered}
        no_options=""
        form-part={edit @stock.wood}
        on.input={editing.enter(edit @stock.wood, value)}
        on.pick={@stock.set(value)}
      >
        view row(option) { {option.label()} }
      </combobox.Combobox>
    </label>
  </div>
  <Field label="Thickness" inputmode="numeric" placeholder="mm" value={edit @stock.thickness}/>
  <Field label="Width" inputmode="numeric" placeholder="mm" value={edit @stock.width}/>
}
