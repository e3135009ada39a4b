// A table of every night so far.
import extra/data_table { column }
import widgets/dialog

import ../game
import ../rules/units { grams_text }
import ./balance { Balance }

pub view Books(on.close) {
  live columns = [
    column("day", "Day", width: 72),
    column("stacked", "Stacked", numeric: true),
    column("served", "Kebabs", numeric: true),
    column("wasted", "Discarded", numeric: true),
    column("profit", "Profit", numeric: true),
  ]
  live table =
    data_table.table(game.career.books, entry => "{entry.day}", @columns, is_paged: false)

  <dialog.Dialog class="reading" aria-label="The books" on.close={on.close()}>
    <h2>"The books"</h2>
    <data_table.Table
      table={@table}
      label="Nights"
      empty="Your first night will be entered here."
      style.max-height="55vh"
    >
      view cell(entry, field) {
        match field {
          "stacked" => "{grams_text(entry.stacked)}"
          "wasted" => "{grams_text(entry.wasted)}"
          "profit" => <Balance cents={entry.profit}/>
          else => "{@table.cell_text(entry, field)}"
        }
      }
    </data_table.Table>
    <div class="buttons"><button on.click={on.close()}>"Done"</button></div>
  </dialog.Dialog>
}
