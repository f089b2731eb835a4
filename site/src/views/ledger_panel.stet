// The running account of each sacrifice.
import extra/data_table
import ../clock
import ../ledger { Saving }
import ../rehearsal

const columns = [
  data_table.column("feature", "Feature", sortable: false),
  data_table.column("ticks_off", "Off for", numeric: true),
  data_table.column("load_saved", "Load saved", numeric: true),
  data_table.column("room_made", "Room made", numeric: true),
  data_table.column("put_off", "Buyers put off", numeric: true),
]

pub view LedgerPanel() {
  live savings = ledger.savings(rehearsal.sale.history)
  live table = data_table.table(@savings, saving => saving.feature.name, columns)

  <section class="panel" aria-label="Savings">
    <header>
      <h2>"What each sacrifice has saved"</h2>
    </header>
    <data_table.Table
      table={@table}
      label="Savings so far"
      empty="No feature has been off yet."
      class="savings"
    >
      view cell(saving, field) { {cell_text(saving, field)} }
    </data_table.Table>
    <small class="footnote">
      "Load saved is a share of capacity, averaged over the time off. "
      "Room made is the same work counted in visits. Buyers put off is an estimate."
    </small>
  </section>
}

fn cell_text(saving: Saving, field: Str) -> Text {
  match field {
    "feature" => saving.feature.label
    "ticks_off" => clock.span(saving.ticks_off)
    "load_saved" => "{saving.load_saved / 10}.{saving.load_saved % 10}%"
    "room_made" => saving.room_made.with_noun("visit")
    else => saving.put_off.with_commas()
  }
}
