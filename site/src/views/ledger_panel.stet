// The account of each sacrifice. Once the sale is over, it has the results of the replays too.
import extra/data_table
import ../clock
import ../ledger { Saving }

pub view LedgerPanel(savings: List<Saving>, is_final: Bool = false) {
  live columns = [
    data_table.column("feature", "Feature", sortable: false),
    data_table.column("ticks_off", "Off for", numeric: true),
    data_table.column("load_saved", "Load saved", numeric: true),
    data_table.column("room_made", "Room made", numeric: true),
    data_table.column("put_off", "Buyers put off", numeric: true),
    data_table.column("failures_avoided", "Failures avoided", hidden: not is_final, numeric: true),
    data_table.column("orders_saved", "Orders saved", hidden: not is_final, numeric: true),
  ]
  live table = data_table.table(savings, saving => saving.feature.name, @columns)

  <section class="panel" aria-label="Savings">
    <header>
      <h2>"What each sacrifice saved"</h2>
    </header>
    <data_table.Table
      table={@table}
      label="Savings"
      empty="No feature has been off."
      class="savings"
    >
      view cell(saving, field) { <Cell saving={saving} field={field}/> }
    </data_table.Table>
    <small class="footnote">
      "Load saved is a share of capacity, averaged over the time off. "
      "Room made is the same work counted in visits. Buyers put off is an estimate. "
      if is_final {
        "Orders saved and Failures avoided compare two replays: one keeps on what the feature needs, and the other keeps on the feature too. "
        "Both repeat your moves, except any that switches or hands back a kept feature, and skip one that's refused. "
        "In both, the console chooses afresh, as your settings allow, and never gives up a kept feature. "
        "Sacrifices overlap, so they don't add up."
      }
    </small>
  </section>
}

view Cell(saving: Saving, field: Str) {
  match field {
    "feature" => "{saving.feature.label}"
    "ticks_off" => "{clock.span(saving.ticks_off)}"
    "load_saved" => "{saving.load_saved / 10}.{saving.load_saved % 10}%"
    "room_made" => "{saving.room_made.with_noun("visit")}"
    "put_off" => "{saving.put_off.with_commas()}"
    "failures_avoided" => <Gain amount={saving.failures_avoided}/>
    else => <strong><Gain amount={saving.orders_saved}/></strong>
  }
}

view Gain(amount: Int?) {
  match amount {
    none => "…"
    some(0) => "0"
    some(gain) if gain > 0 => <span class="success">"+{gain.with_commas()}"</span>
    some(loss) => <span class="danger">"−{loss.abs().with_commas()}"</span>
  }
}
