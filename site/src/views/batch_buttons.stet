// The buttons that let a batch in by hand, whatever the limit.
import ../moves { whole_line }
import ../rehearsal

table Batch | label: Str | count: u32 {
  small     | "250"      | 250
  large     | "1,000"    | 1000
  everyone  | "Everyone" | whole_line
}

pub view BatchButtons() {
  <div class="by-hand">
    <span>"Let in by hand"</span>
    for batch in Batch.all { <BatchButton batch={batch}/> }
    <small>"This ignores the limit. Point at a button to see its wave."</small>
  </div>
}

view BatchButton(batch: Batch) {
  <LetInButton
    count={batch.count}
    class="small"
    aria-label="Let in {batch.label}"
    disabled={not rehearsal.sale.can_let_in()}
    on.pointerenter={rehearsal.consider(batch.count)}
    on.focus={rehearsal.consider(batch.count)}
    on.pointerleave={rehearsal.consider(0)}
    on.blur={rehearsal.consider(0)}
  >
    {batch.label}
  </LetInButton>
}

// A claim in app.stet lets this view alone admit people by hand, so keep it to this one handler.
// No claim can tell a click from another event, so batch_buttons.tests tries each of the others.
pub view LetInButton(count: u32, children: view(), ...button) {
  <button ... on.click={rehearsal.let_in(count)}>children()</button>
}
