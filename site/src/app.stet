// A console for rehearsing the opening of a festival sale.
import widgets/dialog
import widgets/toasts
import widgets/tooltips
import ./bookmark
import ./commands
import ./ledger
import ./own_nights
import ./rehearsal
import ./replay
import ./report
import ./sale { Sale }
import ./shop { Shop }
import ./views/batch_buttons { LetInButton }
import ./views/debrief { Debrief }
import ./views/feature_panel { FeaturePanel }
import ./views/floor { Floor }
import ./views/gate_panel { GatePanel }
import ./views/help { Help }
import ./views/ledger_panel { LedgerPanel }
import ./views/log_panel { LogPanel }
import ./views/slowdown_panel { SlowdownPanel }
import ./views/top_bar { TopBar }
import ./views/wave_chart { WaveChart }

// Only the gate's batch buttons let anyone in by hand.
claim never uses rehearsal.let_in except [LetInButton]

// Only these panels and the keys make new moves for the engineer. So nothing in the background
// can get around the limit by raising it, or release the gate.
claim never uses rehearsal.make except [GatePanel, FeaturePanel, SlowdownPanel, commands.press]

// There's no other way into the shop.
claim never uses Shop.enter except [
  // Each of these has a claim about whom it admits.
  rehearsal.let_in,
  Sale.step,
  rehearsal.make,
  replay.rewound,
  replay.moved_to,
  // This has none. That it brings back just what was saved is only tested.
  bookmark.saved_sale,
  // These return only figures, so they can't change the sale.
  report.hands_off,
  report.without_gate,
  report.appraise,
]

// Deleting a night asks first.
claim before own_nights.delete(_) { dialog.confirm returned true }

view Page() {
  <div class="app dark" on.keydown={commands.press(event)}>
    <TopBar/>
    <main>
      <Floor/>
      if rehearsal.is_over { <Debrief/> } else { <Controls/> }
    </main>
    if commands.shows_help { <Help/> }
    <dialog.ConfirmDialog/>
    <toasts.ToastList/>
    <tooltips.Tooltips/>
  </div>
}

view Controls() {
  <div class="band"><WaveChart/><GatePanel/></div>
  <div class="band roomy"><FeaturePanel/><SlowdownPanel/></div>
  <div class="band">
    <LedgerPanel savings={ledger.savings(rehearsal.sale.history, rehearsal.checkout)}/><LogPanel/>
  </div>
}
