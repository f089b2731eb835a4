// A console for rehearsing the opening of a festival sale.
import widgets/dialog
import widgets/toasts
import widgets/tooltips
import ./commands
import ./ledger
import ./rehearsal
import ./views/debrief { Debrief }
import ./views/feature_panel { FeaturePanel }
import ./views/floor { Floor }
import ./views/gate_panel { GatePanel }
import ./views/help { Help }
import ./views/ledger_panel { LedgerPanel }
import ./views/log_panel { LogPanel }
import ./views/slowdown_panel { SlowdownPanel }
import ./views/top_bar { TopBar }
import ./views/wave_chart { WaveChart }

view Page() {
  <div class="app dark" on.keydown={commands.press(event)}>
    <TopBar/>
    <main>
      <Floor/>
      if rehearsal.is_over { <Debrief/> } else { <Controls/> }
    </main>
    if commands.shows_help { <Help/> }
    <dialog.ConfirmDialog/>
    <toasts.ToastList/>
    <tooltips.Tooltips/>
  </div>
}

view Controls() {
  <div class="band"><WaveChart/><GatePanel/></div>
  <div class="band roomy"><FeaturePanel/><SlowdownPanel/></div>
  <div class="band"><LedgerPanel savings={ledger.savings(rehearsal.sale.history)}/><LogPanel/></div>
}
