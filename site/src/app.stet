// A console for rehearsing the opening of a festival sale.
import widgets/dialog
import widgets/tooltips
import ./views/floor { Floor }
import ./views/top_bar { TopBar }
import ./views/wave_chart { WaveChart }

view Page() {
  <div class="console dark">
    <TopBar/>
    <main>
      <Floor/>
      <WaveChart/>
    </main>
    <dialog.ConfirmDialog/>
    <tooltips.Tooltips/>
  </div>
}
