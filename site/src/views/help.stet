import widgets/dialog
import widgets/shortcuts
import ../autopilot { long_wait }
import ../clock { tick_seconds, ticks_a_minute }
import ../commands
import ../moves { max_least_rate }
import ../shop { payment_tries }
import ../wording { in_words }

pub view Help() {
  <dialog.Dialog class="help" aria-label="How it works" on.close={commands.close_help()}>
    <h2 tabindex="-1" autofocus>"How it works"</h2>
    <p>
      "Shoppers browse cheaply for about three minutes, and then most of them pay, which is costly. "
      "So the console doesn't go by the load now. It projects the load of everyone inside, and admits at a pace that keeps that under your limit. "
      "Past capacity, payments get stuck, and fail after {in_words(payment_tries * tick_seconds)} seconds. "
      "Their retries make a real overload worse than its projection."
    </p>
    <p>
      "The console's own pace is cautious. To keep the line moving, set “Admit at least” to as many as {max_least_rate.with_commas()} shoppers a minute. "
      "The console then admits whichever is more, but only as many as fit under your limit, and nobody while you hold the gate. "
      "Batches by hand don't count toward it, and a shortfall isn't made up later."
    </p>
    <p>
      "Switching a feature off makes room, but puts some buyers off. "
      "The console gives up minor features once the wait reaches {in_words(long_wait / ticks_a_minute)} minutes, and any feature in an overload. "
      "It leaves alone those that you've switched yourself. With better timing, you can beat it."
    </p>
    <h3>"Three rules always hold"</h3>
    <ol>
      <li>"Shoppers are admitted in the order they joined."</li>
      <li>"Nobody is admitted automatically while the projected load exceeds the limit."</li>
      <li>"A feature is never switched off while a running feature depends on it."</li>
    </ol>
    <h3>"Keys"</h3>
    <shortcuts.Sheet commands={commands.all}/>
    <button class="primary" on.click={commands.close_help()}>"Back to the console"</button>
  </dialog.Dialog>
}
