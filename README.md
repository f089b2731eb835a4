# Festival Sale Waiting Room

A console for rehearsing the opening of a festival sale. Simulated shoppers leave a waiting room, browse cheaply for about three minutes, and then reach the costly payment step in a wave. The console projects that wave from everyone inside, sets the admission rate, and gives up optional features to make room.

It's a web page with no server, written in Stet. Stet's pages are experimental, and this one has only been tried in Chromium.

    stet run --watch    # serves it at http://127.0.0.1:8080, and needs Node 22.15 or later
    stet test           # a few of the page tests need Chromium
    stet prove

## How to use it

Pick one of three nights, or describe your own, and open the doors. The half hour takes a minute and a half at the usual speed.

- **Run the clock.** Pause, step, skip to the end, or go back a minute and try something else. At any one width, each button keeps its place and size all night, and the top bar fits any screen from 320 pixels up.
- **Work the gate.** Hold it, set a least rate, move the limit, or let a batch in by hand. Pointing at a batch shows the wave that it would make. On a touch screen, drag the limit sideways or tap it. A swipe that scrolls the page changes nothing.
- **Read the wave.** Point at a bar for its time and load, or tab to the chart and use the arrow keys.
- **Inject slowdowns.** Each night brings some of its own too.
- **Switch features off.** Each saves some load and puts some buyers off. The console does this too, unless you tell it not to, and leaves alone any that you've switched. A switch that's refused says why, and offers to switch the whole chain. That goes after ten seconds, or as soon as the sale ends, starts over, goes back a minute or changes night.

The debrief reports the completed orders beside what the console gets on its own, and what a shop with no waiting room gets. Press `?` for help and the keys.

Your best result on each night is kept in the browser, and so is the rehearsal. A reload comes back to the same moment, paused, and a new tab takes up the rehearsal that was saved last. If a saved rehearsal ended the night's own trouble, it opens without that move, and without any injection of the same slowdown while the trouble lasted. Best results stay as they were saved.

## What a sacrifice saved

"Orders saved" and "Failures avoided" are the difference between two nights that you could really play. They compare two replays: one keeps on what the feature needs, and the other keeps on the feature too.

- Both repeat your moves, except any that switches or hands back a kept feature, and skip one that's refused.
- A batch is repeated as the button that you pressed, so "Everyone" lets in the replay's whole line. A rehearsal that an older page saved has only the number who came in, and repeats that.
- In both, the console chooses afresh, as your settings allow, and never gives up a kept feature.
- So a sacrifice is compared with never making it. It can save orders on a night that still ends behind the console on its own, which may have made it at a better time.

## Keeping the line moving

The console's own pace is cautious, and on a small checkout it can round down to nobody. "Admit at least" asks for more, in shoppers a minute.

- It's a whole number from 0 to 6,000, with or without a thousands comma. It starts at 0, and can be changed until closing.
- It takes effect on Enter, or on leaving the field. Anything else is refused with its reason, and the setting stays as it was. Typing sets off none of the page's keys.
- In a step, the console admits its own pace or a sixth of this number, rounded up, whichever is more. It admits fewer only if the line is shorter, or if no more fit under the limit. A held gate stays held, and a closed one closed.
- Batches by hand don't count toward it, and a shortfall is never made up later.
- The gate and the floor show the rate that results. When the setting has raised it, the gate says "That's the least that you asked for." When the limit holds it below the setting, the gate says that instead.
- The gate says "Shut: at the limit" only when not even one more shopper fits. If one would, but the console's own pace is nobody, it says "Shut: no steady pace", and any least rate admits them.
- Each change is logged. Entering the same number again isn't a change.
- It's kept through a reload, going back and choosing another night, each change at its own time. Starting over puts it back to 0.
- The replays for the savings repeat it. The debrief's two rivals don't use it.

## A night of your own

Before the doors open, "New night" opens a form. Numbers are whole, with or without thousands commas.

| Field | What it takes |
|-|-|
| Name | 1 to 30 characters once trimmed, unlike any other night's, ignoring case |
| At the door | 0 to 100,000 shoppers |
| Arrivals each minute | 1 to 30 numbers from 0 to 20,000, between spaces, tabs or line breaks. The last repeats until closing. The whole crowd, door included, must be 1 to 100,000 |
| Payments a second | 1 to 100. It's checkout's capacity with every feature on, no slowdown and nobody browsing. The three nights have 15.625 |
| Buyers | 5 to 95% of shoppers, with every feature on. The three nights have 63.3% |
| Trouble | Up to six slowdowns, each at a whole minute from 20:00 to 20:29. Two of one kind must be at least three minutes apart |

- After N of a minute's six steps, N sixths of its arrivals have joined, rounded down. Everyone has joined by 20:29:50.
- With features off, the three nights' buyers per thousand are scaled to this night's, rounded down.
- Trouble at 20:00 is under way before the first step. Choosing a night keeps your settings, but never another night's trouble.
- Everything else works as on the three nights, with this night's capacity and buyers.
- The browser keeps up to six. Each can be edited or deleted before the doors open. Renaming keeps its best, and any other change clears it.
- A rehearsal that has started keeps its figures, whatever another tab does to its night. Its result counts as a best only if the night still has those figures. Before the doors open, and on starting over, a tab has the night as it now stands, or Lantern Night if it's gone.
- A saved night that can't be read, or breaks these limits, is left out, and the others stay.

## The rules, and what's proved

The proofs cover the three nights and every night that can be described. A step is ten seconds of the sale, and a move is anything that you or the console does to it.

**1. Shoppers are admitted in the order they joined.** (`line.stet`, `shop.stet`, `sale.stet`)

- Proved: shoppers enter the shop in the order they joined, by hand too. Nobody is sent away before their patience has run out, and nobody gets in ahead of someone who joined earlier and hadn't yet given up.

**2. Nobody new is admitted automatically while the projected checkout load exceeds its limit.** (`sale.stet`, `gate.stet`, `forecast.stet`, `app.stet`)

- Proved: whatever the least rate, a step admits nobody while any part of the projection is over the limit, or while the gate is held. Those whom it does admit don't take the projection over the limit. A step never changes the limit or releases the gate.
- Proved: the projection adds up the expected cost of every shopper who is browsing, with the whole of their likely payment, and one more try for each stuck payment.
- Proved: during a rehearsal, only a batch button lets anyone in by hand. Only the keys and the panels for the gate, the features and the slowdowns make new moves in your name, so the running clock makes none. Changing the night lets nobody in.
- Only tested: that the costs follow the features and slowdowns, that shoppers behave as the projection expects, and that the console's own pace admits anyone at all and keeps checkout busy.
- Only tested: that those panels act only when you use them, and that a batch takes an ordinary press (a click, a tap, Enter or Space) and comes in once.

**3. A feature is never switched off while another running feature depends on it.** (`features.stet`, `sale.stet`)

- Proved: whatever a running feature depends on is running too, whoever does the switching. While the sale lasts, a switch is refused only when it would break that.
- Proved: the dependencies are just these. Review photos need Reviews, and Review videos need Review photos. Suggestions need Reviews and Live stock, and Bundles need Suggestions. Delivery dates need Live stock, and Gift wrap needs Delivery dates.
- Only tested: switching a whole chain, and that an offer to do so changes only the sale that it was made for.

**The console admits the least rate, as far as the limit has room.** (`sale.stet`, `gate.stet`)

- Proved: a step admits the console's own pace or a sixth of the least rate, rounded up, whichever is more. While the gate is open and not held, it admits fewer only if the line is shorter or no more fit under the limit.
- Proved: the check behind "Shut: at the limit" finds no room just when one more shopper wouldn't fit. Whenever it finds room, any least rate admits someone who's waiting at an open gate. Choosing the gate's words from it is only tested.
- Proved: the setting starts at 0, and changes only when it's set before closing.

**The night's own trouble lasts its full three minutes.** (`sale.stet`, `replay.stet`)

- Proved: once trouble has struck, it lasts three minutes or until the sale is over, whatever moves are made. That holds in a replay too, whatever was saved.
- Proved: any slowdown is gone when its countdown ends, before the console next chooses a feature.
- Only tested: that trouble strikes at the time that its night gives, that it slows the shop, and that any other slowdown can be injected and ended.

**A rehearsal keeps its figures, and a best belongs to the figures that earned it.** (`sale.stet`, `replay.stet`, `shelf.stet`)

- Proved: no step, move or replay changes a rehearsal's night.
- Proved of your own nights: a result becomes a best only of the night that it was played on, and only if that still has the same figures. Renaming keeps a best, and changing the figures clears it.
- Only tested: that the page records the right night and result, the three nights' bests, and that a tab follows an edit only before the doors open.

**No night outside the limits is played.** (`figures.stet`, `nights.stet`, `shelf.stet`)

- Checked whenever a night is made or read from storage: the limits on its figures, and the length of its name.
- Proved: at most six nights are kept, and the page deletes one only after a yes to its question.
- Only tested: that a valid night is accepted, that names differ, and that saving or deleting a night, or finding a bad one in storage, leaves the others alone.

**What a sacrifice saved is the difference between two nights that you could play.** (`replay.stet`, `sale.stet`, `rehearsal.stet`)

- Proved: a feature that a replay is told to keep is on in every step of it, whatever you or the console did. By rule 3, so is all that it needs.
- Proved: a move that's made is recorded just as it was asked for, so a batch keeps its size however few came in.
- Only tested: that the right features are kept, that your other moves are repeated, and that the two columns are the difference between two nights played by hand.

**The debrief accounts for everyone.** (`report.stet`)

- Proved: its five endings add up to the number who joined.

**What no proof covers.** Whatever isn't called proved above is only tested. That includes these, which several rules rely on:

- **The crowd:** who turns up, how long they'll wait, and who buys.
- **Reloading, going back and the debrief's replays:** that each repeats the right moves, once and at their own time. A replay is proved to keep the three rules, and going back never invents a new size of batch. Nothing proves that a reload brings back just what was saved, or adds no batch of its own.
- **The console's choice of features, and the figures for what each sacrifice saved.**
- **All that the page reads and shows:** the fields, the gate's reasons, the log, the charts and the debrief's figures. The floor's picture is only sampled at a few points.
- **Layout and touch:** that the top bar fits and keeps still, which is measured at 36 widths, and that a swipe makes no move. Touch is Chromium's emulation. That a finger which stops a coasting page doesn't set the limit was only checked by hand.

Tests also check the three rules at every step of whole nights, with random moves, through each night's trouble and past closing time.

The proofs don't rule out a panic, since whatever index or sum the compiler can't prove safe is checked as the page runs. Stet's proofs about pages are experimental.

**The limit bounds the projection, and the real load can be well above it.** On the three nights with no moves, the projection misses by about 3% of capacity on average, and by up to 15%, as long as no feature or slowdown changes meanwhile. It leans neither way. So under the usual limit of 85%, the real load there reaches 96% with nothing going wrong.

A higher limit, a least rate or a night of your own can take it past capacity with no slowdown at all. Under 85%, The Shout-out reaches 110% with a least rate of 3,000. A night with 70,000 at the door, 1,000 arrivals a minute and 30% buyers reaches 115% at 16 payments a second, and 153% at 1.

## What the owner has settled

1. **The engineer may not end the night's own trouble.** Nobody can click away a slow bank on the real night. While it lasts, its row says "Tonight's trouble" and has no button. If it strikes while the same slowdown is injected, it's the night's from then, for a full three minutes. Any other injected slowdown can still be ended.
2. **The limit may go up to 100%, and bounds the projection alone.** With no slowdown under way, the real load reaches 103% under a limit of 95%, and 109% under 100%.
3. **The console may bring a feature back up to 7 points over the limit,** since it then admits nobody until that has passed.
4. **A batch by hand ignores the limit, and doesn't ask first.**
5. **The projection doesn't use a slowdown's end,** since on the real night nobody knows it. So the gate can stay shut for a wave that will arrive after the slowdown has ended.
6. **"Admit at least" gives way to the limit, even where a high setting loses orders.** The console admits as many of them as fit under the limit, and nobody while the projection is over it. So the line can still slow down or stop, and the gate then says why. A high setting even stops it more often, since it takes all the room at once: on Lantern Night, nobody is admitted in 10 of the 180 steps with the setting at 0, in 27 at 1,200, and in 112 at 6,000.
7. **When two tabs edit one night, the last Save wins whole.** That puts back even the fields that it didn't change, and clears the best if the figures then differ.
8. **A blank cell in pasted arrivals is skipped,** so the later minutes move up. Type 0 for a minute with nobody.

## Where the brief was silent

- The debrief's shop with no waiting room is a replay in which everyone is let in by hand.
- "Pauses" could mean the clock or the gate, so both can be paused.
- A feature can't be switched on while something that it needs is off.
- The projection counts the last try of a payment that's stuck now, but not the retries of those that will get stuck later. So a real overload is worse than its projection.
- The console keeps to a steady pace, so it can leave people waiting though a few more would fit under the limit.
- Of the keys, only Step repeats while it's held down.
- The doors close after half an hour, and those inside may finish.
- Going back to 20:00:00, with nobody let in by hand, is before the doors open. So the tab then has its night as it now stands.
- A slowdown that's injected before opening is dropped on choosing a night that has it as trouble at 20:00, and doesn't come back with the next choice.
- The steady pace is in whole shoppers. So the smallest checkouts can admit nobody while slowdowns overlap, even with the shop empty, unless a least rate is set.
- A least rate that's refused stays in its field to be corrected, beside the setting that still stands. It's cleared when the doors close, or the sale starts over, goes back a minute or changes night.
- A name's characters are counted as a reader sees them, so an emoji or an accented letter is one.
- The form shows its problems from the first press of Save. Saving a night that another tab has just deleted brings it back, with no best.
- Putting the same troubles in another order isn't a change, and keeps the best.
- A dot is 1 shopper and a lantern 10 orders for an own crowd of up to 3,000, and they're 20 and 250 for one over 40,000.
- The costs and habits are made up, and a night has no luck in it: the same moves always give the same result.

## The code

In site/src, the rules are plain functions with no page in them.

| Files | What they do |
|-|-|
| `line`, `gate`, `features` | keep the three rules |
| `past` | keeps lists that only the proofs read |
| `nights`, `habits`, `costs`, `shop`, `clock` | simulate the crowd and the shop |
| `figures`, `draft`, `shelf` | describe a night of your own, read it from the form, and keep it |
| `forecast`, `autopilot` | project the wave, and choose sacrifices |
| `sale`, `moves` | put those together, a tick or a move at a time |
| `ledger`, `replay`, `report` | work out what was saved |
| `scene`, `wave`, `wording` | prepare the pictures and the sentences |
| `rehearsal`, `bookmark`, `records`, `own_nights`, `commands` | hold the page's state |
| `app`, `views/` | draw it |

The page uses Stet's look, icons, data table, dialogs, toasts, tooltips and shortcuts. It leaves out extra/tree_view for the features, because one of them depends on two others, so they don't form a tree. Stet has no part for charts, so those are drawn here. So is the figure under a bar, because a tooltip doesn't follow words that change.
