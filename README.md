# Festival Sale Waiting Room

This page lets a shop's duty engineer rehearse the opening of a festival sale. Simulated shoppers leave a waiting room, browse cheaply for about three minutes, and then reach the costly payment step in a wave. The console projects that wave from everyone inside, sets the admission rate, and gives up optional features to make room. You try to land more orders than it does on its own.

## Start it

The page is written in Stet, and has no server of its own. Serving it needs Node 22.15 or later, and a few tests need Chromium.

    stet run --watch    # serves it at http://127.0.0.1:8080
    stet test
    stet prove

## Rehearse a night

Pick one of three nights or describe your own, and press "Open the doors". The half hour takes a minute and a half at the usual speed. Press `?` for help and the keys.

The costs and habits are made up, and the same moves always give the same result. So you can follow this example in a browser that has nothing saved:

1. Choose **The Shout-out**.
2. Move **Limit on projected load** to 90%.
3. Switch **Review videos** off.
4. Press **Skip to the end**, the last button of the top bar.

The debrief says "18,372 orders completed", which is 1,060 more than the console's own 17,312. A shop with no waiting room gets 10,702, and 11,992 of its payments fail. Giving up Review videos saved 684 orders, and giving up Gift wrap, which the console chose, saved 789. Press **Rehearse again**, and the night shows "Best 18,372".

## The rules

A step is ten seconds of the sale, and a move is anything that you or the console does to it.

### The clock

- You can pause, step, skip to the end, or go back a minute and try something else. Of the keys, only Step repeats while it's held down.
- The doors close after half an hour, and those inside may finish.
- Going back to 20:00:00, with nobody let in by hand, counts as before the doors open.
- Choosing another night keeps your settings.
- The top bar fits any screen from 320 pixels up. At any one width, each of its buttons keeps its place and size all night.

### The gate and the limit

- **Shoppers are admitted in the order they joined.**
- **Nobody new is admitted automatically while the projected load exceeds its limit,** and those who are admitted never take it over.
- You can hold the gate while the clock runs. The console admits nobody through a held or closed gate.
- The limit goes from 50% to 100% of checkout's capacity. On a touch screen, drag it sideways or tap it. A swipe that scrolls the page changes nothing.
- The console keeps a cautious, steady pace in whole shoppers, so it can leave people waiting though a few more would fit. On the smallest checkouts, overlapping slowdowns can round that pace down to nobody, even with the shop empty.
- The gate and the floor show the rate, and when the line stops, the gate says why. It says "Shut: at the limit" only when not even one more shopper fits. If one would, but the pace is nobody, it says "Shut: no steady pace", and any least rate gets the line moving.
- A batch that you let in by hand ignores the limit, and doesn't ask first. Pointing at its button shows the wave that it would make.

### The least rate

"Admit at least" asks for more than the console's own pace, in shoppers a minute.

- It's a whole number from 0 to 6,000, with or without a thousands comma. It starts at 0, and can be changed until closing.
- In a step, the console admits its own pace or a sixth of this number, rounded up, whichever is more. When the setting has raised the rate, the gate says so.
- It admits fewer only if the line is shorter, or if no more fit under the limit, which the gate then says. That holds even where it loses orders. A high setting takes all the room at once, and so stops the line more often: on Lantern Night, nobody is admitted in 10 of the 180 steps at 0, in 27 at 1,200, and in 112 at 6,000.
- Batches by hand don't count toward it, and a shortfall is never made up later.
- It takes effect on Enter, or on leaving the field, and typing sets off none of the page's keys. Each change is logged, and the same number again isn't a change.
- Anything else is refused with its reason, and stays in the field beside the setting that still stands. It's cleared when the doors close, or the sale starts over, goes back a minute or changes night.
- A reload or going back keeps each change at its own time. Starting over puts the setting back to 0.

### The projection

- Point at a bar of the chart for its time and load, or tab to the chart and use the arrow keys.
- The projection doesn't use a slowdown's end, which nobody knows on the real night. So the gate can stay shut for a wave that will arrive after the slowdown has ended.
- It counts the last try of a payment that's stuck now, but not the retries of those that will get stuck later. So a real overload is worse than its projection.
- On the three nights with no moves, it misses by about 3% of capacity on average and by up to 15%, as long as no feature or slowdown changes meanwhile. It leans neither way.
- **The limit bounds the projection alone.** With no other moves, and no slowdown under way, the real load can still reach these peaks:

| Night | Limit | Real load |
|-|-|-|
| The three nights | 85%, the usual | 96% |
| The three nights | 95%, or 100% | 103%, or 109% |
| The Shout-out, with a least rate of 3,000 | 85% | 110% |
| 70,000 at the door, 1,000 arrivals a minute, 30% buyers, and 16 payments a second, or 1 | 85% | 115%, or 153% |

### Features

- Switching a feature off saves some load, and puts some buyers off.
- **A feature is never switched off while another running feature depends on it,** nor on while something that it needs is off.
- Review photos need Reviews, and Review videos need Review photos. Suggestions need Reviews and Live stock, and Bundles need Suggestions. Delivery dates need Live stock, and Gift wrap needs Delivery dates.
- A refused switch says why, and offers to switch the whole chain. The offer goes after ten seconds, or as soon as the sale ends, starts over, goes back a minute or changes night.
- The console switches features too, unless you tell it not to, and leaves alone any that you've switched. It may bring one back up to 7 points over the limit, since the gate then shuts until that has passed.

### Slowdowns

- You can inject a slowdown, which lasts three minutes unless you end it.
- A night's own trouble lasts its full three minutes, as nobody can click away a real slow bank. Its row says "Tonight's trouble", and has no button.
- If trouble strikes while the same slowdown is injected, it's the night's from then, for a full three minutes.
- Trouble at 20:00 is under way before the first step, and never follows you to another night. Choosing a night with such trouble drops your injection of the same slowdown, which doesn't come back with the next choice.

### The debrief

The debrief compares your orders with two rivals: the console on its own, and a shop with no waiting room, where everyone is let in by hand. Both face the slowdowns that you injected, and neither uses your least rate.

A sacrifice's "Orders saved" and "Failures avoided" are the difference between two nights that you could really play. One replay keeps on what the feature needs, and the other keeps on the feature too.

- Both repeat your moves, including the least rate, except any that switches or hands back a kept feature. They skip one that's refused.
- A batch is repeated as the button that you pressed, so "Everyone" lets in the replay's whole line.
- In both, the console chooses afresh, as your settings allow, and never gives up a kept feature.
- So a sacrifice is compared with never making it. It can save orders on a night that still ends behind the console on its own, which may have made it at a better time.

### A night of your own

Before the doors open, "New night" opens a form, which shows its problems from the first press of Save. Numbers are whole, with or without thousands commas.

| Field | What it takes |
|-|-|
| Name | It has 1 to 30 characters once trimmed, and is unlike any other night's, ignoring case. An emoji or an accented letter counts as one. |
| At the door | From 0 to 100,000 shoppers are already waiting. |
| Arrivals each minute | These are 1 to 30 numbers from 0 to 20,000, between spaces, tabs or line breaks. The last repeats until closing. A blank pasted cell is skipped, so type 0 for a minute with nobody. The whole crowd, door included, must be 1 to 100,000. |
| Payments a second | This is checkout's capacity, from 1 to 100, with every feature on, no slowdown and nobody browsing. The three nights have 15.625. |
| Buyers | From 5 to 95% of shoppers buy, with every feature on. The three nights have 63.3%. |
| Trouble | Up to six slowdowns strike, each at a whole minute from 20:00 to 20:29. Two of one kind must be at least three minutes apart. |

- After N of a minute's six steps, N sixths of its arrivals have joined, rounded down. Everyone has joined by 20:29:50.
- The night plays as the three do, with its own capacity and buyers. With features off, the three nights' buyers per thousand are scaled to this night's, rounded down.
- On the floor, a dot is 1 shopper and a lantern 10 orders for a crowd of up to 3,000. They're 20 and 250 for one over 40,000.
- The browser keeps up to six nights, which you can edit or delete before the doors open. One that can't be read, or breaks these limits, is left out, and the others stay.
- Renaming a night or reordering its troubles keeps its best, and any other change clears it.
- When two tabs edit one night, the last Save wins whole, even in the fields that it didn't change. Saving a night that another tab has just deleted brings it back, with no best.
- A rehearsal that has started keeps its figures, whatever another tab does to its night. Its result counts as a best only if the night still has those figures.
- Before the doors open, and on starting over, a tab has the night as it now stands, or Lantern Night if it's gone.

### What the browser saves

It saves your best result on each night, and the rehearsal. A reload comes back to the same moment, paused, and a new tab takes up the rehearsal that was saved last.

## What's proved, and what's only tested

The proofs cover the three nights and every night that can be described. They don't rule out a panic, since an index or a sum that the compiler can't prove safe is checked as the page runs.

**The order of admission** (`line`, `shop`, `sale`). It's proved that shoppers enter in the order they joined, by hand too. Nobody is sent away before their patience has run out, or passed over while they're still waiting. Who turns up, how long they'll wait and who buys are only tested.

**The limit** (`sale`, `gate`, `forecast`). It's proved that a step admits nobody while any part of the projection is over the limit or the gate is held, and never takes the projection over. Nor does it change the limit or release the gate. The projection is proved to count everyone who is browsing, with the whole of their likely payment, and one more try for each stuck payment. It's only tested that the costs follow the features and slowdowns, that shoppers behave as projected, and that the console's own pace admits anyone and keeps checkout busy.

**Moves in your name** (`app`, `rehearsal`). It's proved that during a rehearsal only a batch button lets anyone in by hand, and that changing the night lets nobody in. Only the keys and the panels for the gate, features and slowdowns make new moves for you, so the running clock makes none. It's only tested that those panels act only when you use them, and that a batch takes a click, a tap, Enter or Space, and comes in once.

**The least rate** (`sale`, `gate`). It's proved that a step admits just the number that's described above, and that the setting starts at 0 and changes only when it's set before closing. The check behind "Shut: at the limit" is proved exact, and whenever it finds room, any least rate admits someone who's waiting at an open gate. Choosing the gate's reason from it is only tested.

**Features** (`features`, `sale`). It's proved that whatever a running feature needs is running too, whoever switches, and that the dependencies are just those above. While the sale lasts, no switch is refused for any other reason. The console's choices, switching a whole chain, and that an offer changes only its own sale are only tested.

**Trouble** (`sale`, `replay`). It's proved that trouble lasts its three minutes or until the sale is over, whatever moves are made or were saved. Any slowdown is gone when its countdown ends, before the console next chooses a feature. It's only tested that trouble strikes on time and slows the shop, and that other slowdowns can be injected and ended.

**Nights and bests** (`sale`, `replay`, `shelf`, `app`). It's proved that no step, move or replay changes a rehearsal's night, that at most six nights are saved, and that deleting one takes a yes. An own night's best is proved to come only from a result on that night's figures, to outlast a renaming, and to go when they change. The limits on a night's figures and its name's length are checked whenever one is made or read. It's only tested that a valid night is accepted, that names differ, that one night's saving, deleting or damage leaves the others alone, and that a tab follows an edit only before opening. So are the three nights' bests, and that the page records the right night and result.

**Replays and the debrief** (`replay`, `sale`, `report`). It's proved that a replay keeps the three rules on order, the limit and features, and that a kept feature is on in every step, with all that it needs. A move is recorded as it was asked for, going back invents no size of batch, and the five endings add up to the number who joined. It's only tested that the right features are kept, that each move is repeated once and at its own time, and that the savings match two nights played by hand. Nothing proves that a reload brings back just what was saved, or adds no batch.

**Everything else is only tested,** including all that the page reads and shows. Tests also check those three rules at every step of whole nights, with random moves. The top bar is measured at 36 widths, and the floor's picture is sampled at a few points. Touch is Chromium's emulation, and that a finger which stops a coasting page doesn't set the limit was only checked by hand.

## Known limits

- Stet's pages and its proofs about them are experimental, and this one has only been tried in Chromium.
- Escape drops a filled-in form without asking.
- Two names can look alike, such as "Lantern Night" and the same with two spaces.
- Reloading an idle tab replaces the rehearsal that a closed tab saved.

## The code

In site/src, the rules are plain functions with no page in them. A file's tests are beside it, and helpers.tests has what they share.

| Files | What they do |
|-|-|
| `line`, `gate`, `features` | keep the three rules |
| `past` | holds lists that only the proofs read |
| `nights`, `habits`, `costs`, `shop`, `clock` | simulate the crowd and the shop |
| `figures`, `draft`, `numbers`, `shelf` | describe a night of your own, read what's typed, and save it |
| `forecast`, `autopilot` | project the wave, and choose sacrifices |
| `sale`, `moves` | put those together, a tick or a move at a time |
| `outlook` | works out what the gate will do next, and why |
| `ledger`, `replay`, `report` | work out what each sacrifice saved |
| `scene`, `wave`, `wording` | prepare the pictures and the sentences |
| `rehearsal`, `bookmark`, `records`, `own_nights`, `commands` | hold the page's state |
| `app`, `views/` | draw it |

Some copies are there to check the code, so don't merge them with it. They are the spec functions, the figures that claims and tests spell out, the second list of dependencies, and the tests' `Watcher`, `plain_` functions, `percent_text` and `rehearsed`.

The page uses Stet's look, icons, data table, dialogs, toasts, tooltips and shortcuts. It leaves out extra/tree_view for the features, because one of them depends on two others, so they don't form a tree. Stet has no part for charts, so those are drawn here. So is the figure under a bar, because a tooltip doesn't follow words that change.

## Rehearsals that an older page saved

- One that ended the night's own trouble opens without that move, and without any injection of the same slowdown while the trouble lasted. Bests stay as they were saved.
- One that has only the number who came in by hand, and not the button, repeats that number in its replays.
