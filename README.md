# Festival Sale Waiting Room

A console for rehearsing the opening of a festival sale. Simulated shoppers leave a waiting room, browse cheaply for about three minutes, and then reach the costly payment step in a wave. The console projects that wave from everyone inside, sets the admission rate, and gives up optional features to make room.

It's a web page with no server, written in Stet. Stet's pages are experimental, and this one has only been tried in Chromium.

    stet run --watch    # serves it at http://127.0.0.1:8080, and needs Node 22.15 or later
    stet test           # a few of the page tests need Chromium
    stet prove

## How to use it

Pick one of three nights and open the doors. The half hour takes a minute and a half at the usual speed.

- **Run the clock.** Pause, step, skip to the end, or go back a minute and try something else.
- **Work the gate.** Hold it, move the limit, or let a batch in by hand. Pointing at a batch shows the wave that it would make.
- **Inject slowdowns.** Each night brings some of its own too.
- **Switch features off.** Each saves some load and puts some buyers off. The console does this too, unless you tell it not to, and leaves alone any that you've switched.

The debrief reports the completed orders beside what the console gets on its own, and what a shop with no waiting room gets. It finds what each sacrifice saved by replaying the same crowd with and without it. Press `?` for help and the keys.

Your best result on each night is kept in the browser. A rehearsal that's under way is lost on a reload.

## The rules, and what's proved

1. **Shoppers are admitted in the order they joined.** It's proved that the line stays in that order, that admitting takes exactly its front, and that nobody who is still waiting has been passed over. That covers admissions by hand too. A shopper who gives up just leaves the line. (`line.stet`)
2. **Nobody new is admitted automatically while the projected checkout load exceeds its limit.** It's proved that no tick admits anyone while any part of the projection is over the limit, or while the gate is held, and that the only other move that admits anyone is letting them in by hand. It's also proved that the projection stays within the limit once the newcomers' expected load is added to it. That the projection is right, and that the console keeps checkout busy, are only tested. (`sale.stet`, `gate.stet`)
3. **A feature is never switched off while another running feature depends on it.** It's proved that whatever a running feature depends on is running too, whoever does the switching, and that a switch is refused only when it would break that. (`features.stet`)

It's also proved that the debrief's five endings add up to the number who joined. (`report.stet`)

Everything else is only tested: the shoppers' behavior, which features the console chooses, the savings, the replays, and all that the page shows. Panics aren't ruled out by proof.

**The projection is an expectation, and a real tick can be well off it.** On the three nights with no moves, looking one tick or three minutes ahead while prices stay the same, it misses by about 3% of capacity on average, and by up to 15%. It leans neither way. So under the usual limit of 85%, the real load reaches 96% with nothing going wrong, and under a limit of 95% it can pass capacity.

## Where the brief was silent

- "Automatically" is taken to mean that the engineer may override the limit by hand. The debrief's shop with no waiting room is a replay in which everyone is let in that way.
- "Pauses" could mean the clock or the gate, so both can be paused.
- A feature can't be switched on while something that it needs is off.
- The projection assumes that present costs will last, since the console can't know when a slowdown will end. It counts a stuck payment once, so a real overload is worse than its projection.
- The doors close after half an hour, and those inside may finish.
- The costs and habits are made up, and a night has no luck in it: the same moves always give the same result.

## The code

In site/src, the rules are plain functions with no page in them.

| Files | What they do |
|-|-|
| `line`, `gate`, `features` | keep the three rules |
| `nights`, `habits`, `costs`, `shop`, `clock` | simulate the crowd and the shop |
| `forecast`, `autopilot` | project the wave, and choose sacrifices |
| `sale`, `moves` | put those together, a tick or a move at a time |
| `ledger`, `replay`, `report` | work out what was saved |
| `scene`, `wave`, `wording` | prepare the pictures and the sentences |
| `rehearsal`, `records`, `commands` | hold the page's state |
| `app`, `views/` | draw it |

The page uses Stet's look, icons, data table, dialogs, toasts, tooltips and shortcuts. It leaves out extra/tree_view for the features, because one of them depends on two others, so they don't form a tree. Stet has no part for charts, so those are drawn here.
