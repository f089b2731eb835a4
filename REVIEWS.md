# Reviews

## 2027-01-09, at 7461981

One small bug, in the gate's words. The brief's three rules held in everything that was tried.

### Bug: the gate blames the limit and a wave when the shop is empty

- **Input.** Describe a night with 20 at the door, arrivals of `0`, 1 payment a second, 95% buyers, and all three slowdowns at 20:00. Set the limit to 50%, leave "Admit at least" at 0, and step six times. This is the ticket's case 6.
- **Right answer.** Nobody is admitted, which the owner has settled. But the reason should be true: there is room, and the console's own pace has rounded down to nobody. The README says that when the line stops, the gate says why.
- **What it did.** The gate says "Shut: at the limit. There's no room until the wave passes." Beside it, the load is 0% and the chart says "Nobody is inside, so no load is projected". Enter 6,000 as the least rate, and the gate reads "Admitting 102 a minute" under the same limit. So the engineer is told to wait for a wave that doesn't exist, and the setting that would help says that it only works "as long as the limit has room".

### For the owner to decide

Each of these was seen, and may be what you want.

1. **Renaming from a form that was left open undoes another tab's edit, and erases its best.** Open "Edit" on a night with 4 payments a second. In a second tab, change it to 8 and finish a rehearsal. Back in the first, change only the name, and save. The night has 4 payments a second again and no best, with no warning.
2. **With no slowdown, the real load can pass capacity under the usual limit of 85%.** The README gave 96%, which is for the three nights with no moves. A night with 70,000 at the door, arrivals of `1,000`, 16 payments a second, 30% buyers and no trouble peaks at 115% with no moves, and at 153% with 1 payment a second. The Shout-out with a least rate of 3,000 reaches 110% at 20:29:10. No payment failed in these three.
3. **A high least rate stops the line more, and loses orders.** This is the README's open question. On Lantern Night, nobody is admitted in 98 of the 180 steps at 3,000, against 10 at 0, and the orders fall from 18,193 to 15,839. The field still says "Keeps the line moving", and the help doesn't warn of it.
4. **Reloading an idle tab replaces a closed tab's rehearsal.** Open two tabs, play the second to 20:05:00 and close it. Reload the first, which hasn't been touched. A new tab now opens at 20:00:00, and the rehearsal is gone.
5. **Two names can look the same, or blank.** "Lantern Night" typed with two spaces is accepted, and is listed just like the made-up night. So is a name that's only a zero-width space.
6. **At 320 pixels wide, the batch buttons jump** by up to 26 pixels as the gate's words change, and a click on one was lost that way. They kept still at 360 and wider.

### What was tried

All of it was on the built page in Chromium, apart from a sweep of 72 whole nights through the rules, over capacities, buyers and least rates.

- **The proved rules.** Random moves on the three nights and five own nights, for 1,640 steps, of which 800 were over the limit. Every step admitted the rate that was shown, and nobody when held or over the limit. The next ticket never went back, and no feature ran without what it needs. Each of 54 reloads and 73 goings back came to the same figures and log.
- **Edges.** Moves in the last step and after closing, trouble at 20:00 and 20:29, pasted and malformed arrivals, and names with markup, emoji or another case.
- **The largest crowds,** on the smallest and largest checkouts, with every feature off. They played at about 60 frames a second, and a reload, going back or the debrief took a second at most.
- **Doing things twice.** Double clicks, a held Enter, keys while a form is open or a slider has the focus, and a tap straight from the least rate's field to a batch.
- **Saved work.** Two tabs, leaving the site and coming back, and editing a night's troubles. Cutting the saved nights' text short by hand hides all of them without a word, but no ordinary use was found that does that.

No other browser and no real phone was tried.
