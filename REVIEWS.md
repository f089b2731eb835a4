# Reviews

## 2027-01-09, at 7461981

One small bug, in the gate's words. The brief's three rules held in everything that was tried.

### Bug: the gate blames the limit and a wave when the shop is empty

- **Input.** Describe a night with 20 at the door, arrivals of `0`, 1 payment a second, 95% buyers, and all three slowdowns at 20:00. Set the limit to 50%, leave "Admit at least" at 0, and step six times. This is the ticket's case 6.
- **Right answer.** Nobody is admitted, which the owner has settled. But the reason should be true: there is room, and the console's own pace has rounded down to nobody. The README says that when the line stops, the gate says why.
- **What it did.** The gate says "Shut: at the limit. There's no room until the wave passes." Beside it, the load is 0% and the chart says "Nobody is inside, so no load is projected". Enter 6,000 as the least rate, and the gate reads "Admitting 102 a minute" under the same limit. So the engineer is told to wait for a wave that doesn't exist, and the setting that would help says that it only works "as long as the limit has room".

### For the owner to decide

Each of these was seen, and may be what you want.

1. **Renaming from a form that was left open undoes another tab's edit, and erases its best.** Open "Edit" on a night with 4 payments a second. In a second tab, change it to 8 and finish a rehearsal. Back in the first, change only the name, and save. The night has 4 payments a second again and no best, with no warning.
2. **With no slowdown, the real load can pass capacity under the usual limit of 85%.** The README gave 96%, which is for the three nights with no moves. A night with 70,000 at the door, arrivals of `1,000`, 16 payments a second, 30% buyers and no trouble peaks at 115% with no moves, and at 153% with 1 payment a second. The Shout-out with a least rate of 3,000 reaches 110% at 20:29:10. No payment failed in these three.
3. **A high least rate stops the line more, and loses orders.** This is the README's open question. On Lantern Night, nobody is admitted in 98 of the 180 steps at 3,000, against 10 at 0, and the orders fall from 18,193 to 15,839. The field still says "Keeps the line moving", and the help doesn't warn of it.
4. **Reloading an idle tab replaces a closed tab's rehearsal.** Open two tabs, play the second to 20:05:00 and close it. Reload the first, which hasn't been touched. A new tab now opens at 20:00:00, and the rehearsal is gone.
5. **Two names can look the same, or blank.** "Lantern Night" typed with two spaces is accepted, and is listed just like the made-up night. So is a name that's only a zero-width space.
6. **At 320 pixels wide, the batch buttons jump** by up to 26 pixels as the gate's words change, and a click on one was lost that way. They kept still at 360 and wider.

### What was tried

All of it was on the built page in Chromium, apart from a sweep of 72 whole nights through the rules, over capacities, buyers and least rates.

- **The proved rules.** Random moves on the three nights and five own nights, for 1,640 steps, of which 800 were over the limit. Every step admitted the rate that was shown, and nobody when held or over the limit. The next ticket never went back, and no feature ran without what it needs. Each of 54 reloads and 73 goings back came to the same figures and log.
- **Edges.** Moves in the last step and after closing, trouble at 20:00 and 20:29, pasted and malformed arrivals, and names with markup, emoji or another case.
- **The largest crowds,** on the smallest and largest checkouts, with every feature off. They played at about 60 frames a second, and a reload, going back or the debrief took a second at most.
- **Doing things twice.** Double clicks, a held Enter, keys while a form is open or a slider has the focus, and a tap straight from the least rate's field to a batch.
- **Saved work.** Two tabs, leaving the site and coming back, and editing a night's troubles. Cutting the saved nights' text short by hand hides all of them without a word, but no ordinary use was found that does that.

No other browser and no real phone was tried.

## 2027-01-09, second review, at c14001c

Two bugs, both in the top bar on a small screen. The first loses moves. This review looked where the one above didn't, and the code hasn't changed since, so that one's bug is still open.

Touch was Chromium's emulation of a phone, which gets larger buttons than a narrow window with a mouse. The exact widths may differ with a real phone's fonts.

### Bug: the clock's buttons change places, so a second tap goes back a minute or ends the night

- **Input A.** On a touch screen 375 pixels wide, step to 20:01:00 on Lantern Night, let in 250, and switch Gift wrap off. Tap Play, wait a second, and tap the same spot to pause.
- **Right answer.** The sale pauses at 20:01:30 with both moves. Play and Pause are one button, and the ticket asks for a page that's good on a phone.
- **What it did.** Pause jumped to the far left of the next row, and "Go back a minute" took its place. The clock went to 20:00:30 and the log was empty. Both moves were gone with no question, and stayed gone after a reload. The buttons swap like this at every width from 364 to 377.
- **Input B.** On a touch screen 412 pixels wide, tap Play. Two seconds later, tap "Step ten seconds" twice, half a second apart.
- **Right answer.** The sale is paused, two steps on.
- **What it did.** The first tap paused it at 20:01:00, and "Skip to the end" took Step's place. The second played the rest of the night, and showed the debrief at 20:35:00. The buttons swap like this from 408 to 421 and from 452 to 465, and with a mouse from 357 to 369 and from 389 to 401.

### Bug: on a phone held sideways, "Skip to the end" is off the screen

- **Input.** Open the page on a touch screen of 844 by 390.
- **Right answer.** The page fits the screen, with all of the clock's buttons, as it does at 812 and at 896.
- **What it did.** The page was 886 pixels wide, and the button lay from 841 to 885, with no sign that it was there. Scrolling sideways to it cuts off the clock and the start of each label. The button runs past the edge at every width from 832 to 884, and from 1,152 to 1,208, which includes tablets.

### For the owner to decide

1. **A night's only move can lose orders, and still be shown as saving them.** On Lantern Night, switch Coupons off before opening, and skip to the end. The debrief says "1,188 fewer than the console gets on its own", and credits Coupons with +36 orders saved, in green. On Gremlins, Gift wrap gives 395 fewer and +977. The savings' replay repeats the console's other switches at their old times, while the rival chooses afresh. That's deliberate, and the ticket's case 3 has figures from it, but neither the page nor the README says so.
2. **Scrolling a phone can change the limit.** A swipe up that began on the slider's track scrolled the page, and set the limit from 85% to 56%. It's logged, but the log is far below.
3. **Escape throws away a filled-in night,** without asking. "New night" then opens empty.
4. **A blank cell in pasted arrivals moves the later minutes up.** A spreadsheet row of 100, a blank and 300 is read as 100 and 300, so the second minute has 300. Only the preview shows it.

### What was tried

It was all on the built page in Chromium, apart from the known answers and a sweep of 16 own nights, which went through the rules.

- **Older saved work.** Seven rehearsals with moves were saved by the builds at 29073dd and 88e0bc6, and opened in this one. Each had the same figures and log, and went on to the same debrief.
- **The savings.** With the console's switching off, 12 sacrifices each matched the difference between two real rehearsals, in orders and in failures. All six columns sort rightly both ways, losses too.
- **Touch.** Every width from 300 to 480 and from 800 to 1,260 for the top bar. Swipes, and what a second tap would hit as a dialog, an offer or the debrief goes.
- **Storage.** Blocked, full, and full and then freed: the page warned and went on, and kept its nights once there was room. A finished tab gave no best to a night that another had edited. A rehearsal with 5,000 moves of the limit reloaded to the same figures.
- **Odd input.** A crowd of one who joins in the last step, a page served without HTTPS, numbers with no-break spaces, signs or 20 digits, and the keys with Ctrl, Alt or Meta, or behind "Start over?".

No other browser and no real phone was tried.
