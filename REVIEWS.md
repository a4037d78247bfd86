# Reviews
Each describes the program as it was then. The three bugs below have been fixed since, as have the second review's questions 1 and 4 and the choice that was cut off. The owner has kept the refusal in the first review's question 1.

## 2027-01-07, of caf2909
Two bugs, both seen in the built program at 80 by 24. Each case starts with a new docket on examples/route.json.

### Bugs
**1. A failed compartment says to test farms whose milk was never in the failed load.**
- Input: collect Murphy into 1 (800 mm, 3.8 °C, bottle 501), and deliver 1 at 3,300 L. With no wash, collect Walsh into 1 (500 mm, 3.8 °C, bottle 502). In the history, press `f` and `y` on the delivery. Go back to the stops, and press `1`.
- Right answer: 501 is the only sample to test, since Walsh's milk came aboard after that load was delivered. NOTES.md says that a failed load's pickups are those in its trace at its check or its delivery, and "Only those are listed as its samples". 502 belongs in the compartment's trace, but not as a sample to test for that check.
- What it did: the history listed 501 alone, but the compartment says "Compartment 1 failed its check. To test: 2 samples", and lists 501 and 502 alike. It's the same after a restart. So the driver has two lists for one check, and the nearer one puts Walsh under suspicion.
- It's the same for a check that's on time, if a pickup goes into the compartment afterward. Pumping does it too: collect Murphy into 1 and Walsh into 2, fail 1, and pump 100 L from 1 to 2. That shows "Compartment 2 failed its check. To test: 2 samples", though 2 was never checked.

**2. If the docket is replaced while the program is open, recorded entries are lost with no warning.** This takes something like restoring or syncing the folder, so it should be rare.
- Input: record a pickup, and leave the program open. Move its folder aside, and put a copy in its place. Start the program on that folder in a second window, and record a pickup there. In the first window, press `s`. Quit both, and start again.
- Right answer: the second window doesn't start, as NOTES.md says of a docket that's already open, or the first refuses to save over entries that it hasn't seen. A pickup that was shown as recorded has to stay (rules 3, 4 and 7).
- What it did: both windows ran, and both showed their entries as recorded. After the restart the second pickup was gone from the liters, the traces and the file, and wasn't struck out either.
- It doesn't need a second window. Copy another docket.json over the open one, and the next entry silently wipes out all that was copied in.

### For the owner to decide
These are as NOTES.md or README.md describes them, but each could hurt someone.
1. **A true correction can be refused, which leaves the wrong bottle on a failed load's list.** A's bottle 510 is typed as 501, and compartment 1 is delivered but not washed. On the next run, bottle 510 is used for B, and is accepted since it looks free. Correcting A to 510 is now refused until A's or B's milk is washed out. The message says to correct B, whose number is right. A late result then lists 501 for A, and not "510, reused". So the open question in NOTES.md is about more than swapping two numbers.
2. **A slip in a correction can give two pickups in one delivered load the same number, unasked.** Collect A with 11 and B with 12 into 1, deliver it and wash. Correcting A to 12 is accepted, and the load's list then has "12 A reused" and "12 B". Should that need a yes?
3. **Milk that's known to be suspect is proposed as sound after a new run.** Take 1,000 L of A's 3,000 L, fail that compartment, and start a new run. The question names the 2,000 L, but doesn't say that they're suspect. They're then proposed into a clean compartment.
4. **Going back from a proposal drops the depth after, and doesn't say so.** Take part of a tank with `l`, press Esc to check the bottle, and go on with Enter. The whole tank is now proposed, and one more Enter would record it and finish the farm.

Two gaps that you've already accepted are still there: an undone pumping is in no trace, and a pickup that's edited from 1,000 L to 7,000 L in the file opens as 7,000 L.

### What else was tried, with no bug found
- Files: a docket that's empty or cut short, `--new` over one, a second window through a link to the folder, a link to the file, a folder that's moved away while in use, and no terminal. Each is refused with a message.
- Odd input: control characters, wide characters and twin names in a route, limits with too many decimal places, keys pressed under a question, and the largest temperature and bottle number through a restart. A bottle number of 20 digits is refused, as if it weren't a number.
- Screens: 22 farms with milk left, 14 corrections of one pickup, and one farm across nine compartments. With nine, a driver's own choice of eight or more can have its end cut off with "…", and Enter still records it. That takes one farm filling nearly the whole tanker, so it isn't counted as a bug.
- 18,000 random keys and short runs of keys, on tankers of one, three and nine compartments. No panic showed, and each docket opened again.
- Size: 168,000 entries (33 MB), and 15,000 pickups with no wash. Starting, a pickup, an undo, a correction and a past trace each took 0.2 s or less.

## 2027-01-07, second review, of 8327b1f
One more bug, seen in the built program at 80 by 24. The code hasn't changed since the review above, so its two bugs are still open. Each case starts with a new docket on examples/route.json, at 3.8 °C, unless it says otherwise.

### Bug
**After a farm's kind of milk is changed in the route file, organic milk is proposed on top of milk that the screen calls conventional.** It takes a change to the route in the middle of a run, so it should be rare.
- Input: collect Ó Súilleabháin as proposed, into 2 (600 mm, bottle 501), and quit. In the route file, change that farm's `milk` to `conventional`, as you would on finding that it was listed wrongly. Start again, and collect Brennan, which is organic (500 mm, bottle 502).
- Right answer: the screen gives those 1,800 L one kind, or warns that the route and the docket disagree. If they're conventional, rule 5 says that 2 isn't organic and isn't proposed for Brennan, and rule 9 needs a yes. If they stay organic as recorded, the row shouldn't call them conventional.
- What it did: the farm's row says "conventional", 1,800 L, into 2, while the tanker's list above it says that 2 is "organic, 1 sample". Brennan's 2,000 L are proposed into 2, and Enter records them with no question. Then 2 says "organic, 2 samples". Neither README.md nor NOTES.md says what such a change does to milk that's aboard.

### For the owner to decide
These look deliberate, but each could hurt someone.
1. **An organic farm that's a little too big gets no room at all.** With compartments of 8,000, 6,000 and 4,000 L, put 7,000 L of conventional milk in 1 and 5,000 L in 2. The next farm has 2,000 L of conventional milk, and the last is organic. If that one expects 4,000 L, the proposal tops up 1 and 2, and keeps 3. If it expects 4,100 L, the proposal is 3, with "There may be no room left", and then none of the organic milk can be taken, even if there are only 3,900 L. NOTES.md takes a stop that can't fit to be passed by. Should it still, now that part of a tank can be taken?
2. **A compartment that the driver chose can be left out of the trace, unasked.** At Murphy (800 mm), choose 1 and then 2. The screen says "3,300 L into 1, then 0 L into 2", and Enter records it. Fail 1, and 2 is still clean. If the driver did run some into 2, the trace misses it. Should a choice with 0 L need a yes?
3. **The driver's own choice gets no warning about later stops.** Collect Murphy into 1 (800 mm), skip Ó Súilleabháin, and collect Walsh into 2 (900 mm). At Fitzgerald (700 mm), choose 3 in place of the proposed 1. Nothing says that this takes the last room for Brennan's organic milk.
4. **A skip or a refusal takes the bottle off the row of a farm that has had a part taken.** Take Murphy from 800 mm down to 400 mm with bottle 501, and then skip it. Its row keeps both figures, but loses the temperature, the bottle and the compartment. After a refusal at 7.5 °C, it shows that temperature beside the 1,800 L that were taken cold. The tests expect this, but NOTES.md says that the row has those of the farm's last pickup, so one of the two should change.
5. **Changing a supplier number in the middle of a run loses the suspect milk left there.** Take that same part, fail 1, and change Murphy's number in the route file. The farm is then waiting as if it hadn't been visited, and its other 1,500 L are proposed into a clean compartment, which gets no mark.
6. **Dumped milk is on the docket as delivered.** Dumping a failed 3,300 L needs a meter reading. With 0, the run says "delivered 3,300 L, metered 0 L, 3,300 L short (100.00%)", which looks like lost milk, and swamps the comparison for the other compartments.

### What else was tried, with no bug found
- Older dockets: one docket was carried through the programs built at b9dfb58, f05227e, f8b72ab and b746f4a, with entries made in each. It opened here with the right marks, and a correction left its old entries as they were. The older program then refused it, with a message.
- Stopping: a closed terminal, SIGTERM, SIGHUP, SIGINT, Ctrl-C under a question, and 60 kills during bursts of saves. The docket opened every time. A save over the limit on a file's size was refused with a warning, and left the file alone.
- The mouse's wheel and clicks, pastes with line breaks, Tab past a warm temperature, resizing down to 1 by 1 and back, paging through a history of wrapped rows, and a question with ten cautions.
- 37 odd ways to write a depth, a temperature or a bottle. Each was refused, or read as the number that it is.
- Routes with a byte-order mark, CRLF, a repeated key, the whole text twice, or figures such as `3.300` and `3,300`. The first two open, and the rest are refused with a message.
- Irish times across both changes of the clock, entries that are later than the clock, an unknown time zone, and one docket's folder inside another's, with both open.
