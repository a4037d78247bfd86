# Notes

## Rules that must always hold
1. No compartment is overfilled.
2. Milk above the temperature limit isn't accepted.
3. Every liter collected is assigned to a compartment, and stays in one until it's delivered.
4. A trace names every farm whose milk could have reached that compartment since its last wash.
5. The form never proposes mixing organic and conventional milk, and never calls milk organic if conventional milk could have reached it.
6. A pickup's liters and the liters left add up to what the farm's own tank chart gives for its first depth.
7. An entry that the screen shows as recorded is still there after a crash or a power cut, unless the driver was warned that the file may have its undo.
8. A bottle number in the compartments' present traces stands for one pickup.
9. The driver is asked before organic milk loses its status, and before failed, suspect and sound milk mix.
10. A compartment whose trace has any part of a failed load's tankful is marked, and is never proposed.
11. A failed check, on time or late, never marks a compartment whose trace has no part of that load's tankfuls.
12. A late result lists exactly the pickups that could have reached that load.
13. The advised depth always fits, and no lower depth on the chart does.
14. Every list of samples gives each pickup's latest bottle number.
15. A correction changes no liters, time or mark, and no trace gains or loses a pickup.
16. A sample is shown as one to test only if it's a failed load's own pickup.
17. The form never runs with a route and a present trace that disagree on a farm's kind of milk.
18. A save never wipes out entries that were put in the file before it began, and that this window hasn't seen.

## Other rules
**At a farm**
- A depth is in whole millimeters, and a temperature has at most one decimal place and no letter. Neither is rounded, and a depth that's off the chart or gives no liters is refused.
- A temperature below -0.5 °C is refused at its field, and nothing is recorded. A docket that already has one still opens.
- A part of a tank is the chart's liters for the first depth less the chart's for the depth after, each rounded by itself. A depth after that isn't whole, is off the chart, takes nothing or leaves nothing is refused at its field. Both depths are saved.
- The advised depth counts all the room that a proposal may use, with none held back for later stops, or else the room in the driver's own choice. There's none if no depth would take anything.
- A farm with milk left is still waiting, and expects the liters left. No room is kept for them in its own proposal, or if they're suspect.
- Coming back is a pickup of its own, with its own depth, temperature and bottle. Finding fewer liters than were left needs a yes.
- A farm is done for the run once its tank is emptied. One that was skipped or too warm can be tried again, and no room is kept for it, but its row keeps any liters taken and left. That's so even if the milk that was left has all gone: the driver skips the farm, and it isn't closed off. A farm with two tanks needs two stops, with different supplier numbers.
- A farm's row has the liters of all its pickups in the run, and the temperature, bottle and compartments of its last. A later skip or refusal only adds "skipped" or "too warm", and a refused temperature is in the row only if there's no pickup. The list has a Left column only while some farm has milk left.
- The driver's own choice of compartments stays when the depth after is entered. Going back to the first form drops both.
- If the screen is too short, the driver's own choice is shown whole, and the help and then the proposal are cut.
- A bottle number is digits, and leading zeros don't count. A pickup can't use it again until its run is over and its milk has been washed out of every compartment. That goes by the corrected numbers.
- Split milk fills each compartment to the top before the next.
- Proposals are ranked by which later stops fit, where a nearer stop outweighs all those beyond it, and one that can't fit is taken to be passed by. Then come the fewest compartments for this farm, then the fewest newly opened, and then the most room to spare at the tightest of the stops that fit. But if any later stop with the other kind of milk doesn't fit, the fewest newly opened comes before the fewest for this farm. A compartment is newly opened if it could have taken either kind of milk. Stops that were passed by count as coming last. Proposals never rely on pumping.
- An empty compartment that has held conventional milk takes no organic milk until it's washed. One that has held only organic milk can take either.

**Pumping, and at the dairy**
- Pumping any amount carries the whole trace across, and the pump carries no milk of its own. Only a wash clears a trace, and only an empty compartment can be washed.
- A failed check doesn't empty the compartment. Milk that's dumped is entered as a delivery.
- FAILED stays until a wash, and goes with any later pumping.
- A late result makes its compartment FAILED only if that hasn't been washed since the delivery. That's from the time of the result, so pumping in between doesn't carry FAILED. A delivery can be failed more than once.
- A failed load's pickups are those in its trace when it was checked, or for a late result, when it was delivered. Only those are listed as its samples.
- A compartment's screen says "test" of any failed load's pickup that's in its trace, whichever compartment that load was in. It says "failed its check" only if a check or a late result of its own made it FAILED.
- All of a farm's pickups in one run are one tankful. If any is a failed load's, they all count as that load's, whichever came first and however late the result. A compartment that isn't FAILED is SUSPECT while its trace has any of them, so only its own wash, or an undo, clears that. It's delivered as usual, and can fail a check of its own.
- Nothing is proposed for the rest of a suspect tankful. It goes where the driver chooses, and needs a yes.
- In the history, a delivery says "suspect" if its trace at that delivery had a pickup that now counts as a failed load's. That includes the failed delivery itself.
- A FAILED or SUSPECT compartment is never proposed, and its room doesn't count for later stops. A pickup into it needs a yes, and so does pumping between compartments whose marks differ.
- Each compartment is metered by itself, and emptied in one go.
- A meter reading beyond the tolerance needs a yes. Its percentage is shown rounded up.

**Correcting a bottle number**
- Any pickup can be corrected, at any time and more than once. The number is typed as at a farm, and needs no yes. The number that it already has records nothing.
- A number is refused if the pickup is in a present trace, and so is another pickup with that number. Any other is accepted, even one that a new pickup couldn't use. The driver is never asked instead.
- A correction is an entry of its own, with the farm, its supplier number and both bottle numbers. The pickup's entry stays in the file as it was made.
- "Reused" goes by the corrected numbers, in the order that the pickups were made, whenever they were corrected.
- Afterward the history still has the pickup selected. Neither a correction nor its undo changes the selected farm.

**The docket**
- A run lasts until the driver starts a new one, whatever the date or the route file. That doesn't change the compartments, but it forgets the milk left at farms, so its question names each such farm and its liters.
- Undo takes back the last entry, and can be repeated. Undone entries stay in the file as `struck_out`, and play no part in a trace.
- Undoing a visit to a farm selects that farm, so that it can be entered again. Undoing work on a compartment leaves the selection alone. On starting up, the first waiting farm is selected.
- An entry or an undo that can't be saved isn't recorded, and can be tried again. If the disk failed only at the very end of the save, the file is put back. If that fails too, the driver is warned that the file may have the change, which it can until the next save.
- A deleted docket isn't written back, since its folder may be in the middle of a restore.
- The program won't start on a docket that's missing, damaged, already open or for different compartments, and exits with 1. Ctrl-C exits with 130.
- A tanker has 1 to 9 compartments, one for each number key. Liters and millimeters go up to 1,000,000.
- Times are shown in the computer's own zone. The file has them in UTC, and counts compartments and entries from 0.
