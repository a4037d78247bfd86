# Notes

## Rules that must always hold
1. No compartment is overfilled.
2. Milk above the temperature limit isn't accepted.
3. Every liter collected is assigned to a compartment, and stays in one until it's delivered.
4. A trace names every farm whose milk could have reached that compartment since its last wash.
5. The form never proposes mixing organic and conventional milk, and never calls milk organic if conventional milk could have reached it.
6. A pickup's liters and the liters left add up to what the farm's own tank chart gives for its first depth.
7. An entry that the screen shows as recorded is still there after a crash or a power cut, unless the driver was warned that the file may have its undo.
8. A bottle number in the compartments' present traces stands for one pickup.
9. The driver is asked before organic milk loses its status, and before failed, suspect and sound milk mix.
10. A compartment whose trace has any part of a failed load's tankful is marked, and is never proposed. A failed check, on time or late, never marks one whose trace has no part of that load's tankfuls.
11. A sample is shown as one to test only if it's a failed load's own pickup, and a late result lists exactly the pickups that could have reached its load.
12. The advised depth always fits, and no lower depth on the chart does.
13. Every list of samples gives each pickup's latest bottle number.
14. A correction changes no liters, time or mark, and no trace gains or loses a pickup.
15. The form never runs with a route and a present trace that disagree on a farm's kind of milk.
16. A save never wipes out entries that were put in the file before it began, and that this window hasn't seen.

## Other rules
**At a farm**
- A depth is in whole millimeters, and a temperature has at most one decimal place. Neither is rounded, and a depth that gives no liters is refused. A mistake is refused at its field.
- A bottle number is digits, and leading zeros don't count. A pickup can't use it again until its run is over and its milk has been washed out of every compartment. That goes by the corrected numbers.
- For a part of a tank, each depth's liters are rounded by themselves, and both depths are saved.
- The driver's own choice of compartments stays when the depth after is entered. Going back to the first form drops both.
- If the screen is too short, the driver's own choice is shown whole, and the help and then the proposal are cut.
- A farm is waiting until its tank is emptied, unless it was skipped or too warm. Then it can be tried again, and keeps any liters taken and left. That's so even if the milk that was left has all gone: the driver skips the farm, and it isn't closed off.
- A farm with two tanks needs two stops, with different supplier numbers.
- A farm's row has the temperature, bottle and compartments of its last pickup. A later skip or refusal only adds "skipped" or "too warm", and a refused temperature is in the row only if there's no pickup. The list has a Left column only while some farm has milk left.

**Proposals**
- Room is kept only for the other farms that are waiting, so a farm's own proposal keeps none for what it leaves. Stops that were passed by count as coming last. Proposals never rely on pumping.
- Proposals are ranked by which later stops fit, where a nearer stop outweighs all those beyond it, and one that can't fit is taken to be passed by. Then come the fewest compartments for this farm, then the fewest newly opened, and then the most room to spare at the tightest of the stops that fit. But if any later stop with the other kind of milk doesn't fit, the fewest newly opened comes before the fewest for this farm.
- An empty compartment that has held only organic milk since its wash can take either kind. A compartment is newly opened if it could have taken either.

**Pumping, and at the dairy**
- Pumping any amount carries the whole trace across, and the pump carries no milk of its own. Only an empty compartment can be washed.
- Each compartment is metered by itself, and emptied in one go. A reading beyond the tolerance needs a yes, and its percentage is shown rounded up.
- A failed check doesn't empty the compartment. Milk that's dumped is entered as a delivery.
- A late result makes its compartment FAILED from the time of the result, so pumping before then doesn't carry FAILED. A delivery can be failed more than once.
- A SUSPECT compartment is delivered as usual, and can fail a check of its own.
- A compartment's screen says "failed its check" only if a check or a late result of its own made it FAILED.

**Correcting a bottle number**
- A pickup can be corrected more than once. The number is typed as at a farm, and never raises a question. The number that it already has records nothing.
- The correction's entry has the farm's supplier number too. The pickup's entry stays in the file as it was made.
- "Reused" goes by the order in which the pickups were made, whenever they were corrected.
- Afterward the history still has the pickup selected.

**The docket**
- A run lasts until the driver starts a new one, whatever the date or the route file. That doesn't change the compartments. Its question names each farm that has milk left, with its liters.
- Undo can be repeated. Undone entries stay in the file as `struck_out`.
- Undoing a visit to a farm selects that farm, so that it can be entered again. A correction, its undo and the undo of work on a compartment leave the selected farm alone. On starting up, the first waiting farm is selected.
- If the disk fails only at the very end of a save, the file is put back. If that fails too, the driver is warned that the file may have the change, which it can until the next save.
- The program won't start on a docket that's missing, damaged, already open or for different compartments, and exits with 1. Ctrl-C exits with 130.
- A tanker has 1 to 9 compartments, one for each number key. Liters and millimeters go up to 1,000,000.
- Times are shown in the computer's own zone. The file has them in UTC, and counts compartments and entries from 0.
