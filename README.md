# Milk tanker collection docket
A full-screen form for the driver of a milk tanker. At each farm it converts the dipstick depth to liters, checks the temperature, takes the sample bottle's number and proposes compartments. At the dairy it compares the meter with the docket, and says which samples to test if a compartment fails its check.

## Running it
    stet build -o tmp/docket
    tmp/docket --new examples/route.json tmp/tanker    # The first time, with the tanker empty and washed.
    tmp/docket examples/route.json tmp/tanker          # Every time after that.

The screen has to be at least 80 columns by 24 rows.

Each entry is saved in that folder as it's made. Keep one folder for each tanker, whatever route it drives, since traces carry on from day to day.

To try it, press Enter, and type `800`, `3.8` and `501` with Enter after each. It proposes 3,300 L into compartment 1, and Enter records that. Then `1` shows whose milk is in there.

| Screen | Keys |
|-|-|
| The stops | This lists each farm with its supplier number. Up and Down choose a farm, Enter collects from it and `s` skips it. `1` to `9` open a compartment. `u` undoes the last entry, `h` shows the history, `n` starts a new run of the route and `q` quits. |
| A proposal | Enter records it. To use other compartments, first press their numbers in the order that you'll fill them. `l` leaves some in the tank: type the dipstick depth after pumping, or nothing for the whole tank. |
| A compartment | This lists its trace. `p` records pumping from it, `d` its delivery, `f` a failed quality check and `w` a wash. |
| The history | Enter on a delivery, a failed check or a wash shows the trace as it was then. For a result that comes late, `f` on a delivery records that its load failed, and lists the samples to test. Enter on that result lists them again. `b` on a pickup corrects its bottle number. |

Esc goes back.

The tanker's list shows FAILED for a compartment that has failed a check, or has been pumped into from a FAILED one. It shows SUSPECT for any other whose trace has any part of a failed load's tankful, which is all of that farm's pickups in that run. Neither is proposed until it's washed. In the history, a delivery that had any such part says "suspect".

In a list of samples, a row says "reused" if a later pickup has the same bottle number. That bottle no longer has this row's milk.

## Correcting a bottle number
In the history, press `b` on the pickup and type the right number. That works even after its milk is delivered or its run is over. The new number then shows in the farm's row and in every list of samples, past or present, and "reused" goes by it. The correction is an entry of its own, with the farm and both numbers, and undo takes it back.

Two pickups in the compartments' present traces can't have the same number, so a correction that would do that is refused. To swap two numbers, first give one of them a spare number.

## Taking part of a tank
When the milk doesn't fit, the proposal screen advises the lowest depth that you can pump down to. Press `l` and enter the depth that you stopped at. The farm's row then shows the liters taken in this run and the liters left, and room is kept for those. Come back with a new depth, temperature and bottle. If a part has been in a failed load by then, the rest is suspect, and you choose its compartments yourself.

A new run forgets what was left, and **the form can't follow that milk any further.** It's a new tankful on the next run, so a failed check of one run's milk marks nothing that was collected on the other.

## The route file
[examples/route.json](examples/route.json) has every field.

- `compartments` is each one's capacity in liters.
- `max_celsius` is the temperature limit. Milk that's exactly at the limit is accepted.
- `tolerance_percent` is how far the dairy's meter may be from the docket before the form queries it. It's 0.5 if it's left out.
- Each of the `stops` has a `farm`, its `expected_liters`, which are used to keep room for it, and its tank's `chart`, as rows of `[millimeters, liters]`.

## What's proved
These hold for any entries, including those read from a file that has been edited.

- No compartment holds more than its capacity.
- No pickup is above the temperature limit that's recorded with it.
- Every liter collected is in a compartment or has been delivered, and each compartment holds what went in less what came out.
- A trace has the sample of every pickup whose milk could have reached that compartment since its last wash, through any chain of pumping, and no others.
- A compartment's milk counts as organic only if no conventional milk could have reached it since its last wash.
- A compartment is FAILED if, and only if, since its last wash it has failed a check, made a delivery that has failed, or been pumped into from one that was FAILED. Any other is SUSPECT if, and only if, its trace has any part of a failed load's tankful. That's a pickup from the same supplier and run as one that was in the load's trace at its check, or for a late result, at its delivery.
- A delivery counts as suspect if, and only if, its trace at that delivery had a pickup that's now such a part. Putting the word in the history is only tested.
- A failed check, on time or late, changes no compartment's mark unless its trace has a part of one of that load's tankfuls. That's for a load with any pickups. That `f` refuses a clean compartment is only tested.
- The samples that a late result lists, when it's recorded and at Enter, are just the pickups that could have reached that load. Drawing the list is only tested.
- A trace, past or present, and a failed load's samples give each pickup's latest bottle number, with its time and the rest of its reading as they were recorded. Drawing them is only tested, and so is the number in a farm's row.
- A correction changes one pickup's number, and no other's. It changes no compartment's liters or mark, no entry's time, and nothing about which deliveries or tankfuls are suspect. No trace gains or loses a pickup.
- A sample counts as reused if, and only if, a later pickup has its bottle, going by the corrected numbers. Putting the word in its row is only tested.
- There's a proposal if, and only if, the farm's tankful isn't suspect and the compartments that suit the milk have room for it. It places every liter, fits, and fills each compartment to the top before the next. It never sends organic milk where conventional milk has been since a wash, conventional milk into organic, or any into a compartment that's FAILED or whose trace has any part of a failed load's tankful.
- Compartments that the driver chooses are filled in the order given, each to the top before the next, and no other gets any milk.
- Undo leaves every compartment's liters, trace and mark as they were before the last entry, and keeps that entry as struck out.

These hold as an entry is made, and aren't checked again when the file is read.

- The form takes the depth, the temperature and the bottle from its fields, and the limit from the route. It refuses a temperature below -0.5 °C and a bottle that's in use, and accepts any form with nothing wrong in it.
- The form's liters are the chart's own figure at one of its rows, and within half a liter of a straight line between rows. A depth is converted if, and only if, the chart covers it.
- A pickup's liters and the liters left add up to the chart's liters for its first depth. The liters left are the chart's for the depth that was typed, which is accepted if, and only if, it's whole, is on the chart, takes something and leaves something.
- When the milk doesn't fit, the advised depth fits, and no lower depth on the chart does. That's in all the room that a proposal may use, or in the driver's own choice. There's no advice only if no depth that fits would take anything. Showing the advice is only tested.
- No two pickups in the compartments' present traces have the same bottle number. That rests on a check at run time, as each pickup or correction is recorded.
- A correction has the number that was typed. The form accepts any number but the one that the pickup already has, unless two pickups in the present traces would then share it. That it's for the pickup that the driver chose is only tested.
- A pickup or a pumping raises a question if it would cost any organic milk its status. So does a pickup into a FAILED or SUSPECT compartment, a pickup from a suspect tankful, one that finds fewer liters than were left, and pumping between two whose marks differ. It's then recorded only after the `y` key. Looking up the liters that were left is only tested.
- An entry or an undo takes effect only once its save has succeeded. Otherwise the docket stays as it was, and there's a warning.

### Where the proofs stop
- An edited file opens as long as its entries could have happened. It has no charts, so a pickup of 800 mm and 3,300 L that's edited to 7,000 L, along with its share, opens as 7,000 L. An edit can also raise a pickup's limit, change its farm, its kind of milk or the liters it left, repeat a bottle, or remove an entry.
- The proofs are about what's recorded. Milk that's moved without an entry, or whose entry is undone, is in no trace.
- They don't rule out a panic. One in the middle of a key's work puts the screen back as it was before that key.

## What's only tested
- That a proposal keeps room for each later stop, the nearest first, if any placing could, counting none in a FAILED or SUSPECT compartment, and that ties are broken as NOTES.md says. That's compared with a model that tries every placing, on up to five compartments in any state, with farms that give more or less than expected.
- The screens and keys, including the words of each question. Random keys and random jobs on the example route check that the liters, the traces and the proposal on the screen are right, and that what's recorded is what was typed and shown.
- That a late result is for the delivery that the driver chose, and needs a yes. Drawn days check its list and its marks on the screen.
- That undo selects the farm that was undone, that a farm is done once its tank is emptied, the run's totals, and comparing the meter.
- A farm's liters taken and left, that room is kept for what's left unless it's suspect, skipped or too warm, and that a new run's question names it.
- That an older docket opens, and that the file reads back as it was saved, including through a crash, a power cut or a full disk. After a save has failed, a restart finds what the screen showed, or the driver was warned that it might not.
