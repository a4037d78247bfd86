# Milk tanker collection docket
This is a full-screen form for the driver of a milk tanker. At each farm it converts the dipstick depth to liters, checks the temperature, takes the sample bottle's number and proposes compartments. At the dairy it compares the meter with the docket, and says which samples to test if a compartment fails its quality check.

The *docket* is the tanker's record, and each thing that the driver records in it is an *entry*. A *run* is one round of the route. A compartment's *trace* is the list of pickups whose milk could have reached it since its last wash.

## Running it
Build the program, and start a new docket for a tanker that's empty and washed. The terminal has to be at least 80 columns by 24 rows.

    stet build -o tmp/docket
    tmp/docket --new examples/route.json tmp/tanker

Each entry is saved in that folder as it's made. To carry on with the same docket later, leave out `--new`. Keep one folder for each tanker, whatever route it drives, since traces carry on from day to day.

### An example, from the farms to a failed check
Start with the new docket above. The first farm, Murphy's, is already selected.

1. Press Enter. Type the depth `800`, the temperature `3.8` and the bottle `501`, with Enter after each. The form says "Proposed: 3,300 L into 1." Press Enter to record that, and the next farm is selected.
2. Do the same at Ó Súilleabháin's, with `600`, `3.5` and `502`. That milk is organic, so its 1,800 L go into compartment 2.
3. Do the same at Walsh's, with `500`, `4.1` and `503`. Its 2,900 L join Murphy's milk in compartment 1.
4. At the dairy, press `1` to open that compartment, and `d` to deliver it. Type the meter's reading, `6190`, and press Enter. The form says "Delivered 6,200 L from 1, metered 6,190 L, 10 L short (0.17%)."
5. Suppose that the load fails its check. Press `f`, and then `y`. The title says "Compartment 1 failed its check. To test: 2 samples", and the rows of Murphy's bottle 501 and Walsh's bottle 503 say "test".
6. Once the compartment has been washed, press `w` and `y`. Then press Esc to go back to the stops, and `q` to quit.

## Everyday work
### The screens and their keys
| Screen | Keys |
|-|-|
| The stops | This lists each farm with its supplier number. Up and Down choose a farm, Enter collects from it and `s` skips it. `1` to `9` open a compartment. `u` undoes the last entry, `h` shows the history, `n` starts a new run of the route and `q` quits. |
| A proposal | Enter records it. To use other compartments, first press their numbers in the order that you'll fill them. `l` leaves some in the tank: type the dipstick depth after pumping, or nothing for the whole tank. |
| A compartment | This lists its trace. `p` records pumping from it, `d` its delivery, `f` a failed quality check and `w` a wash. |
| The history | Enter on a delivery, a failed check or a wash shows the trace as it was then. For a result that comes late, `f` on a delivery records that its load failed, and lists the samples to test. Enter on that result lists them again. `b` on a pickup corrects its bottle number. |

Esc goes back to the screen before.

### After a failed check
A failed load's pickups are those in its trace when it was checked, or for a late result, when it was delivered. A *tankful* is all of one farm's pickups in one run.

The tanker's list shows FAILED for a compartment that has failed a check, or has been pumped into from a FAILED one. It shows SUSPECT for any other whose trace has any part of a failed load's tankful. Neither is proposed until it's washed. In the history, a delivery that had any such part says "suspect".

A compartment's screen lists its whole trace. The rows of a failed load's own pickups say "test", and its title counts those. A SUSPECT one may have none, if it only has another part of the tankful. For a load's full list, press Enter on its failed check or late result in the history.

In a list of samples, a row says "reused" if a later pickup has the same bottle number. That bottle no longer has this row's milk.

### Taking part of a tank
When the milk doesn't fit, the proposal screen advises the lowest depth that you can pump down to. Press `l` and enter the depth that you stopped at. The farm's row then shows the liters taken in this run and the liters left, and room is kept for those. Come back with a new depth, temperature and bottle. If a part has been in a failed load by then, the rest is suspect, and you choose its compartments yourself.

A new run forgets what was left, and **the form can't follow that milk any further.** It's a new tankful on the next run, so a failed check of one run's milk marks nothing that was collected on the other.

### Correcting a bottle number
In the history, press `b` on the pickup and type the right number. That works even after its milk is delivered or its run is over. The new number then shows in the farm's row and in every list of samples, past or present, and "reused" goes by it. The correction is an entry of its own, with the farm and both numbers, and undo takes it back.

Two pickups in the compartments' present traces can't have the same number, so a correction that would do that is refused. To swap two numbers, first give one of them a spare number. If a bottle really was used twice, correct it after the wash.

## The route file
[examples/route.json](examples/route.json) has every field, including these.

- `compartments` is each one's capacity in liters.
- `max_celsius` is the temperature limit. Milk that's exactly at the limit is accepted.
- `tolerance_percent` is how far the dairy's meter may be from the docket before the form queries it. It's 0.5 if it's left out.
- Each of the `stops` has a `farm`, its `expected_liters`, which are used to keep room for it, and its tank's `chart`, as rows of `[millimeters, liters]`.

## Rare troubles
### Changing a farm's kind of milk
The form won't start while a present trace has a pickup whose kind differs from the route's for that supplier. It names the farm, exits with 1 and changes nothing. Put the old kind back until that milk is washed out of every compartment, or its pickup is undone. Delivering it isn't enough. After the change, undoing that wash is refused too.

- The form can't know which kind is right, and never changes a pickup's. Milk that was wrongly collected as organic stays organic in the docket, and so does what it was mixed with, so tell the dairy.
- It goes by supplier numbers, so it doesn't notice if a farm's number is changed too, or if the farm is taken off the route.
- After the wash, a farm's row has the route's kind, even beside liters that were collected as the other.
- An older docket may have both kinds from one farm in its traces. Take that farm off the route until one of them is washed out.

### If something else changes the docket
If the docket's file or its folder is replaced, edited or removed while the form is open, an entry or an undo is refused with a warning to restart, and the file is left alone. The form's own failed save can still be tried again.

- It's noticed only at the next entry or undo. Until a restart, the screen shows the docket as this window last saw it.
- It goes by the file's bytes. An exact copy is no change, and putting the file back as it was lets the form carry on.
- A deleted docket isn't written back, since its folder may be in the middle of a restore.
- Nothing is merged. A restart has just what's in the file, so entries that the other copy lacks have to be made again. Look at the history before you quit.
- A change that another program makes during a save, in the instant before the new file takes its place, can still be lost. So quit before you restore or sync the folder.

## What's proved
The proofs cover how each answer is worked out, and not how it's drawn on the screen.

### For any docket, even one whose file has been edited
**Liters**
- No compartment holds more than its capacity.
- No pickup is above the temperature limit that's recorded with it.
- Every liter collected is in a compartment or has been delivered, and each compartment holds what went in less what came out.
- Undo leaves every compartment's liters, trace and mark as they were before the last entry, and keeps that entry as struck out.

**Traces and bottles**
- A trace has the sample of every pickup whose milk could have reached that compartment since its last wash, through any chain of pumping, and no others.
- A compartment's milk counts as organic only if no conventional milk could have reached it since its last wash.
- Every list of samples, past or present, has each pickup's latest bottle number, with its time and its other figures as they were recorded.
- A correction changes one pickup's number. It changes no liters, time or mark, nor what's suspect, and no trace gains or loses a pickup.
- A sample counts as reused if, and only if, a later pickup has its bottle, going by the corrected numbers.

**Failed checks**
- A compartment is FAILED if, and only if, one of these has happened since its last wash: it failed a check, it made a delivery that has failed, or it was pumped into from a FAILED one.
- Any other compartment is SUSPECT if, and only if, its trace has part of a failed load's tankful.
- A delivery is suspect if, and only if, its trace at the time had part of such a tankful, however late the load failed.
- A failed check of a load that has any pickup in it changes the mark only of a compartment whose trace has part of that load's tankfuls.
- A late result lists just that load's pickups, both when it's recorded and when it's opened from the history.
- A compartment's samples to test are just the pickups in its trace that are a failed load's own.
- A compartment counts as having failed its own check if, and only if, since its last wash it failed one or made a delivery that has failed.

**Proposals**
- There's a proposal if, and only if, the farm's tankful isn't suspect and the compartments that suit its milk have room for it.
- A proposal places every liter, fits, and fills each compartment to the top before the next.
- It never sends organic milk where conventional milk has been since a wash, conventional milk into organic, or any milk into a FAILED or SUSPECT compartment.
- Compartments that the driver chooses are filled in the order given, each to the top before the next, and no other gets any milk.
- When the milk doesn't fit, the advised depth fits, and no lower depth on the chart does. That counts the room in the driver's own choice, or else all the room that a proposal may use, with none held back for later stops. Advice is left out only if no depth that fits would take any milk.

### As an entry is made
These aren't checked again when the file is read.

- The form reads the depth, the temperature and the bottle as they were typed, and takes the limit from the route. It refuses a temperature that has a letter or is below -0.5 °C, and a bottle that's in use, and accepts any form with nothing wrong in it.
- A depth is converted if, and only if, the chart covers it. The liters are the chart's own figure at one of its rows, and within half a liter of a straight line between rows.
- A depth after pumping is accepted if, and only if, it's whole, is on the chart, takes something and leaves something. The liters left are the chart's for that depth, and with the liters taken they add up to the chart's for the first depth.
- No two pickups in the compartments' present traces have the same bottle number. That's checked every time a pickup or a correction is recorded.
- A correction has the number that was typed. Any new number is accepted, unless two pickups in the present traces would then share it.
- These raise a question, and are recorded only after the `y` key:
  - a pickup or a pumping that would cost any organic milk its status
  - a pickup into a FAILED or SUSPECT compartment, or from a suspect tankful
  - pumping between two compartments whose marks differ
  - a pickup that finds fewer liters than the form's figure for what was left
- The form starts, and an entry or an undo takes effect, only if every pickup in the present traces has the route's kind of milk for its supplier. That's checked each time, and the check objects to nothing else.
- A save goes ahead only if the file has bytes that this window read at the start, or wrote or tried to write itself. That's checked at every save.
- An entry or an undo takes effect only once its save has succeeded. Otherwise the program carries on without it, and gives a warning.

### Where the proofs stop
- The proofs trust Stet's library to replace the file only if it's still as it was just read. That has the gap described under "If something else changes the docket".
- An edited file opens as long as its entries could have happened. It has no charts, so a pickup of 800 mm and 3,300 L that's edited to 7,000 L, along with its share, opens as 7,000 L. An edit can also raise a pickup's limit, change its farm, its kind of milk or the liters it left, repeat a bottle, or remove an entry.
- The proofs are about what's recorded. Milk that's moved without an entry, or whose entry is undone, is in no trace.
- They don't rule out a panic. One in the middle of a key's work puts the screen back as it was before that key.

## What's only tested
**The screens and keys**
- Drawing each answer on the screen is only tested, and so are the words of each question, and that a key acts on the farm, compartment or entry that the driver chose.
- So is the step from the form to the record: a pickup is saved with the figures that were read, and in the compartments that were proposed or chosen.
- Random keys and random jobs on the example route check that the liters, the traces and the proposal on the screen are right, and that what's recorded is what was typed and shown.
- Randomly drawn tankers of seven to nine compartments check that all that Enter would record is shown at 80 by 24.

**Farms and runs**
- Tests check a farm's liters taken and left, including the figure that a later pickup is compared with, and that its row has the latest bottle number.
- They check that a farm is done once its tank is emptied, that undo selects the farm that was undone, and that a new run's question names the milk that was left.
- They check the run's totals, and comparing the meter.

**Room for later stops**
- A proposal keeps room for each later stop, the nearest first, if any placing could. It counts none in a FAILED or SUSPECT compartment, and breaks ties as NOTES.md says. That's compared with a model that tries every placing, on up to five compartments in any state, with farms that give more or less than expected.
- Tests check that no clean compartment is opened for milk that could top up others, if a later farm with the other kind is too big to fit.
- They check that room is kept for milk that was left at a farm, unless it's suspect, skipped or too warm.

**Failed checks**
- Tests check that `f` refuses a clean compartment, and that a late result needs a yes and is for the delivery that the driver chose.
- Randomly drawn days check a late result's list and marks on the screen, and which rows say "test".

**Saving**
- Tests check that an older docket opens, and that the file reads back as it was saved, including through a crash, a power cut or a full disk.
- They check what the file holds after a failed save: a restart finds what the screen showed, or the driver was warned that it might not.
- With several windows on one file, they check that just those that have seen it can change it, that the others are told to restart, and that no save is refused without cause.
