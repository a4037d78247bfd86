# Milk tanker collection docket
A full-screen form for the driver of a milk tanker. At each farm it converts the dipstick depth to liters, checks the temperature, takes the sample bottle's number and proposes compartments. At the dairy it compares the meter with the docket, and says which samples to test if a compartment fails its check.

## Running it
    stet build -o tmp/docket
    tmp/docket --new examples/route.json tmp/tanker    # The first time, with the tanker empty and washed.
    tmp/docket examples/route.json tmp/tanker          # Every time after that.

The screen has to be at least 80 columns by 24 rows.

Each entry is saved in that folder as it's made. Keep one folder for each tanker, whatever route it drives, since traces carry on from day to day.

To try it, press Enter, and type `800`, `3.8` and `501` with Enter after each. It proposes 3,300 L into compartment 1, and Enter records that. Then `1` shows whose milk is in there.

| Screen | Keys |
|-|-|
| The stops | This lists each farm with its supplier number. Up and Down choose a farm, Enter collects from it and `s` skips it. `1` to `9` open a compartment. `u` undoes the last entry, `h` shows the history, `n` starts a new run of the route and `q` quits. |
| A proposal | Enter records it. To use other compartments, first press their numbers in the order that you'll fill them. `l` leaves some in the tank: type the dipstick depth after pumping, or nothing for the whole tank. |
| A compartment | This lists its trace. `p` records pumping from it, `d` its delivery, `f` a failed quality check and `w` a wash. |
| The history | Enter on a delivery, a failed check or a wash shows the trace as it was then. For a result that comes late, `f` on a delivery records that its load failed, and lists the samples to test. Enter on that result lists them again. `b` on a pickup corrects its bottle number. |

Esc goes back.

The tanker's list shows FAILED for a compartment that has failed a check, or has been pumped into from a FAILED one. It shows SUSPECT for any other whose trace has any part of a failed load's tankful, which is all of that farm's pickups in that run. Neither is proposed until it's washed. In the history, a delivery that had any such part says "suspect".

A compartment's screen lists its whole trace. The rows of a failed load's own pickups say "test", and its title counts those. A SUSPECT one may have none, if it only has another part of the tankful. For a load's full list, press Enter on its failed check or late result in the history.

In a list of samples, a row says "reused" if a later pickup has the same bottle number. That bottle no longer has this row's milk.

## If something else changes the docket
If the docket's file or its folder is replaced, edited or removed while the form is open, an entry or an undo is refused with a warning to restart, and the file is left alone. The form's own failed save can still be tried again.

- It's noticed only at the next entry or undo. Until a restart, the screen shows the docket as this window last saw it.
- It goes by the file's bytes. An exact copy is no change, and putting the file back as it was lets the form carry on.
- Nothing is merged. A restart has just what's in the file, so entries that the other copy lacks have to be made again. Look at the history before you quit.
- A change that another program makes during a save, in the instant before the new file takes its place, can still be lost. So quit before you restore or sync the folder.

## Correcting a bottle number
In the history, press `b` on the pickup and type the right number. That works even after its milk is delivered or its run is over. The new number then shows in the farm's row and in every list of samples, past or present, and "reused" goes by it. The correction is an entry of its own, with the farm and both numbers, and undo takes it back.

Two pickups in the compartments' present traces can't have the same number, so a correction that would do that is refused. To swap two numbers, first give one of them a spare number. If a bottle really was used twice, correct it after the wash.

## Taking part of a tank
When the milk doesn't fit, the proposal screen advises the lowest depth that you can pump down to. Press `l` and enter the depth that you stopped at. The farm's row then shows the liters taken in this run and the liters left, and room is kept for those. Come back with a new depth, temperature and bottle. If a part has been in a failed load by then, the rest is suspect, and you choose its compartments yourself.

A new run forgets what was left, and **the form can't follow that milk any further.** It's a new tankful on the next run, so a failed check of one run's milk marks nothing that was collected on the other.

## The route file
[examples/route.json](examples/route.json) has every field.

- `compartments` is each one's capacity in liters.
- `max_celsius` is the temperature limit. Milk that's exactly at the limit is accepted.
- `tolerance_percent` is how far the dairy's meter may be from the docket before the form queries it. It's 0.5 if it's left out.
- Each of the `stops` has a `farm`, its `expected_liters`, which are used to keep room for it, and its tank's `chart`, as rows of `[millimeters, liters]`.

### Changing a farm's kind of milk
The form won't start while a present trace has a pickup whose kind differs from the route's for that supplier. It names the farm, exits with 1 and changes nothing. Put the old kind back until that milk is washed out of every compartment, or its pickup is undone. Delivering it isn't enough. After the change, undoing that wash is refused too.

- The form can't know which kind is right, and never changes a pickup's. Milk that was wrongly collected as organic stays organic in the docket, and so does what it was mixed with, so tell the dairy.
- It goes by supplier numbers, so it doesn't notice if a farm's number is changed too, or if the farm is taken off the route.
- After the wash, a farm's row has the route's kind, even beside liters that were collected as the other.
- An older docket may have both kinds from one farm in its traces. Take that farm off the route until one of them is washed out.

## What's proved
The proofs cover how each answer is worked out. Drawing it on the screen is only tested, and so is that a key acts on the farm, compartment or entry that the driver chose.

### For any docket, even one whose file has been edited
**Liters**
- No compartment holds more than its capacity.
- No pickup is above the temperature limit that's recorded with it.
- Every liter collected is in a compartment or has been delivered, and each compartment holds what went in less what came out.
- Undo leaves every compartment's liters, trace and mark as they were before the last entry, and keeps that entry as struck out.

**Traces and bottles**
- A trace has the sample of every pickup whose milk could have reached that compartment since its last wash, through any chain of pumping, and no others.
- A compartment's milk counts as organic only if no conventional milk could have reached it since its last wash.
- Every list of samples, past or present, has each pickup's latest bottle number, with its time and its other figures as they were recorded. The number in a farm's row is only tested.
- A correction changes one pickup's number. It changes no liters, time or mark, nor what's suspect, and no trace gains or loses a pickup.
- A sample counts as reused if, and only if, a later pickup has its bottle, going by the corrected numbers.

**Failed checks**

A failed load's pickups are those in its trace when it was checked, or for a late result, when it was delivered. Its tankfuls are those pickups, and any others from the same farms in the same runs.

- A compartment is FAILED if, and only if, one of these has happened since its last wash: it failed a check, it made a delivery that has failed, or it was pumped into from a FAILED one.
- Any other compartment is SUSPECT if, and only if, its trace has part of a failed load's tankful.
- A delivery is suspect if, and only if, its trace at the time had part of such a tankful, however late the load failed.
- A failed check changes the mark only of a compartment whose trace has part of that load's tankfuls. That's for a load with a pickup in it. That `f` refuses a clean compartment is only tested.
- A late result lists just that load's pickups, both when it's recorded and when it's opened from the history.
- A compartment's samples to test are just the pickups in its trace that are a failed load's own.
- A compartment counts as having failed its own check if, and only if, since its last wash it failed one or made a delivery that has failed.

**Proposals**
- There's a proposal if, and only if, the farm's tankful isn't suspect and the compartments that suit its milk have room for it.
- A proposal places every liter, fits, and fills each compartment to the top before the next.
- It never sends organic milk where conventional milk has been since a wash, conventional milk into organic, or any milk into a FAILED or SUSPECT compartment.
- Compartments that the driver chooses are filled in the order given, each to the top before the next, and no other gets any milk.
- When the milk doesn't fit, the advised depth fits, and no lower depth on the chart does. That counts the room in the driver's own choice, or else all the room that a proposal may use. Advice is left out only if no depth that fits would take any milk.

### As an entry is made
These aren't checked again when the file is read.

- The form reads the depth, the temperature and the bottle as they were typed, and takes the limit from the route. It refuses a temperature that has a letter or is below -0.5 °C, and a bottle that's in use, and accepts any form with nothing wrong in it.
- A depth is converted if, and only if, the chart covers it. The liters are the chart's own figure at one of its rows, and within half a liter of a straight line between rows.
- A depth after pumping is accepted if, and only if, it's whole, is on the chart, takes something and leaves something. The liters left are the chart's for that depth, and with the liters taken they add up to the chart's for the first depth.
- No two pickups in the compartments' present traces have the same bottle number. That's checked every time a pickup or a correction is recorded.
- A correction has the number that was typed. Any new number is accepted, unless two pickups in the present traces would then share it.
- These raise a question, and are recorded only after the `y` key:
  - a pickup or a pumping that would cost any organic milk its status
  - a pickup into a FAILED or SUSPECT compartment, or from a suspect tankful
  - pumping between two compartments whose marks differ
  - a pickup that finds fewer liters than were left. Looking up what was left is only tested.
- The form starts, and an entry or an undo takes effect, only if every pickup in the present traces has the route's kind of milk for its supplier. That's checked each time, and the check objects to nothing else.
- A save goes ahead only if the file has bytes that this window read at the start, or wrote or tried to write itself. That's checked at every save. That the warning says to restart, and that a save isn't refused without cause, are only tested.
- An entry or an undo takes effect only once its save has succeeded. Otherwise the program carries on without it, and gives a warning. What the file holds after a failed save is only tested.

### Where the proofs stop
- The step from the form to the record is only tested: that a pickup is saved with the figures that were read, and in the compartments that were proposed or chosen.
- They trust Stet's library to replace the file only if it's still as it was just read. That has the gap described under "If something else changes the docket".
- An edited file opens as long as its entries could have happened. It has no charts, so a pickup of 800 mm and 3,300 L that's edited to 7,000 L, along with its share, opens as 7,000 L. An edit can also raise a pickup's limit, change its farm, its kind of milk or the liters it left, repeat a bottle, or remove an entry.
- The proofs are about what's recorded. Milk that's moved without an entry, or whose entry is undone, is in no trace.
- They don't rule out a panic. One in the middle of a key's work puts the screen back as it was before that key.

## What's only tested
- That a proposal keeps room for each later stop, the nearest first, if any placing could, counting none in a FAILED or SUSPECT compartment, and that ties are broken as NOTES.md says. That's compared with a model that tries every placing, on up to five compartments in any state, with farms that give more or less than expected.
- That no clean compartment is opened for milk that could top up others, if a later farm with the other kind is too big to fit.
- The screens and keys, including the words of each question. Random keys and random jobs on the example route check that the liters, the traces and the proposal on the screen are right, and that what's recorded is what was typed and shown. Drawn days check which rows say "test". Drawn tankers of seven to nine compartments check that all that Enter would record is shown at 80 by 24.
- That a late result is for the delivery that the driver chose, and needs a yes. Drawn days check its list and its marks on the screen.
- That undo selects the farm that was undone, that a farm is done once its tank is emptied, the run's totals, and comparing the meter.
- A farm's liters taken and left, that room is kept for what's left unless it's suspect, skipped or too warm, and that a new run's question names it.
- That an older docket opens, and that the file reads back as it was saved, including through a crash, a power cut or a full disk. After a save has failed, a restart finds what the screen showed, or the driver was warned that it might not. With several windows on one file, just those that have seen it can change it.
