// What the driver does at a farm.
part of app

// Milk that has been measured, and is waiting to be given compartments.
pub data Placing {
  reading: Reading,
  proposal: List<Liters>?,
  // The first later farm that the proposal doesn't leave room for.
  full_at: Farm?,
  // The compartments that the driver has chosen instead, in the order that they'll be filled.
  chosen: List<Size> = [],
}

pub fn App.shares(self, placing: Placing) -> List<Liters>? {
  if placing.chosen.is_empty() { return placing.proposal }
  plan.fill_in_order(@docket.tanker, placing.chosen, placing.reading.liters)
}

// Returns where to stop pumping, if the milk doesn't fit.
pub fn App.advice(self, placing: Placing) -> Advice? {
  spec allowed = if not placing.chosen.is_empty() {
    plan.room_in_all(@docket.tanker, placing.chosen)
  } else if @docket.tanker.is_tank_suspect(placing.reading.farm) {
    0
  } else {
    plan.room_for_all(@docket.tanker, placing.reading.farm.milk)
  }

  claim if placing.reading.liters <= allowed {
    result is none
  } else {
    liters_at(@stop().chart, placing.reading.depth) is some(found)
      and is_best_advice(result, @stop().chart, found, allowed)
  }

  (tanker, chart, reading) = (@docket.tanker, @stop().chart, placing.reading)
  room = if not placing.chosen.is_empty() {
    placing.chosen.sum(at => tanker.compartments[at].room())
  } else if tanker.is_tank_suspect(reading.farm) {
    0
  } else {
    plan.room_to_propose(tanker, reading.farm.milk)
  }

  if reading.liters <= room { return none }
  advise(chart, liters_on_chart(chart, reading.depth), room)
}

pub fn Placing.toggled(self, at: Size) -> Placing {
  chosen = if @chosen.has(at) { @chosen.filter(other => other != at) } else { @chosen + [at] }
  Placing { ..self, chosen }
}

pub fn App.run(self) -> Run { Run.current(@docket.tanker.entries) }

pub fn App.stop(self) -> read Stop { @route.stops[@selected_stop] }

fn App.select_first_waiting_stop(edit self) {
  run = @run()
  @selected_stop = @route.stops.find_where(stop => run.is_waiting(stop.farm)) else 0
}

fn App.select_next_waiting_stop(edit self) {
  if @run().waiting_after(@route.value, @selected_stop).first() is some(next) {
    @selected_stop = next
  }
}

// The farm may be from another route, and then has no stop.
fn App.select_stop_of(edit self, farm: Farm) {
  if @route.stops.find_where(stop => stop.farm.supplier == farm.supplier) is some(at) {
    @selected_stop = at
  }
}

const already_collected = "This farm's milk has been collected on this run. For a new run, press n."

fn App.is_stop_collected(self) -> Bool { @run().is_emptied(@stop().farm) }

// A farm can be tried again until its tank has been emptied.
pub fn App.open_stop(edit self) {
  if @is_stop_collected() { return @warn(already_collected) }
  @form = Form {}
  @go_to(:reading)
}

pub fn App.skip_stop(edit self, now: Moment) {
  if @is_stop_collected() { return @warn(already_collected) }
  @submit(:skip(@stop().farm), now)
}

pub fn App.start_run(edit self) {
  var text = "Start a new run? Every farm will be waiting again. The compartments and their traces stay as they are."
  leftovers = @run().leftovers()
  if not leftovers.is_empty() { text.add("\n\nThe form will forget the milk that was left:") }
  for tally in leftovers { text.add("\n{leftover_text(tally)}") }
  @ask(text, :start_run)
}

table next_field(field: Field) -> Field? {
  :depth       => :temperature
  :temperature => :bottle
  :bottle      => none
}

// Handles Enter in a field of the form, and returns the field to type in next.
pub fn App.enter_field(edit self, field: Field) -> Field {
  @check_field(field) catch e {
    match e {
      Mistake(mistake) => {
        @warn(mistake.message)
        return mistake.field
      }
      TooWarm(milk) => {
        limit = celsius_text(@route.max_celsius)
        @ask(
          "Don't take this milk. {celsius_text(milk.celsius)} is above the limit of {limit}. Record it as refused?",
          :refuse(WarmMilk { farm: @stop().farm, celsius: milk.celsius }),
        )
        return :temperature
      }
    }
  }

  next_field(field) else field
}

fn App.check_field(edit self, field: Field) {
  @notice = none
  if next_field(field) is not none {
    return @form.check(field, @route.value, @stop(), @docket.tanker)
  }

  @go_to(:placing(@placing_for(@form.reading(@route.value, @stop(), @docket.tanker))))
}

fn App.placing_for(self, take reading: Reading) -> Placing {
  claim result.reading == old reading and result.chosen.is_empty()

  // Nothing is proposed for suspect milk, and any other gets a proposal just when there's room.
  claim (result.proposal is not none)
    == (not @docket.tanker.is_tank_suspect(result.reading.farm)
      and result.reading.liters <= plan.room_for_all(@docket.tanker, result.reading.farm.milk))

  if @docket.tanker.is_tank_suspect(reading.farm) {
    return Placing { reading, proposal: none, full_at: none }
  }

  later = @run()
    .stops_to_come(@route.value, @selected_stop)
    .filter(stop => not @docket.tanker.is_tank_suspect(stop.farm))
  proposal = plan.propose(@docket.tanker, reading.farm.milk, reading.liters, later)
  fitting =
    proposal.map(shares => plan.stops_that_fit(@docket.tanker, reading.farm.milk, shares, later))
  full_at: Farm? = if fitting is some(count) { later.get(count)?.farm } else { none }
  Placing { reading, proposal, full_at }
}

pub fn App.start_leaving_some(edit self, take placing: Placing) {
  @typed_depth_after.clear()
  @go_to(:depth_after(placing))
}

// The driver's own choice of compartments stays, since the depth may have been chosen to fill them.
pub fn App.leave_some(edit self, placing: Placing) {
  reading = pumped_down(placing.reading, @stop().chart, @typed_depth_after) catch mistake {
    return @warn(mistake.message)
  }

  @go_to(:placing(Placing { ..@placing_for(reading), chosen: placing.chosen }))
}

pub fn App.collect(edit self, placing: Placing, now: Moment) {
  shares = @shares(placing) else return
  @submit(:collect(Pickup { reading: placing.reading, shares }), now)
}
