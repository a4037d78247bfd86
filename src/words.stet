// How events and refusals are put to the driver.
import zone { Zone }
import ./caution { Caution }
import ./docket_file { SaveFailure }
import ./events { Bottle, Event, Reading, receivers }
import ./kinds { ChangedKind }
import ./route { Farm }
import ./run { Shortfall, Tally }
import ./tanker { Refusal, Tanker }
import ./units { Liters, celsius_text, liters_text }

// Returns the numbers of the compartments that get a share, as in "1+3".
pub fn compartments_text(shares: [Liters]) -> Text {
  receivers(shares).map(at => "{at + 1}").join("+")
}

pub fn time_text(local_zone: Zone, time: Moment) -> Text {
  local_zone.format("%d/%m/%y %H:%M", time)
}

fn amount_text(reading: Reading) -> Text {
  rest = reading.rest else return liters_text(reading.liters)
  "{liters_text(reading.liters)} ({liters_text(rest.liters)} left)"
}

pub fn event_text(local_zone: Zone, event: Event) -> Text {
  match event {
    :collect(pickup) => "Collected {amount_text(pickup.reading)} into {compartments_text(pickup.shares)} from {pickup.reading.farm.name}"
    :refuse(milk) => "Refused milk at {celsius_text(milk.celsius)} from {milk.farm.name}"
    :skip(farm) => "Skipped {farm.name}"
    :pump(pumping) =>
      "Pumped {liters_text(pumping.liters)} from {pumping.from + 1} to {pumping.to + 1}"
    :deliver(delivery) => "Delivered {liters_text(delivery.liters)} from {delivery.compartment + 1}, {delivery.comparison().text()}"
    :fail_check(at) => "Compartment {at + 1} failed its quality check"
    :fail_delivery(late) => "Compartment {late.compartment + 1}'s delivery on {time_text(local_zone, late.delivered_at)} failed its check"
    :wash(at) => "Washed compartment {at + 1}"
    :start_run => "Started a new run"
    :correct_bottle(correction) =>
      "Corrected bottle {correction.from} to {correction.to} for {farm_text(correction.farm)}"
  }
}

pub fn refusal_text(tanker: Tanker, refusal: Refusal) -> Text {
  match refusal {
    :too_warm => "The milk is above the temperature limit."
    :no_milk => "There's no milk to move."
    :no_such_compartment => "There's no such compartment."
    :no_such_delivery => "Choose a delivery."
    :no_such_pickup => "Choose a pickup."
    :same_bottle => "The pickup already has that number, so nothing was recorded."
    :same_compartment => "Choose a different compartment."
    :no_room(at) =>
      "Compartment {at + 1} only has room for {liters_text(tanker.compartments[at].room())}."
    :not_enough_milk(at) =>
      "Compartment {at + 1} only holds {liters_text(tanker.compartments[at].liters)}."
    :not_empty(at) => "Compartment {at + 1} still has milk in it."
    :does_not_add_up => "Every liter has to be in a compartment."
  }
}

pub fn caution_text(caution: Caution) -> Text {
  match caution {
    :mixes_organic(at) => "Organic and conventional milk will mix in compartment {at + 1}, and none of it will count as organic."
    :mixes_failed(at) =>
      "All of the milk in compartment {at + 1} will count as having failed its check."
    :mixes_suspect(at) =>
      "All of the milk in compartment {at + 1} will be suspect, as some may be from a failed load."
  }
}

pub fn shortfall_text(shortfall: Shortfall) -> Text {
  "You left {liters_text(shortfall.left)} here, but found only {liters_text(shortfall.found)}."
}

// The supplier number is given too, since two farms can have the same name.
fn farm_text(farm: Farm) -> Text { "{farm.name} ({farm.supplier})" }

pub fn leftover_text(tally: Tally) -> Text {
  "{liters_text(tally.liters_left())} at {farm_text(tally.last.reading.farm)}"
}

pub fn clash_text(bottle: Bottle, holder: Farm) -> Text {
  "Bottle {bottle} already has the sample from {farm_text(holder)}. If that's wrong too, correct it first. To swap two numbers, give one a spare number for now."
}

fn kinds_text(change: ChangedKind) -> Text {
  "{farm_text(change.farm)} is {change.farm.milk.title} in the route, but was collected as {change.collected_as.title}"
}

pub fn kind_at_start_text(change: ChangedKind) -> Text {
  if change.has_both {
    return "{kinds_text(change)} too. Take it off the route until one of the two is washed out or its pickup is undone."
  }

  "{kinds_text(change)}. Put {change.collected_as.title} back until that milk is washed out or its pickup is undone."
}

pub fn kind_in_change_text(change: ChangedKind) -> Text {
  "Not recorded, because {kinds_text(change)}, and that milk would be in a trace. First quit, and put {change.collected_as.title} back."
}

pub fn save_failure_text(failure: SaveFailure) -> Text {
  match failure {
    :changed => "Not recorded: something else has changed the docket's file. Quit and restart."
    :not_saved(error) => "Not recorded, because it can't be saved: {error}."
    :in_doubt(error) => "Not recorded, because it can't be saved: {error}. The file may have this change anyway, so check the history if you restart."
  }
}
