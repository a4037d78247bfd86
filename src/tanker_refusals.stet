// Which events can't happen, and why.
part of tanker

pub type Refusal =
  | too_warm
  | no_milk
  | no_such_compartment
  | no_such_delivery
  | no_such_pickup
  | same_bottle
  | same_compartment
  | no_room(compartment: Size)
  | not_enough_milk(compartment: Size)
  | not_empty(compartment: Size)
  | does_not_add_up

// Says when an event has to be accepted, so that a tanker that refused everything wouldn't do.
spec fn is_possible(compartments: [Compartment], entries: [Entry], event: Event) -> Bool {
  match event {
    :collect(pickup) => pickup.reading.celsius <= pickup.reading.max_celsius
      and pickup.shares.sum() == pickup.reading.liters > 0
      and pickup.shares.size == compartments.size
      and every at, share in pickup.shares {
        compartments[at].liters + share <= compartments[at].capacity
      }
    :pump(pumping) => pumping.from != pumping.to
      and max(pumping.from, pumping.to) < compartments.size
      and 0 < pumping.liters <= compartments[pumping.from].liters
      and compartments[pumping.to].liters + pumping.liters <= compartments[pumping.to].capacity
    :deliver(delivery) => delivery.compartment < compartments.size
      and delivery.liters == compartments[delivery.compartment].liters > 0
    :fail_check(at) => at < compartments.size
    :fail_delivery(late) => late.compartment < compartments.size
      and late.delivery < entries.size
      and entries[late.delivery].time == late.delivered_at
      and entries[late.delivery].event is :deliver(delivery)
      and delivery.compartment == late.compartment
    :wash(at) => at < compartments.size and compartments[at].liters == 0
    :correct_bottle(correction) => is_in_bottle(entries, correction.source, correction.from)
      and entries[correction.source].event is :collect(pickup)
      and pickup.reading.farm == correction.farm
      and correction.to != correction.from
    :refuse(_) | :skip(_) | :start_run => true
  }
}

// Returns why this event can't happen now, or none if it can.
pub fn Tanker.refusal(self, event: Event) -> Refusal? {
  claim (result is none) == is_possible(@compartments, @entries, event)

  match event {
    :collect(pickup) => @pickup_refusal(pickup)
    :pump(pumping) => @pumping_refusal(pumping)
    :deliver(delivery) => @delivery_refusal(delivery)
    :fail_check(at) => if at < @compartments.size { none } else { :no_such_compartment }
    :fail_delivery(late) => @late_result_refusal(late)
    :wash(at) => @wash_refusal(at)
    :correct_bottle(correction) => @correction_refusal(correction)
    :refuse(_) | :skip(_) | :start_run => none
  }
}

fn Tanker.pickup_refusal(self, pickup: Pickup) -> Refusal? {
  if pickup.reading.celsius > pickup.reading.max_celsius { return :too_warm }
  if pickup.reading.liters == 0 { return :no_milk }
  if pickup.shares.size != @compartments.size { return :no_such_compartment }
  for at, share in pickup.shares {
    if share > @compartments[at].room() { return :no_room(at) }
  }

  if pickup.shares.sum() != pickup.reading.liters { return :does_not_add_up }
  none
}

fn Tanker.pumping_refusal(self, pumping: Pumping) -> Refusal? {
  from = @compartments.get(pumping.from) else return :no_such_compartment
  to = @compartments.get(pumping.to) else return :no_such_compartment
  if pumping.from == pumping.to { return :same_compartment }
  if pumping.liters == 0 { return :no_milk }
  if pumping.liters > from.liters { return :not_enough_milk(pumping.from) }
  if pumping.liters > to.room() { return :no_room(pumping.to) }
  none
}

fn Tanker.delivery_refusal(self, delivery: Delivery) -> Refusal? {
  compartment = @compartments.get(delivery.compartment) else return :no_such_compartment
  if compartment.liters == 0 { return :no_milk }
  if delivery.liters != compartment.liters { return :does_not_add_up }
  none
}

fn Tanker.late_result_refusal(self, late: LateResult) -> Refusal? {
  if late.compartment >= @compartments.size { return :no_such_compartment }
  if @late_result_for(late.delivery) == late { none } else { :no_such_delivery }
}

// Returns the result that would fail the entry at this index, or none if that isn't a delivery.
pub fn Tanker.late_result_for(self, index: Size) -> LateResult? {
  entry = try @entries.get(index)
  :deliver(delivery) = entry.event else return none
  LateResult { delivery: index, compartment: delivery.compartment, delivered_at: entry.time }
}

fn Tanker.wash_refusal(self, at: Size) -> Refusal? {
  compartment = @compartments.get(at) else return :no_such_compartment
  if compartment.liters > 0 { :not_empty(at) } else { none }
}

fn Tanker.correction_refusal(self, correction: Correction) -> Refusal? {
  entry = @entries.get(correction.source) else return :no_such_pickup
  :collect(pickup) = entry.event else return :no_such_pickup
  if correction.farm != pickup.reading.farm or correction.from != @bottle_of(correction.source) {
    return :no_such_pickup
  }

  if correction.to == correction.from { :same_bottle } else { none }
}
