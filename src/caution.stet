// Events that spoil milk. They're still recorded if the driver says that they happened, because a
// trace would otherwise miss them.
import ./events { Event, receivers }
import ./route { MilkKind }
import ./tanker { Tanker }

pub type Caution = mixes_organic(compartment: Size) | mixes_failed(compartment: Size)

// The event has to be one that the tanker doesn't refuse.
pub fn cautions(tanker: Tanker, event: Event) -> List<Caution> {
  match event {
    :collect(pickup) => receivers(pickup.shares)
      .flat_map(at => cautions_for_adding(tanker, at, pickup.reading.farm.milk, has_failed: false))
    :pump(pumping) => cautions_for_adding(
      tanker,
      pumping.to,
      tanker.milk_in(pumping.from),
      tanker.compartments[pumping.from].has_failed,
    )
    :refuse(_) | :skip(_) | :deliver(_) | :fail_check(_) | :wash(_) | :start_run => []
  }
}

// `milk` and `has_failed` describe the milk that's added.
fn cautions_for_adding(
  tanker: Tanker,
  at: Size,
  milk: MilkKind,
  has_failed: Bool,
) -> List<Caution> {
  var found = List<Caution>()
  if not tanker.suits(at, milk) { found.push(:mixes_organic(at)) }
  if tanker.compartments[at].has_failed != has_failed { found.push(:mixes_failed(at)) }
  found
}
