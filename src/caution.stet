// Events that spoil milk. They're still recorded if the driver says that they happened, because a
// trace would otherwise miss them.
import ./events { Event }
import ./route { MilkKind }
import ./tanker { Tanker }

pub type Caution = mixes_organic(compartment: Size)

// The event has to be one that the tanker doesn't refuse.
pub fn cautions(tanker: Tanker, event: Event) -> List<Caution> {
  var found = List<Caution>()
  match event {
    :collect(pickup) => for at, share in pickup.shares {
      if share > 0 {
        found.append(cautions_for_adding(tanker, at, pickup.reading.farm.milk))
      }
    }
    :pump(pumping) => found = cautions_for_adding(tanker, pumping.to, tanker.milk_in(pumping.from))
    :refuse(_) | :skip(_) | :deliver(_) | :wash(_) | :start_run => {}
  }

  found
}

fn cautions_for_adding(tanker: Tanker, at: Size, milk: MilkKind) -> List<Caution> {
  if tanker.suits(at, milk) { [] } else { [:mixes_organic(at)] }
}
