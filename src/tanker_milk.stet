// Whether a compartment's milk is organic or conventional, and which kind may be added to it.
part of tanker

// Returns what the milk in this compartment counts as, or what any milk that's added to it would.
pub fn Tanker.milk_in(self, at: Size) -> MilkKind {
  require at < @compartments.size

  claim (result == :organic) == is_free_of_conventional(@entries, at)

  if @compartments[at].sources.all(source => is_organic_pickup(@entries[source].event)) {
    :organic
  } else {
    :conventional
  }
}

fn is_organic_pickup(event: Event) -> Bool {
  event is :collect(pickup) and pickup.reading.farm.milk == :organic
}

// True if this kind of milk can be added to the compartment with no organic milk losing its status.
pub fn Tanker.suits(self, at: Size, milk: MilkKind) -> Bool {
  require at < @compartments.size

  match milk {
    :organic => @milk_in(at) == :organic
    :conventional => @milk_in(at) == :conventional or @compartments[at].liters == 0
  }
}
