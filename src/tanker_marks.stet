// What failed checks lead to: the marks, the samples to test and the suspect deliveries.
part of tanker

fn tankful_of(entries: [Entry], runs: [Size], source: Size) -> Tankful {
  Tankful { run: runs[source], supplier: entries[source].pickup().reading.farm.supplier }
}

// Returns the pickups in a compartment's trace whose samples are to be tested, by their index in
// the entries. Another part of a failed load's tankful isn't one, and nor is milk that came
// afterward.
pub fn Tanker.to_test(self, at: Size) -> Set<Size> {
  require at < @compartments.size

  claim every source: Size {
    result.has(source) == (could_reach(@entries, source, at) and is_failed_pickup(@entries, source))
  }

  @compartments[at].sources.intersection(@failed.pickups)
}

pub type Standing = sound | suspect | failed(Failure)

pub fn Tanker.standing(self, at: Size) -> Standing {
  require at < @compartments.size

  claim (result is :failed(_)) == counts_as_failed(@entries, at)
  claim (result is :failed(:own_check)) == failed_own_check(@entries, at)
  claim (result is :suspect) == is_suspect(@entries, at)

  compartment = @compartments[at]
  if compartment.failure is some(failure) { return :failed(failure) }
  if compartment.sources.any(source => @is_failed_part(source)) { :suspect } else { :sound }
}

// A standing without its reason. Two FAILED compartments have the same mark, however each failed,
// so pumping between them raises no question about it.
pub type Mark = unmarked | suspect | failed

pub fn Tanker.mark(self, at: Size) -> Mark {
  require at < @compartments.size

  claim (result == :failed) == counts_as_failed(@entries, at)
  claim (result == :suspect) == is_suspect(@entries, at)

  match @standing(at) {
    :sound => :unmarked
    :suspect => :suspect
    :failed(_) => :failed
  }
}

// True of any part of a failed load's tankful, and not only of that load's own pickups.
fn Tanker.is_failed_part(self, source: Size) -> Bool {
  claim result == is_failed_part(@entries, source)

  @failed.tankfuls.has(tankful_of(@entries, @runs, source))
}

// True if a failed load had some of what's in this farm's tank on this run.
pub fn Tanker.is_tank_suspect(self, farm: Farm) -> Bool {
  claim result == is_failed_tankful(@entries, run_of(@entries, @entries.size), farm.supplier)

  @failed.tankfuls.has(Tankful { run: @run, supplier: farm.supplier })
}

// Returns the index of each delivery whose trace had a part of what's now a failed load's tankful.
pub fn Tanker.suspect_deliveries(self) -> Set<Size> {
  claim every index, entry in @entries {
    result.has(index)
      == (entry.event is :deliver(delivery)
        and had_failed_part(@entries, index, delivery.compartment))
  }

  // `with_failed_part` is the compartments that have one at this point.
  var deliveries = Set<Size>(), with_failed_part = Set<Size>()
  for index, entry in @entries {
    invariant every at: Size {
      with_failed_part.has(at) == had_failed_part(@entries, index, at)
    }

    invariant every done, made in @entries {
      deliveries.has(done)
        == (done < index
          and made.event is :deliver(delivery)
          and had_failed_part(@entries, done, delivery.compartment))
    }

    prove every at: Size {
      had_failed_part(@entries, index + 1, at) == match entry.event {
        :collect(pickup) if (pickup.shares.get(at) else 0) > 0 =>
          had_failed_part(@entries, index, at) or is_failed_part(@entries, index)
        :pump(pumping) if pumping.to == at =>
          had_failed_part(@entries, index, at) or had_failed_part(@entries, index, pumping.from)
        :wash(washed) if washed == at => false
        else => had_failed_part(@entries, index, at)
      }
    }

    match entry.event {
      :collect(pickup) if @is_failed_part(index) =>
        with_failed_part.extend(receivers(pickup.shares))
      :pump(pumping) if with_failed_part.has(pumping.from) => with_failed_part.add(pumping.to)
      :wash(washed) => with_failed_part.swap_remove(washed)
      :deliver(delivery) if with_failed_part.has(delivery.compartment) => deliveries.add(index)
      else => {}
    }
  }

  deliveries
}
