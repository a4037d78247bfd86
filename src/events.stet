// What can happen to a tanker. Compartments are counted from 0 here, and from 1 on the screen.
import ./meter { Comparison }
import ./route { Farm }
import ./units { Celsius, Liters, Millimeters }

pub type Bottle = Int where it >= 0

// What stayed in a farm's tank, and the dipstick's depth after pumping.
pub data Rest { depth: Millimeters, liters: Liters } where liters > 0

// What the driver found at a farm. It has its own copy of the farm, the liters and the limit, so
// that a later change to the route file doesn't change what was recorded.
pub data Reading {
  farm: Farm,
  depth: Millimeters,
  // The liters that are taken, which are all of them unless there's a `rest`.
  liters: Liters,
  celsius: Celsius,
  max_celsius: Celsius,
  bottle: Bottle,
  rest: Rest? = none,
}

pub fn Reading.liters_left(self) -> Liters { @rest?.liters else 0 }

// The liters that were in the tank at the first depth.
pub fn Reading.liters_found(self) -> Int { @liters + @liters_left() }

// `shares` has the liters that went into each compartment.
pub data Pickup { reading: Reading, shares: List<Liters> }

// Returns the compartments that get a share.
pub fn receivers(shares: [Liters]) -> List<Size> {
  claim every at: Size { result.has(at) == (at < shares.size and shares[at] > 0) }

  var found = List<Size>()
  for at, share in shares {
    if share > 0 { found.push(at) }
  }

  found
}

pub data Pumping { from: Size, to: Size, liters: Liters }

// `liters` is what the compartment held by the docket, and `metered` is what the dairy measured.
pub data Delivery { compartment: Size, liters: Liters, metered: Liters }

pub fn Delivery.comparison(self) -> Comparison {
  Comparison { docket_liters: @liters, metered: @metered }
}

// A failed check of a load that was delivered earlier. `delivery` is that delivery's index in the
// entries, since two can have the same time.
pub data LateResult { delivery: Size, compartment: Size, delivered_at: Moment }

// The right bottle number for the pickup whose index in the entries is `source`. That entry stays
// as it was made.
pub data Correction { source: Size, farm: Farm, from: Bottle, to: Bottle }

// Milk that the driver refused at the farm because it was too warm. That's recorded, unlike a
// `Refusal`, which is the tanker's reason that an event can't be.
pub data WarmMilk { farm: Farm, celsius: Celsius }

pub type Event =
  | collect(Pickup)
  | refuse(WarmMilk)
  | skip(Farm)
  | pump(Pumping)
  | deliver(Delivery)
  | fail_check(compartment: Size)
  | fail_delivery(LateResult)
  | wash(compartment: Size)
  | start_run
  | correct_bottle(Correction)

pub data Entry { time: Moment, event: Event }

// Only for an entry that's known to be a pickup, as any source of a trace is.
pub fn Entry.pickup(self) -> read Pickup {
  :collect(pickup) = @event else panic("only a pickup is a source")
  pickup
}
