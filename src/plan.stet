// Proposes compartments for a farm's milk.
import ./events { receivers }
import ./failures { counts_as_failed, has_failed_part }
import ./mixing { is_free_of_conventional }
import ./route { MilkKind, Stop }
import ./tanker { Tanker }
import ./units { Liters }

// Returns the liters for each compartment, or none if those that suit this milk don't have room for
// it. `later` is the stops that are still to come, in order.
pub fn propose(tanker: Tanker, milk: MilkKind, liters: Liters, later: [Stop]) -> List<Liters>? {
  claim (result is not none) == (liters <= room_for_all(tanker, milk))
  claim if result is some(shares) {
    shares.size == tanker.compartments.size
      and shares.sum() == liters
      and every at, share in shares {
        tanker.compartments[at].liters + share <= tanker.compartments[at].capacity
      }
  }

  claim if result is some(shares) {
    every at, share in shares {
      if counts_as_failed(tanker.entries, at) { share == 0 }
    }
  }

  // Good milk isn't sent on top of milk from a failed load, however that got there.
  claim if result is some(shares) {
    every at, share in shares {
      if has_failed_part(tanker.entries, at) { share == 0 }
    }
  }

  // Organic milk isn't sent where conventional milk has been, or conventional into organic milk.
  claim if result is some(shares) {
    every at, share in shares {
      if share > 0 and milk == :organic { is_free_of_conventional(tanker.entries, at) }
    }
  }

  claim if result is some(shares) {
    every at, share in shares {
      if share > 0 and milk == :conventional and tanker.compartments[at].liters > 0 {
        not is_free_of_conventional(tanker.entries, at)
      }
    }
  }

  // Split milk fills each compartment to the top before the next.
  claim if result is some(shares) { fills_each_to_the_top(tanker, shares) }

  rooms = usable_rooms(tanker, milk)
  if liters > rooms.sum() { return none }

  // There are nine compartments at most, so every choice of them is tried.
  spaces = spaces_of(tanker)
  var best = fill(rooms, liters), best_rank = rank(spaces, milk, best, later)
  for choice in 1..1 << rooms.size {
    invariant every at, share in best { share <= rooms[at] }
    invariant fills_each_to_the_top(tanker, best)

    chosen_rooms: List<Liters> =
      List.filled_by(rooms.size, at => if is_chosen(choice, at) { rooms[at] } else { 0 })
    if liters > chosen_rooms.sum() { continue }
    shares = fill(chosen_rooms, liters)
    shares_rank = rank(spaces, milk, shares, later)
    if shares_rank > best_rank { (best, best_rank) = (shares, shares_rank) }
  }

  best
}

// Returns the liters for each compartment when the driver chooses them, and fills them in `order`.
// These come to less than `liters` if there isn't room.
pub fn fill_in_order(tanker: Tanker, order: [Size], liters: Liters) -> List<Liters> {
  require every position, at in order {
    at < tanker.compartments.size and not order[..position].has(at)
  }

  claim result.size == tanker.compartments.size
  claim every at, share in result {
    if not order.has(at) { share == 0 }
  }

  // Each takes as much as it can of the milk that those before it had no room for.
  claim every position, at in order {
    result[at] == min(room_in(tanker, at), max(liters - room_in_all(tanker, order[..position]), 0))
  }

  claim result.sum() == min(liters, room_in_all(tanker, order))

  rooms: List<Liters> = order.map(at => tanker.compartments[at].room())
  var shares: List<Liters> = List.filled(tanker.compartments.size, 0)
  filled = fill(rooms, liters)
  for position, share in filled {
    invariant every at, placed in shares { placed == 0 or order[..position].has(at) }
    invariant every i in 0..position { shares[order[i]] == filled[i] }
    invariant shares.sum() == filled[..position].sum()

    shares[order[position]] = share
  }

  shares
}

// Returns all the room that a proposal may use, with none held back for later stops.
pub fn room_to_propose(tanker: Tanker, milk: MilkKind) -> Int {
  claim result == room_for_all(tanker, milk)

  usable_rooms(tanker, milk).sum()
}

spec fn room_in(tanker: Tanker, at: Int) -> Int {
  compartment = tanker.compartments.get(at) else return 0
  compartment.capacity - compartment.liters
}

pub spec fn room_in_all(tanker: Tanker, chosen: [Size]) -> Int {
  chosen.sum(at => room_in(tanker, at))
}

// The room in a compartment, or 0 if this milk would be spoiled there or would spoil what's there.
spec fn room_for(tanker: Tanker, at: Int, milk: MilkKind) -> Int {
  compartment = tanker.compartments.get(at) else return 0
  is_organic = is_free_of_conventional(tanker.entries, at)
  if counts_as_failed(tanker.entries, at) or has_failed_part(tanker.entries, at) { return 0 }
  if milk == :organic and not is_organic { return 0 }
  if milk == :conventional and is_organic and compartment.liters > 0 { return 0 }
  room_in(tanker, at)
}

pub spec fn room_for_all(tanker: Tanker, milk: MilkKind) -> Int {
  range_list(0, tanker.compartments.size).sum(at => room_for(tanker, at, milk))
}

spec fn fills_each_to_the_top(tanker: Tanker, shares: [Liters]) -> Bool {
  every next, share in shares {
    every at in 0..next {
      share == 0 or shares[at] == 0 or shares[at] == room_in(tanker, at)
    }
  }
}

// Returns the room that each compartment has for this kind of milk.
fn usable_rooms(tanker: Tanker, milk: MilkKind) -> List<Liters> {
  claim result.size == tanker.compartments.size
  claim every at, room in result { room == room_for(tanker, at, milk) }

  List.filled_by(tanker.compartments.size, at => if tanker.suits(at, milk) {
    sound_room(tanker, at)
  } else {
    0
  })
}

// Good milk would be lost in a compartment that's failed or suspect.
fn sound_room(tanker: Tanker, at: Size) -> Liters {
  if tanker.mark(at) is :unmarked { tanker.compartments[at].room() } else { 0 }
}

// Fills each room to the top before starting the next. A driver has no meter, so that's the only
// way of splitting a farm's milk that gives known amounts.
fn fill(rooms: [Liters], liters: Liters) -> List<Liters> {
  claim result.size == rooms.size and result.sum() == min(liters, rooms.sum())
  claim every at, share in result { share <= rooms[at] }
  claim every at, share in result { share == min(rooms[at], max(liters - rooms[..at].sum(), 0)) }
  claim every next, share in result {
    every at in 0..next { share == 0 or result[at] == rooms[at] }
  }

  var shares = List<Liters>(), unplaced = liters
  for room in rooms {
    share = min(room, unplaced)
    shares.push(share)
    unplaced -= share
  }

  shares
}

// A choice of compartments has one bit for each.
fn is_chosen(choice: Int, at: Int) -> Bool { ((choice >> at) & 1) == 1 }

// A compartment's room. `only` is none while it could still take either kind of milk.
data Space { room: Int, only: MilkKind? }

fn spaces_of(tanker: Tanker) -> List<Space> {
  List.filled_by(tanker.compartments.size, at => Space {
    room: sound_room(tanker, at),
    only: if MilkKind.all.all(milk => tanker.suits(at, milk)) { none } else { tanker.milk_in(at) },
  })
}

// Whether each later stop fits. Lists compare item by item, so a nearer stop outweighs all those
// beyond it.
type Fits = List<Bool>

// How good a placing is. More is better in each field, and each outweighs all those below it.
data Rank {
  fits: Fits,
  // The same as `unopened` if a later farm with the other kind of milk doesn't fit, and
  // otherwise 0. Part of its tank can still be taken, so keeping them for it comes before splitting
  // less.
  kept_for_other_kind: Int,
  // The compartments that get none of this farm's milk, so that it's split least.
  unused: Int,
  // The compartments that could still take either kind of milk.
  unopened: Int,
  // The room to spare at the tightest of the stops that fit.
  margin: Int,
}

Rank is Ordered

fn rank(spaces: [Space], milk: MilkKind, shares: [Liters], later: [Stop]) -> Rank {
  after = spaces_after(spaces, milk, shares)
  (fits, margin) = best_outlook(after, later)
  unopened = after.count(space => space.only is none)
  Rank {
    kept_for_other_kind: if is_other_kind_short(milk, later, fits) { unopened } else { 0 },
    unused: shares.count(share => share == 0),
    unopened,
    margin,
    fits,
  }
}

// True if a later stop with the other kind of milk doesn't fit.
fn is_other_kind_short(milk: MilkKind, later: [Stop], fits: Fits) -> Bool {
  for at, stop in later {
    if stop.farm.milk != milk and not fits[at] { return true }
  }

  false
}

fn spaces_after(spaces: [Space], milk: MilkKind, shares: [Liters]) -> List<Space> {
  var after = copy spaces
  for at in receivers(shares) {
    after[at] = Space { room: spaces[at].room - shares[at], only: milk }
  }

  after
}

// Returns how many of the later stops should fit once a proposal has been loaded, before the first
// that doesn't.
pub fn stops_that_fit(tanker: Tanker, milk: MilkKind, proposal: [Liters], later: [Stop]) -> Int {
  (fits, _) = best_outlook(spaces_after(spaces_of(tanker), milk, proposal), later)
  fits.find(false) else later.size
}

// Tries each way of sharing the unopened compartments between the two kinds of milk.
fn best_outlook(spaces: [Space], later: [Stop]) -> (Fits, Int) {
  unopened = spaces.filter(space => space.only is none)
  var best: (Fits, Int) = ([], 0)
  for choice in 0..1 << unopened.size {
    var rooms =
      MilkKind.all.map(milk => spaces.sum(space => if space.only == milk { space.room } else { 0 }))
    for at, space in unopened {
      milk: MilkKind = if is_chosen(choice, at) { :organic } else { :conventional }
      rooms[Int(milk)] += space.room
    }

    best = max(best, outlook(rooms, later))
  }

  best
}

// Given the room for each kind of milk, returns which stops fit, and the least room that any of
// those leaves for its kind. A stop that doesn't fit is passed by.
fn outlook(take rooms: List<Int>, later: [Stop]) -> (Fits, Int) {
  var fits = List.filled(later.size, false), margin = Int.max_value()
  for at, stop in later {
    edit room = rooms[Int(stop.farm.milk)]
    if stop.expected_liters > room { continue }
    fits[at] = true
    room -= stop.expected_liters
    margin = min(margin, room)
  }

  (fits, margin)
}
