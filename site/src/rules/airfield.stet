// Where the flocks are, and what happens when the falcon flushes one.
import ./flocks { Flock, home_rank }
import ./places { Place }

// One flock's flight. A flock is known by its position in the airfield's list.
pub data Hop { flock: Int, from: Place, to: Place }

// Flock i rests at the place on its list that has the rank `ranks[i]`.
pub type Airfield { pub readonly flocks: List<Flock>, pub readonly ranks: List<Int> }
  claim all_are_placed(@flocks, @ranks)
  claim none_share_a_place(@flocks, @ranks)
  claim homes_are_private(@flocks)

fn all_are_placed(flocks: [Flock], ranks: [Int]) -> Bool {
  ranks.size == flocks.size
    and every i in 0..flocks.size { 0 <= ranks[i] < flocks[i].favorites.size }
}

fn none_share_a_place(flocks: [Flock], ranks: [Int]) -> Bool {
  require all_are_placed(flocks, ranks)

  every i in 0..flocks.size {
    every j in 0..flocks.size {
      i == j or flocks[i].favorites[ranks[i]] != flocks[j].favorites[ranks[j]]
    }
  }
}

// No flock lists another's home, so a flock that has nowhere else to go always finds its own free.
fn homes_are_private(flocks: [Flock]) -> Bool {
  every i in 0..flocks.size {
    every j in 0..flocks.size { i == j or not flocks[j].favorites.has(flocks[i].home()) }
  }
}

pub spec fn can_rest(flocks: [Flock], ranks: [Int]) -> Bool {
  all_are_placed(flocks, ranks) and none_share_a_place(flocks, ranks) and homes_are_private(flocks)
}

pub fn Airfield.of(take flocks: List<Flock>, take ranks: List<Int>) -> Airfield? {
  claim (result is not none) == can_rest(flocks, ranks)
  claim if result is some(field) { identical(field.flocks, flocks) and field.ranks == ranks }

  if not all_are_placed(flocks, ranks) { return none }
  if not none_share_a_place(flocks, ranks) or not homes_are_private(flocks) { return none }
  Airfield { flocks, ranks }
}

pub fn Airfield.place_of(self, flock: Int) -> Place {
  require 0 <= flock < @flocks.size

  @flocks[flock].favorites[@ranks[flock]]
}

// The flock at a place, leaving out the one that's in the air.
fn holder(flocks: [Flock], ranks: [Int], place: Place, flier: Int) -> Int? {
  proved require all_are_placed(flocks, ranks)
  claim match result {
    some(i) => 0 <= i < flocks.size and i != flier and flocks[i].favorites[ranks[i]] == place
    none => every i in 0..flocks.size { i == flier or flocks[i].favorites[ranks[i]] != place }
  }

  for i, flock in flocks {
    if i != flier and flock.favorites[ranks[i]] == place { return i }
  }

  none
}

// Whether another flock, at least as large as the flier, holds the place at this rank on its list.
spec fn is_barred(flocks: [Flock], ranks: [Int], flier: Int, rank: Int) -> Bool {
  any i in 0..flocks.size {
    i != flier
      and flocks[i].size >= flocks[flier].size
      and flocks[i].favorites[ranks[i]] == flocks[flier].favorites[rank]
  }
}

// Whether a flier that left the rank `from` may settle at the rank `to`. That's the next place on
// its list from which it isn't barred, or home if there's none.
spec fn is_next_choice(flocks: [Flock], ranks: [Int], flier: Int, from: Int, to: Int) -> Bool {
  if to == home_rank {
    every rank in from + 1..flocks[flier].favorites.size { is_barred(flocks, ranks, flier, rank) }
  } else {
    from < to
      and not is_barred(flocks, ranks, flier, to)
      and every rank in from + 1..to { is_barred(flocks, ranks, flier, rank) }
  }
}

// While a flock is in the air, the one that bumped it has its place. No others share one.
spec fn others_rest_apart(flocks: [Flock], ranks: [Int], flier: Int) -> Bool {
  every i in 0..flocks.size {
    every j in 0..flocks.size {
      i == j
        or i == flier
        or j == flier
        or flocks[i].favorites[ranks[i]] != flocks[j].favorites[ranks[j]]
    }
  }
}

fn next_rank(flocks: [Flock], ranks: [Int], flier: Int) -> Int {
  proved require all_are_placed(flocks, ranks) and 0 <= flier < flocks.size
  proved require others_rest_apart(flocks, ranks, flier)
  claim 0 <= result < flocks[flier].favorites.size
  claim is_next_choice(flocks, ranks, flier, ranks[flier], result)

  flock = flocks[flier]
  for rank in ranks[flier] + 1..flock.favorites.size {
    other = holder(flocks, ranks, flock.favorites[rank], flier) else return rank
    if flocks[other].size < flock.size { return rank }
  }

  home_rank
}

// Whether a hop is a true account of a flock's move, and that move was by the rule.
spec fn is_fair(hop: Hop, flocks: [Flock], before: [Int], after: [Int]) -> Bool {
  0 <= hop.flock < flocks.size
    and hop.from == flocks[hop.flock].favorites[before[hop.flock]]
    and hop.to == flocks[hop.flock].favorites[after[hop.flock]]
    and is_next_choice(flocks, after, hop.flock, before[hop.flock], after[hop.flock])
}

// Whether each flock after the first left only because a larger one landed on it.
spec fn is_chain(hops: [Hop], flocks: [Flock]) -> Bool {
  every i in 1..hops.size {
    hops[i].from == hops[i - 1].to and flocks[hops[i].flock].size < flocks[hops[i - 1].flock].size
  }
}

// Flushes a flock, and gives the chain of flights that follows, in order.
pub fn Airfield.flush(edit self, flushed: Int) -> List<Hop> {
  require 0 <= flushed < @flocks.size

  // No flock is lost, split or harmed.
  claim identical(@flocks, old @flocks)
  claim result.size > 0 and result[0].flock == flushed
  claim every hop in result { is_fair(hop, @flocks, old @ranks, @ranks) }
  claim is_chain(result, @flocks)
  claim every i in 0..@flocks.size {
    @ranks[i] == (old @ranks)[i] or result.any(hop => hop.flock == i)
  }

  // However the chain runs, it never disturbs a flock as large as the one that began it.
  claim every i in 0..@flocks.size {
    i == flushed or @flocks[i].size < @flocks[flushed].size or @ranks[i] == (old @ranks)[i]
  }

  claim terminates
  claim never panics

  var hops = List<Hop>(), flier = flushed
  loop {
    decreases @flocks[flier].size
    invariant 0 <= flier < @flocks.size and all_are_placed(@flocks, @ranks)
    invariant others_rest_apart(@flocks, @ranks, flier)
    invariant every hop in hops {
      is_fair(hop, @flocks, old @ranks, @ranks) and @flocks[flier].size < @flocks[hop.flock].size
    }

    invariant is_chain(hops, @flocks) and hops.size + @flocks[flier].size <= @flocks[flushed].size
    invariant every i in 0..@flocks.size {
      @ranks[i] == (old @ranks)[i] or hops.any(hop => hop.flock == i)
    }

    invariant every i in 0..@flocks.size {
      i == flushed or @flocks[i].size < @flocks[flushed].size or @ranks[i] == (old @ranks)[i]
    }

    invariant if hops.is_empty() {
      flier == flushed
    } else {
      hops[0].flock == flushed and hops[hops.size - 1].to == @flocks[flier].favorites[@ranks[flier]]
    }

    from = @flocks[flier].favorites[@ranks[flier]]
    @ranks[flier] = next_rank(@flocks, @ranks, flier)
    to = @flocks[flier].favorites[@ranks[flier]]
    hops.push(Hop { flock: flier, from, to })
    flier = holder(@flocks, @ranks, to, flier) else return hops
  }
}

pub fn Airfield.flock_at(self, place: Place) -> Int? {
  claim match result {
    some(i) => 0 <= i < @flocks.size and @place_of(i) == place
    none => every i in 0..@flocks.size { @place_of(i) != place }
  }

  for i in 0..@flocks.size {
    if @place_of(i) == place { return i }
  }

  none
}

pub fn Airfield.is_clear(self) -> Bool {
  claim result == every i in 0..@flocks.size { @place_of(i).terrain is :grass | :roof | :shore }

  every i in 0..@flocks.size { not @place_of(i).is_runway() }
}

pub fn Airfield.runway_count(self) -> Int {
  claim result == range_list(0, @flocks.size).count(i => @place_of(i).terrain == :runway)
  claim (result == 0) == @is_clear()

  var count = 0
  for i in 0..@flocks.size {
    if @place_of(i).is_runway() { count += 1 }
  }

  count
}
