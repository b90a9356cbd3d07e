// Keeps count of how one plan's quotes compare with the lodge's.
import ./money { Money }

// One party's quotes for a group of stays. `party` and `stays` are positions in the room's checks.
pub data Comparison { party: Size, stays: Size, lodge: Money, channel: Money }

pub fn Comparison.difference(self) -> Money { @channel - @lodge }

pub spec fn Comparison.cents_over(self) -> Int { @channel.units - @lodge.units }

pub table Verdict | label: Str {
  exact           | "exact"
  approximate     | "approximate"
  unchecked       | "not checked"
}

pub type Tally {
  pub readonly quotes: Int = 0,
  pub readonly matches: Int = 0,
  pub readonly furthest_below: Comparison? = none,
  pub readonly furthest_above: Comparison? = none,
  cents_apart: i128 = 0,
}
  claim 0 <= @matches <= @quotes
  claim if @furthest_below is some(below) { below.cents_over() < 0 }
  claim if @furthest_above is some(above) { above.cents_over() > 0 }
  claim (@matches == @quotes) == (@furthest_below is none and @furthest_above is none)
  claim @cents_apart >= 0 and (@matches == @quotes) == (@cents_apart == 0)

pub spec fn Tally.lowest(self) -> Int {
  if @furthest_below is some(below) { below.cents_over() } else { 0 }
}

pub spec fn Tally.highest(self) -> Int {
  if @furthest_above is some(above) { above.cents_over() } else { 0 }
}

pub fn Tally.new() -> Tally {
  claim result.verdict() == :unchecked

  Tally {}
}

// `arrivals` is the number of stays that the comparison stands for.
pub fn Tally.add(edit self, comparison: Comparison, arrivals: Size) {
  require arrivals > 0

  // One quote that's a cent out makes a plan approximate, and no later quote undoes that.
  claim (@verdict() == :exact)
    == (comparison.channel == comparison.lodge and (old self).verdict() != :approximate)
  claim @verdict() != :unchecked

  // The first of the largest differences is kept, in each direction.
  claim @furthest_below
    == if comparison.cents_over() < (old self).lowest() { comparison } else { old @furthest_below }
  claim @furthest_above
    == if comparison.cents_over() > (old self).highest() { comparison } else { old @furthest_above }

  difference = comparison.difference()
  @quotes += arrivals
  if difference == 0 { @matches += arrivals }
  if difference < (@furthest_below?.difference() else 0) { @furthest_below = comparison }
  if difference > (@furthest_above?.difference() else 0) { @furthest_above = comparison }
  @cents_apart += i128(difference.abs().units) * arrivals
}

pub fn Tally.verdict(self) -> Verdict {
  if @quotes == 0 { :unchecked } else if @matches == @quotes { :exact } else { :approximate }
}

// Differences count whichever way they go. This rounds up, so that only an exact plan shows zero.
pub fn Tally.mean_difference(self) -> Money? {
  claim (result == 0) == (@verdict() == :exact)
  claim (result is none) == (@verdict() == :unchecked)

  if @quotes == 0 { return none }
  Money.units(Int((@cents_apart + @quotes - 1) / @quotes))
}
