// The rules for a pile's length, at one anchor level and in one case. Depths and lengths are in
// millimetres.
import ./diagram { Diagrams, Level }
import ./embedment { balances_at, is_held }
import ./rejection { Rejection }
import ./wall { Wall, max_depth_mm }

// The depth that the toe has to reach, to have the least embedment.
pub fn least_toe(wall: Wall) -> Size { wall.excavation_depth.units + wall.least_embedment.units }

// A pile has to end below the floor, even with no least embedment.
pub fn least_length(wall: Wall) -> Size { max(wall.excavation_depth.units + 1, least_toe(wall)) }

// True if a pile is a whole number of increments, has the least embedment, and ends below the floor
// and within the soil.
pub spec fn can_be_ordered(wall: Wall, diagrams: Diagrams, length: Int) -> Bool {
  wall.excavation_depth.units < length <= diagrams.soil_depth()
    and length - wall.excavation_depth.units >= wall.least_embedment.units
    and length % wall.length_increment.units == 0
}

pub fn can_order(wall: Wall, diagrams: Diagrams, length: Level) -> Bool {
  claim result == can_be_ordered(wall, diagrams, length)

  length % wall.length_increment.units == 0
    and least_length(wall) <= length <= diagrams.soil_depth()
}

// True if a toe is below the floor by at least the factor times the embedment at `balance`.
pub spec fn has_margin(wall: Wall, balance: Int, toe: Int) -> Bool {
  floor = wall.excavation_depth.units
  1000 * (toe - floor) >= wall.embedment_factor.units * (balance - floor)
}

// The depth that the toe has to reach, to have the factor times the embedment at `balance`. Piles
// come in whole millimetres, so rounding up to one changes no length.
pub fn factored_toe(wall: Wall, balance: Int) -> Size {
  require wall.excavation_depth.units <= balance <= max_depth_mm
  claim every toe: Int { (toe >= result) == has_margin(wall, balance, toe) }

  // A factor never shortens the pile, and a factor of 1 adds nothing.
  claim result >= balance
  claim if wall.embedment_factor == 1 { result == balance }

  floor = wall.excavation_depth.units
  floor + ((balance - floor) * wall.embedment_factor.units).ceil_div(1000)
}

// True if a pile has its margin past every depth, down to `reached`, at which the moments balance.
pub spec fn has_margins(
  wall: Wall,
  diagrams: Diagrams,
  anchor: Int,
  reached: Int,
  length: Int,
) -> Bool {
  every depth in 0..=reached {
    if balances_at(diagrams, anchor, wall.excavation_depth.units, depth) {
      has_margin(wall, depth, length)
    }
  }
}

// This is all that one case asks of a pile's length, as NOTES.md defines it. The pile can be
// ordered, holds at its toe, reaches a balance depth, and has its margin past each one that it
// reaches.
pub spec fn would_do(wall: Wall, diagrams: Diagrams, anchor: Int, length: Int) -> Bool {
  can_be_ordered(wall, diagrams, length)
    and is_held(diagrams, anchor, length)
    and (any depth in 0..=length {
      balances_at(diagrams, anchor, wall.excavation_depth.units, depth)
    })
    and has_margins(wall, diagrams, anchor, length, length)
}

pub spec fn every_pile_kicks_out(wall: Wall, diagrams: Diagrams, anchor: Int) -> Bool {
  every length in 0..=diagrams.soil_depth() {
    if can_be_ordered(wall, diagrams, length) { not is_held(diagrams, anchor, length) }
  }
}

pub spec fn is_balance_depth(wall: Wall, diagrams: Diagrams, anchor: Int, depth: Int) -> Bool {
  floor = wall.excavation_depth.units

  balances_at(diagrams, anchor, floor, depth)
    and every above in 0..depth { not balances_at(diagrams, anchor, floor, above) }
}

pub spec fn none_would_do(wall: Wall, diagrams: Diagrams, anchor: Int, longest: Int) -> Bool {
  every length in 0..=longest { not would_do(wall, diagrams, anchor, length) }
}

pub spec fn is_shortest(wall: Wall, diagrams: Diagrams, anchor: Int, length: Int) -> Bool {
  would_do(wall, diagrams, anchor, length) and none_would_do(wall, diagrams, anchor, length - 1)
}

// Returns the shortest length that would do, given the first balance depth. The margin can take a
// pile through a weak layer to another balance depth, which needs its own.
pub fn shortest(wall: Wall, diagrams: Diagrams, anchor: Level, balance: Level) -> Level {
  proved require balance <= diagrams.soil_depth(), is_balance_depth(wall, diagrams, anchor, balance)
  claim if succeeds { is_shortest(wall, diagrams, anchor, result) }
  claim if fails {
    fails Rejection.needs_deeper_soil
      and none_would_do(wall, diagrams, anchor, diagrams.soil_depth())
  }

  var last = balance, length: Size = least_length(wall)
  loop {
    invariant balance <= last and length >= least_length(wall)
    invariant balances_at(diagrams, anchor, wall.excavation_depth.units, last)
    invariant none_would_do(wall, diagrams, anchor, max(length, last) - 1)

    needed = max(length, factored_toe(wall, last))
    length = embedment.next_length_that_holds(diagrams, anchor, needed, wall.length_increment.units)
    last = embedment.later_balance(diagrams, anchor, last, length) else return length
  }
}

// Why a pile is longer than its first balance depth rounded up. A reason that doesn't apply is
// none.
pub data Reasons {
  for_factor: Int?,           // The factored depth, rounded up.
  for_least_embedment: Int?,  // The floor plus the least embedment, rounded up.
  kicked_out_at: Int?,        // The longest of those three, if the toe doesn't hold there.
  later_balance: Level?,      // The deepest one that the pile reaches, if there's a factor.
}

// Explains the `length` that `shortest` gave for the first balance depth.
pub fn explain(
  wall: Wall,
  diagrams: Diagrams,
  anchor: Level,
  balance: Level,
  length: Level,
) -> Reasons {
  increment = wall.length_increment.units
  for_balance = balance.round_up(increment)
  for_factor = factored_toe(wall, balance).round_up(increment)
  for_least_embedment = least_toe(wall).round_up(increment)
  first_try = max(for_factor, for_least_embedment)

  Reasons {
    for_factor: if for_factor > for_balance { for_factor } else { none },
    for_least_embedment: if for_least_embedment > for_balance { for_least_embedment } else { none },
    kicked_out_at: if embedment.holds(diagrams, anchor, first_try) { none } else { first_try },
    later_balance: if wall.embedment_factor > 1 {
      embedment.later_balance(diagrams, anchor, balance, length)
    } else {
      none
    },
  }
}
