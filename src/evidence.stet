// What the runs of one system have shown about its other timers.
//
// A timer has at least the lukewarm showers of one that includes its hours, and uses at least the
// electricity of one whose hours it includes. rounding.stet says why, and what to allow for. A
// shower is *cold* if it's lukewarm by more than that allowance, and only cold showers carry over.
//
// More hours can mean a lower bill, if they're cheap ones. So bills don't carry over. A timer's is
// bounded by its electricity, as if that were all bought in the cheapest of its hours.
import ./heater { Heater, layer_count }
import ./rank { Candidate, Rank }
import ./rounding { Allowance }
import ./tariff { PriceShares }
import ./timer { Timer }

// The year is run in legs of a fortnight. Checkpoint n is where leg n starts.
pub const leg_count = 26

// The checkpoint in early November, from which the end of the year is previewed (see race.stet).
pub const autumn = 22

// Lower bounds on a timer's figures for the year. Electricity is in degrees, and the bill in
// degrees at the dearest price.
pub data Floor {
  lukewarm_showers: Int = 0,
  cold_showers: Int = 0,  // This one also holds for every timer with only some of its hours.
  backup_degrees: F64 = 0.0,
  billed_degrees: F64 = 0.0,
}

pub fn Floor.raise(edit self, other: Floor) {
  @lukewarm_showers = max(@lukewarm_showers, other.lukewarm_showers)
  @cold_showers = max(@cold_showers, other.cold_showers)
  if other.backup_degrees > @backup_degrees { @backup_degrees = other.backup_degrees }
  if other.billed_degrees > @billed_degrees { @billed_degrees = other.billed_degrees }
}

// Returns the best rank that a candidate could have, or for a probe, that any part of it could.
pub fn Floor.rank(self, candidate: Candidate, heater: Heater, max_lukewarm: Size) -> Rank {
  if candidate.is_probe {
    return Rank(Candidate { timer: timer.off }, @cold_showers, 0.0, max_lukewarm)
  }

  Rank(candidate, @lukewarm_showers, @billed_degrees * heater.kwh_per_degree, max_lukewarm)
}

// How a run stood at each checkpoint.
pub data Logbook {
  timer: Timer,
  cold_showers: [u16; leg_count + 1] = [0; leg_count + 1],
  spent_degrees: [F32; leg_count + 1] = [0.0; leg_count + 1],  // Electricity, less the heat held.
  autumn_layers: [F32; layer_count] = [0.0; layer_count],
  backup_by_autumn: F64 = 0.0,
  lukewarm_showers: Int = 0,
  backup_degrees: F64 = 0.0,
  billed_degrees: F64 = 0.0,
}

pub fn Logbook.cold_between(self, from: Int, to: Int) -> Int {
  @cold_showers[to] - @cold_showers[from]
}

fn Logbook.starting_heat(self) -> F64 { -F64(@spent_degrees[0]) }

const block_size = 16

// The floors of some runs, in rows that vectors can scan. A place that's empty proves nothing.
// A year has at most 36,600 showers, so a count fits a u16.
data Block {
  timer_bits: [u32; block_size] = [0; block_size],
  lukewarm_showers: [u16; block_size] = [0; block_size],
  cold_showers: [u16; block_size] = [0; block_size],
  billed_degrees: [i32; block_size] = [0; block_size],
  backup_with_more_hours: [i32; block_size] = [0; block_size],
}

pub type Evidence {
  pub readonly allowance: Allowance,
  price_shares: PriceShares,
  run_count: Size = 0,
  blocks: List<Box<Block>> = [],         // Boxed, so that the list's spare room costs little.
  finished: List<Frozen<Logbook>> = [],  // The first is always on.
}

pub fn Evidence.new(allowance: Allowance, price_shares: PriceShares) -> Evidence {
  Evidence { allowance, price_shares }
}

// Returns the lowest price share of the hours that are on.
pub fn Evidence.cheapest_share(self, setting: Timer) -> F64 {
  var cheapest = 1.0
  for hour, share in @price_shares {
    if share < cheapest and setting.is_on(hour) { cheapest = share }
  }

  cheapest
}

pub fn Evidence.is_empty(self) -> Bool { @finished.is_empty() }

// The first run to be added has to be a finished one that's always on.
pub fn Evidence.add(edit self, logbook: Logbook, floor: Floor, is_finished: Bool) {
  if is_finished { @finished.push(Frozen.of(logbook)) }

  // A timer with more hours may start the year with more heat, but not with more than always on.
  head_start = @finished[0].starting_heat() - logbook.starting_heat()
  k = @run_count % block_size
  if k == 0 { @blocks.push(Box.of(Block {})) }
  edit block = @blocks[@run_count / block_size]
  block.timer_bits[k] = logbook.timer.bits
  block.lukewarm_showers[k] = u16(floor.lukewarm_showers)
  block.cold_showers[k] = u16(floor.cold_showers)
  block.billed_degrees[k] = whole(floor.billed_degrees)
  block.backup_with_more_hours[k] = whole(@allowance.discounted(floor.backup_degrees - head_start))
  @run_count += 1
}

fn whole(degrees: F64) -> i32 {
  i32(degrees.floor().to_int() else panic("the backup's power is limited"))
}

// Returns what's known about a timer before it's run.
pub simd fn Evidence.floor(self, setting: Timer) -> Floor {
  var lukewarm = [u16(0); block_size], cold = [u16(0); block_size]
  var backup = [i32(0); block_size], billed = [i32(0); block_size]
  for block in @blocks {
    for k in 0..block_size {
      bits = block.timer_bits[k]
      shared = bits & setting.bits
      if shared == setting.bits { cold[k] = max(cold[k], block.cold_showers[k]) }
      if shared == bits { backup[k] = max(backup[k], block.backup_with_more_hours[k]) }
      if bits == setting.bits {
        lukewarm[k] = max(lukewarm[k], block.lukewarm_showers[k])
        billed[k] = max(billed[k], block.billed_degrees[k])
      }
    }
  }

  var most_lukewarm: u16 = 0, most_cold: u16 = 0, most_backup: i32 = 0, most_billed: i32 = 0
  for k in 0..block_size {
    most_lukewarm = max(most_lukewarm, lukewarm[k])
    most_cold = max(most_cold, cold[k])
    most_backup = max(most_backup, backup[k])
    most_billed = max(most_billed, billed[k])
  }

  Floor {
    lukewarm_showers: max(most_lukewarm, most_cold),
    cold_showers: most_cold,
    backup_degrees: F64(most_backup),
    billed_degrees: max(F64(most_billed), @cheapest_share(setting) * F64(most_backup)),
  }
}

// Two finished runs, which bound what's left of a timer's year at any checkpoint.
pub data Guides { more_hours: Frozen<Logbook>, fewer_hours: Frozen<Logbook>? }

// Returns the guides that give the highest bounds. If the timer has finished, it's `more_hours`.
pub fn Evidence.guides(self, setting: Timer) -> Guides {
  var more = 0, most_cold = 0, fewer: Int? = none, most_backup = 0.0
  for i, logbook in @finished {
    if logbook.timer == setting { return Guides { more_hours: logbook, fewer_hours: none } }
    if logbook.timer.includes(setting) and logbook.cold_showers[leg_count] >= most_cold {
      (more, most_cold) = (i, logbook.cold_showers[leg_count])
    }

    if setting.includes(logbook.timer) and logbook.backup_degrees > most_backup {
      (fewer, most_backup) = (i, logbook.backup_degrees)
    }
  }

  Guides { more_hours: @finished[more], fewer_hours: fewer.map(i => @finished[i]) }
}
