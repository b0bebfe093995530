// What the runs of one system have shown about its other timers.
//
// A timer has at least the lukewarm showers of one that includes its hours, and uses at least the
// electricity of one whose hours it includes. rounding.stet says why, and what to allow for. A
// shower is *cold* if it's lukewarm by more than that allowance, and only cold showers carry over.
import ./heater { Heater, layer_count }
import ./rank { Candidate, Rank }
import ./rounding { Allowance }
import ./timer { Timer }

// The year is run in legs of a fortnight. Checkpoint n is where leg n starts.
pub const leg_count = 26

// The checkpoint in early November, from which the end of the year is previewed (see race.stet).
pub const autumn = 22

// Lower bounds on a timer's figures for the year. Electricity is in degrees.
pub data Floor {
  lukewarm_showers: Int = 0,
  cold_showers: Int = 0,  // This one also holds for every timer with only some of its hours.
  backup_degrees: F64 = 0.0,
}

pub fn Floor.raise(edit self, other: Floor) {
  @lukewarm_showers = max(@lukewarm_showers, other.lukewarm_showers)
  @cold_showers = max(@cold_showers, other.cold_showers)
  if other.backup_degrees > @backup_degrees { @backup_degrees = other.backup_degrees }
}

// Returns the best rank that a candidate could have, or for a probe, that any part of it could.
pub fn Floor.rank(self, candidate: Candidate, heater: Heater, max_lukewarm: Size) -> Rank {
  if candidate.is_probe {
    return Rank(Candidate { timer: timer.off }, @cold_showers, 0.0, max_lukewarm)
  }

  Rank(candidate, @lukewarm_showers, @backup_degrees * heater.kwh_per_degree, max_lukewarm)
}

// How a run stood at each checkpoint.
pub data Logbook {
  timer: Timer,
  cold_showers: [u16; leg_count + 1] = [0; leg_count + 1],
  spent_degrees: [F32; leg_count + 1] = [0.0; leg_count + 1],  // Electricity, less the heat held.
  autumn_layers: [F32; layer_count] = [0.0; layer_count],
  backup_by_autumn: F64 = 0.0,
  lukewarm_showers: Int = 0,
  backup_degrees: F64 = 0.0,
}

pub fn Logbook.cold_between(self, from: Int, to: Int) -> Int {
  @cold_showers[to] - @cold_showers[from]
}

fn Logbook.starting_heat(self) -> F64 { -F64(@spent_degrees[0]) }

// The lists have an item for each run, in a form that vectors can scan.
pub type Evidence {
  pub readonly allowance: Allowance,
  timer_bits: List<u32> = [],
  lukewarm_showers: List<i32> = [],
  cold_showers: List<i32> = [],
  backup_degrees: List<i32> = [],
  backup_with_more_hours: List<i32> = [],
  finished: List<Frozen<Logbook>> = [],  // The first is always on.
}

pub fn Evidence.new(allowance: Allowance) -> Evidence { Evidence { allowance } }

pub fn Evidence.is_empty(self) -> Bool { @finished.is_empty() }

// The first run to be added has to be a finished one that's always on.
pub fn Evidence.add(edit self, logbook: Logbook, floor: Floor, is_finished: Bool) {
  if is_finished { @finished.push(Frozen.of(logbook)) }

  // A timer with more hours may start the year with more heat, but not with more than always on.
  head_start = @finished[0].starting_heat() - logbook.starting_heat()
  @timer_bits.push(logbook.timer.bits)
  @lukewarm_showers.push(i32(floor.lukewarm_showers))
  @cold_showers.push(i32(floor.cold_showers))
  @backup_degrees.push(whole(floor.backup_degrees))
  @backup_with_more_hours.push(whole(@allowance.discounted(floor.backup_degrees - head_start)))
}

fn whole(degrees: F64) -> i32 {
  i32(degrees.floor().to_int() else panic("the backup's power is limited"))
}

// Returns what's known about a timer before it's run.
pub simd fn Evidence.floor(self, setting: Timer) -> Floor {
  count = @timer_bits.size
  (lukewarm, cold) = (@lukewarm_showers[..count], @cold_showers[..count])
  (backup, with_more_hours) = (@backup_degrees[..count], @backup_with_more_hours[..count])
  var most_lukewarm: i32 = 0, most_cold: i32 = 0, most_backup: i32 = 0
  for i, bits in @timer_bits {
    shared = bits & setting.bits
    most_cold = max(most_cold, if shared == setting.bits { cold[i] } else { 0 })
    most_backup = max(most_backup, if shared == bits { with_more_hours[i] } else { 0 })
    most_lukewarm = max(most_lukewarm, if bits == setting.bits { lukewarm[i] } else { 0 })
    most_backup = max(most_backup, if bits == setting.bits { backup[i] } else { 0 })
  }

  Floor {
    lukewarm_showers: max(most_lukewarm, most_cold),
    cold_showers: most_cold,
    backup_degrees: F64(most_backup),
  }
}

// Two finished runs, which bound what's left of a timer's year at any checkpoint.
pub data Guides { more_hours: Frozen<Logbook>, fewer_hours: Frozen<Logbook>? }

// Returns the guides that give the highest bounds. If the timer has finished, it's `more_hours`.
pub fn Evidence.guides(self, setting: Timer) -> Guides {
  var more = 0, most_cold = 0, fewer: Int? = none, most_backup = 0.0
  for i, logbook in @finished {
    if logbook.timer == setting { return Guides { more_hours: logbook, fewer_hours: none } }
    if logbook.timer.includes(setting) and logbook.cold_showers[leg_count] >= most_cold {
      (more, most_cold) = (i, logbook.cold_showers[leg_count])
    }

    if setting.includes(logbook.timer) and logbook.backup_degrees > most_backup {
      (fewer, most_backup) = (i, logbook.backup_degrees)
    }
  }

  Guides { more_hours: @finished[more], fewer_hours: fewer.map(i => @finished[i]) }
}
