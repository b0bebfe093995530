// Runs timers through the year a leg at a time, and drops each as soon as it can't win.
//
// Winter decides most races, and half of it comes at the end of the year. So the runs that last
// until spring get a preview of that, from a tank that's at least as warm as their own will be.
// Their real autumn can only be worse, which drops many of them before they run the summer.
import ./evidence { Floor, Guides, Logbook, autumn, leg_count }
import ./heater { Heater, layer_count }
import ./lanes { Lane }
import ./model { rates_of }
import ./rank { Candidate, Rank }
import ./rounding { Allowance }
import ./year { Day, Year }

// The checkpoint in early April.
const spring = 7

// Lower bounds on a run's figures from autumn on.
data Preview { cold_showers: Int, backup_degrees: F64, billed_degrees: F64 }

// One candidate's year with one system. It's dropped if it can't beat its rival.
pub data Run {
  owner: Int,  // For the caller to tell whose it is.
  candidate: Candidate,
  heater: Heater,
  allowance: Allowance,
  cheapest_share: F64,  // No hour of its timer has a lower price share.
  rival: Rank? = none,
  guides: Guides? = none,
  floor: Floor = Floor {},
  preview: Preview? = none,
  logbook: Logbook,
  is_finished: Bool = false,
}

// The runs that are still in the race, by index, and a lane for each.
type Field { indexes: List<Int>, lanes: List<Lane> }

// Each lane has its run's heater, and has come this many days into the year as the model does.
spec fn Field.is_at(self, year: Year, day_count: Int, runs: [Run]) -> Bool {
  @lanes.size == @indexes.size and every k, index in @indexes {
    0 <= index < runs.size and has_come(@lanes[k], year, runs[index].heater, day_count)
  }
}

spec fn has_come(lane: Lane, year: Year, heater: Heater, day_count: Int) -> Bool {
  state = model.after_days(
    year,
    rates_of(heater),
    model.new_year(year, rates_of(heater)),
    year.days,
    day_count,
  )
  identical(lane.heater, heater)
    and identical(lane.layers, state.layers)
    and lane.lukewarm_showers == state.lukewarm
}

spec fn are_counted_right(year: Year, runs: [Run], start: [Run]) -> Bool {
  runs.size == start.size and every i, run in runs {
    identical(run.heater, start[i].heater)
      and (not run.is_finished
        or start[i].is_finished
        or run.logbook.lukewarm_showers == model.lukewarm_showers(year, run.heater))
  }
}

// Only the bounds have changed.
spec fn have_same_logs(runs: [Run], start: [Run]) -> Bool {
  runs.size == start.size and every i, run in runs {
    identical(run.heater, start[i].heater)
      and run.is_finished == start[i].is_finished
      and run.logbook.lukewarm_showers == start[i].logbook.lukewarm_showers
  }
}

pub fn race(year: Year, max_lukewarm: Size, edit runs: [Run]) {
  // A run that finishes has the count of a whole year's plain simulation, whatever was dropped
  // around it.
  claim are_counted_right(year, runs, old runs)

  var field = warmed_up(year, runs)
  for checkpoint in 0..leg_count + 1 {
    invariant field.is_at(year, first_day(year, max(checkpoint - 1, 0)), runs)

    if checkpoint > 0 { field.run_leg(year, checkpoint - 1) }
    for k, index in field.indexes {
      invariant are_counted_right(year, runs, old runs)

      runs[index].log(checkpoint, field.lanes[k])
    }

    field.drop_losers(checkpoint, max_lukewarm, edit runs)
    if checkpoint == spring {
      preview(year, field.indexes, edit runs)
      field.drop_losers(checkpoint, max_lukewarm, edit runs)
    }
  }
}

spec fn first_day(year: Year, leg: Int) -> Int { leg * year.days.size / leg_count }

fn legs(year: Year, from: Int, to: Int) -> [Day] {
  year.days[from * year.days.size / leg_count..to * year.days.size / leg_count]
}

fn Field.run_leg(edit self, year: Year, leg: Int) {
  proved require 0 <= leg < leg_count
  proved require every lane in @lanes { has_come(lane, year, lane.heater, first_day(year, leg)) }
  claim @indexes == old @indexes and @lanes.size == old @lanes.size
  claim every k, lane in @lanes {
    has_come(lane, year, (old @lanes)[k].heater, first_day(year, leg + 1))
  }

  lanes.advance(year, legs(year, leg, leg + 1), edit @lanes)
  prove every lane in @lanes { has_come(lane, year, lane.heater, first_day(year, leg + 1)) } by {
    model.days_add_up(
      year,
      rates_of(lane.heater),
      model.new_year(year, rates_of(lane.heater)),
      first_day(year, leg),
      first_day(year, leg + 1),
      first_day(year, leg + 1) - first_day(year, leg),
    )
  }
}

fn warmed_up(year: Year, runs: [Run]) -> Field {
  claim result.is_at(year, 0, runs)

  // Lanes with the same timer can all skip its off hours.
  var indexes = List.filled_by(runs.size, index => index)
  indexes.sort_by_int(index => runs[index].heater.timer.bits)

  warm_up = year.warm_up_days()
  var started = indexes.map(index => runs[index].lane(year, [warm_up[0].mains; layer_count]))
  lanes.advance(year, warm_up, edit started)
  for k, edit lane in started { lane = runs[indexes[k]].lane(year, lane.layers) }
  Field { indexes, lanes: started }
}

fn preview(year: Year, indexes: [Int], edit runs: [Run]) {
  claim have_same_logs(runs, old runs)

  var previewed = List<Int>(), started = List<Lane>()
  for index in indexes {
    guides = runs[index].guides else continue
    previewed.push(index)
    started.push(runs[index].lane(year, guides.more_hours.autumn_layers))
  }

  lanes.advance(year, legs(year, autumn, leg_count), edit started)
  for k, lane in started {
    runs[previewed[k]].preview = Preview {
      cold_showers: lane.cold_showers,
      backup_degrees: lane.backup_degrees,
      billed_degrees: lane.billed_degrees,
    }
  }
}

fn Run.lane(self, year: Year, layers: [F32; layer_count]) -> Lane {
  cold_below_c = F32(F64(year.lukewarm_below_c) - @allowance.warmer_c)
  Lane { heater: @heater, cold_below_c, layers }
}

spec fn are_among(field: Field, start: Field, count: Int) -> Bool {
  count <= field.indexes.size
    and count <= field.lanes.size
    and start.lanes.size == start.indexes.size
    and every k in 0..count {
      any m in 0..start.indexes.size {
        field.indexes[k] == start.indexes[m] and identical(field.lanes[k], start.lanes[m])
      }
    }
}

fn Field.drop_losers(edit self, checkpoint: Int, max_lukewarm: Size, edit runs: [Run]) {
  proved require @lanes.size == @indexes.size
  claim have_same_logs(runs, old runs) and @lanes.size == @indexes.size
  claim are_among(self, old self, @indexes.size)

  var kept = 0
  for k in 0..@indexes.size {
    edit run = runs[@indexes[k]]
    run.floor.raise(run.floor_at(checkpoint))
    if not run.can_win(max_lukewarm) { continue }
    (@indexes[kept], @lanes[kept]) = (@indexes[k], @lanes[k])
    kept += 1
  }

  @indexes.truncate(kept)
  @lanes.truncate(kept)
}

fn Run.log(edit self, checkpoint: Int, lane: Lane) {
  spent = lane.backup_degrees - lane.layers.sum(layer => F64(layer))
  @logbook.cold_showers[checkpoint] = u16(lane.cold_showers)
  @logbook.spent_degrees[checkpoint] = F32(spent)
  @logbook.lukewarm_showers = lane.lukewarm_showers
  @logbook.backup_degrees = lane.backup_degrees
  @logbook.billed_degrees = lane.billed_degrees
  @is_finished = checkpoint == leg_count
  if checkpoint == autumn {
    @logbook.autumn_layers = lane.layers
    @logbook.backup_by_autumn = lane.backup_degrees
  }
}

// Adds what it must still do to what it has done by this checkpoint, the last that it logged.
fn Run.floor_at(self, checkpoint: Int) -> Floor {
  var cold_ahead = 0
  var backup_degrees = @logbook.backup_degrees, billed_degrees = @logbook.billed_degrees
  if @guides is some(guides) {
    cold_ahead = guides.more_hours.cold_between(checkpoint, leg_count)
    var by_autumn = @logbook.backup_degrees

    // It needs as much as this guide did from here on, less any extra heat that its tank holds.
    if guides.fewer_hours is some(guide) {
      extra = F64(@logbook.spent_degrees[checkpoint]) - F64(guide.spent_degrees[checkpoint])
      by_end = extra + guide.backup_degrees
      backup_degrees = max(backup_degrees, @allowance.discounted(by_end))
      billed_degrees = max(billed_degrees, @allowance.discounted(@least_bill(by_end)))
      by_autumn = max(by_autumn, extra + guide.backup_by_autumn)
    }

    if @preview is some(later) and checkpoint <= autumn {
      cold_by_autumn = guides.more_hours.cold_between(checkpoint, autumn)
      cold_ahead = max(cold_ahead, cold_by_autumn + later.cold_showers)
      backup_degrees = max(backup_degrees, @allowance.discounted(by_autumn + later.backup_degrees))
      previewed_bill = @least_bill(by_autumn) + later.billed_degrees
      billed_degrees = max(billed_degrees, @allowance.discounted(previewed_bill))
    }
  }

  Floor {
    lukewarm_showers: @logbook.lukewarm_showers + cold_ahead,
    cold_showers: @logbook.cold_showers[checkpoint] + cold_ahead,
    backup_degrees,
    billed_degrees,
  }
}

// Returns the least that its bill can be once its electricity has reached this much.
fn Run.least_bill(self, backup_degrees: F64) -> F64 {
  @logbook.billed_degrees + @cheapest_share * (backup_degrees - @logbook.backup_degrees)
}

fn Run.can_win(self, max_lukewarm: Size) -> Bool {
  @rival is not some(rival) or @floor.rank(@candidate, @heater, max_lukewarm) < rival
}
