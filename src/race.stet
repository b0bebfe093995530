// Runs timers through the year a leg at a time, and drops each as soon as it can't win.
import ./heater { Heater, layer_count }
import ./lanes { Lane }
import ./rank { Candidate, Rank }
import ./year { Day, Year }

// A leg of a whole year is a fortnight.
const leg_count = 26

fn legs(year: Year, from: Int, to: Int) -> [Day] {
  year.days[from * year.days.size / leg_count..to * year.days.size / leg_count]
}

// One candidate's year with one system. It's dropped if it can't beat its rival.
pub data Run {
  owner: Int,  // For the caller to tell whose it is.
  candidate: Candidate,
  heater: Heater,
  rival: Rank?,
  rank: Rank? = none,  // This is set if it reaches the end of the year.
}

pub fn race(year: Year, max_lukewarm: Size, edit runs: [Run]) {
  // Lanes with the same timer can all skip its off hours.
  var running = List.filled_by(runs.size, index => index)
  running.sort_by_int(index => runs[index].heater.timer.bits)

  warm_up = year.warm_up_days()
  cold = [warm_up[0].mains; layer_count]
  var field = running.map(index => Lane { heater: runs[index].heater, layers: cold })
  lanes.advance(year, warm_up, edit field)
  for edit lane in field { lane = Lane { heater: lane.heater, layers: lane.layers } }

  for leg in 0..leg_count {
    lanes.advance(year, legs(year, leg, leg + 1), edit field)
    var kept = 0
    for k in 0..field.size {
      run = runs[running[k]]
      if run.rival is some(rival) and rival < run.rank_so_far(field[k], max_lukewarm) { continue }
      (running[kept], field[kept]) = (running[k], field[k])
      kept += 1
    }

    running.truncate(kept)
    field.truncate(kept)
  }

  for k, index in running {
    runs[index].rank = runs[index].rank_so_far(field[k], max_lukewarm)
  }
}

fn Run.rank_so_far(self, lane: Lane, max_lukewarm: Size) -> Rank {
  backup_kwh = lane.backup_degrees * @heater.kwh_per_degree
  Rank(@candidate, lane.lukewarm_showers, backup_kwh, max_lukewarm)
}
