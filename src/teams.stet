// Shares the systems' climbs among the cores.
//
// A core takes a team of systems, races the next few timers of each side by side, and puts them
// back.
import cores
import parallel
import ./catalog { System }
import ./climb { Climber }
import ./heater { Heater }
import ./openings { Openings }
import ./race { Run, race }
import ./rounding { Rounding }
import ./timer { Timer }
import ./year { Year }

// Most runs are dropped early in the year, so it takes many systems to keep the lanes full.
const team_size = 64

// A team that's smaller than that tries more timers at once.
const min_race_size = 96

// The system at this index, and its best timer once that's known.
type Member { index: Int, climber: Climber, best: Timer? = none }

type Agenda {
  unstarted: List<Int>,  // The last is started first.
  waiting: Deque<Member> = Deque(),
  unfinished_count: Int,
  timers: List<Timer>,
}

// Returns the best timer of each system's climbs, in order.
pub fn climb_all(year: Year, systems: [System], max_lukewarm: Size) -> List<Timer> {
  // Small tanks take longest, so they go first, and the cores finish together.
  agenda = Agenda {
    unstarted: List.filled_by(systems.size, i => i).sorted_by(i => -systems[i].tank.litres),
    unfinished_count: systems.size,
    timers: List.filled(systems.size, timer.off),
  }

  rounding = Rounding(year)
  starts = Frozen.of(Openings(year))
  core_count = cores.count()
  parallel.work_through(
    agenda,
    at_once: core_count,
    next: (edit plan) => plan.take_team(core_count, index => {
      Climber(Heater(systems[index], timer.off), max_lukewarm, rounding, year.price_shares, starts)
    }),
    run: (take team) => after_race(year, max_lukewarm, team),
    finish: (edit plan, take team) => plan.put_back(team),
  ).timers
}

fn Agenda.take_team(edit self, core_count: Int, start: fn(Int) -> Climber) -> List<Member>? {
  var team = List<Member>()
  for _ in 0..min(team_size, @unfinished_count.ceil_div(core_count)) {
    if @waiting.pop_front() is some(member) {
      team.push(member)
    } else if @unstarted.pop() is some(index) {
      team.push(Member { index, climber: start(index) })
    }
  }

  if team.is_empty() { none } else { team }
}

fn Agenda.put_back(edit self, take team: List<Member>) {
  for member in take team {
    if member.best is some(best) {
      @timers[member.index] = best
      @unfinished_count -= 1
    } else {
      @waiting.push_back(member)
    }
  }
}

fn after_race(year: Year, max_lukewarm: Size, take team: List<Member>) -> List<Member> {
  share = min_race_size.ceil_div(team.size)
  var runs = List<Run>()
  for owner, edit member in team { member.climber.enter(owner, share, edit runs) }
  race(year, max_lukewarm, edit runs)
  for run in runs { team[run.owner].climber.learn(run) }
  for edit member in team { member.best = member.climber.move_on() }
  team
}
