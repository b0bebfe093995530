// The backup's timer: the hours in which the element may heat. It's the same every day.
import ./weather { hours_per_day }

const all_hours: u32 = (1 << hours_per_day) - 1

// Bit h is set if the timer is on from h:00 until an hour later.
pub data Timer { bits: u32 } where bits <= all_hours

pub const off = Timer { bits: 0 }
pub const always_on = Timer { bits: all_hours }

// An hour past 23 is on the next day, and one before 0 is on the day before.
fn bit_of(hour: Int) -> u32 { u32(1) << hour.floor_mod(hours_per_day) }

pub fn Timer.period(start: Int, length: Int) -> Timer {
  var bits: u32 = 0
  for hour in start..start + length { bits |= bit_of(hour) }
  Timer { bits }
}

pub fn Timer.is_on(self, hour: Int) -> Bool { @bits & bit_of(hour) != 0 }

pub fn Timer.hour_count(self) -> Int { @bits.count_ones() }

pub fn Timer.includes(self, other: Timer) -> Bool { @bits & other.bits == other.bits }

pub fn Timer.switched(self, hour: Int) -> Timer { Timer { bits: @bits ^ bit_of(hour) } }

pub fn Timer.joined(self, other: Timer) -> Timer { Timer { bits: @bits | other.bits } }

// Returns the hours at which it switches on.
fn Timer.starts(self) -> List<Int> {
  List.filled_by(hours_per_day, hour => hour).filter(hour => @is_on(hour) and not @is_on(hour - 1))
}

// Returns the hour at which it next switches off, which is past 23 if that's on the next day.
fn Timer.end_of(self, start: Int) -> Int {
  var end = start
  while @is_on(end) { end += 1 }
  end
}

// Counts the hours at which it switches on, which is none if it's always on.
pub fn Timer.period_count(self) -> Int {
  an_hour_later = (@bits << 1) | (@bits >> (hours_per_day - 1))
  (@bits & ~an_hour_later).count_ones()
}

// More periods than this save little, and make a timer that nobody would set.
pub const max_periods = 3

// Returns the settings that add, drop or move one hour, and don't have too many periods.
pub fn Timer.neighbors(self) -> List<Timer> {
  var neighbors = List.filled_by(hours_per_day, hour => @switched(hour))
  for from in 0..hours_per_day {
    if not @is_on(from) { continue }
    for to in 0..hours_per_day {
      if not @is_on(to) { neighbors.push(@switched(from).switched(to)) }
    }
  }

  neighbors.filter(neighbor => neighbor.period_count() <= max_periods)
}

// Returns its neighbors, and then the settings that are a wider step away.
pub fn Timer.wide_neighbors(self) -> List<Timer> {
  settable(@neighbors() + @with_ends_switched() + @with_new_period()).filter(other => other != self)
}

// More than these would take longer, and hardly ever find a better timer.
const max_switched_hours = 4
const max_new_period_hours = 5

// Returns the settings that switch a few of the hours on either side of where a period starts or
// ends. Those can shift a whole period, or trade hours among several.
fn Timer.with_ends_switched(self) -> List<Timer> {
  var settings: List<Timer> = [self]
  for hour in 0..hours_per_day {
    if @is_on(hour - 1) == @is_on(hour) and @is_on(hour) == @is_on(hour + 1) { continue }
    unfinished =
      settings.filter(setting => (setting.bits ^ @bits).count_ones() < max_switched_hours)
    settings.append(unfinished.map(setting => setting.switched(hour)))
  }

  settings
}

// Returns the settings that drop a whole period, add a short one at any time of day, or do both.
fn Timer.with_new_period(self) -> List<Timer> {
  kept = [self] + @starts().map(start => {
    Timer { bits: @bits & ~Timer.period(start, @end_of(start) - start).bits }
  })

  var settings = copy kept
  for length in 1..=max_new_period_hours {
    for start in 0..hours_per_day {
      settings.append(kept.map(setting => setting.joined(Timer.period(start, length))))
    }
  }

  settings
}

// Leaves out repeats, and settings with too many periods.
pub fn settable(settings: [Timer]) -> List<Timer> {
  Set.of(settings).keys().filter(setting => setting.period_count() <= max_periods)
}

pub Timer is Shown {
  fn text(self) -> Text {
    if self == off { return "off" }
    if self == always_on { return "always on" }

    var periods = List<Text>()
    for start in @starts() {
      periods.push("{start.zero_pad(2)}:00-{(@end_of(start) % hours_per_day).zero_pad(2)}:00")
    }

    periods.join(", ")
  }
}

expect "{off}, {always_on}" == "off, always on"
expect "{Timer { bits: 0b0110_0000_0000_0100_0000 }}" == "06:00-07:00, 17:00-19:00"
expect "{Timer.period(23, 3)}" == "23:00-02:00"
expect Set.of(Timer.period(5, 2).neighbors()).size == 24 + 2 * 22
expect not Timer { bits: 0b010101 }.neighbors().has(Timer { bits: 0b1010101 })

test "a wide step can put a period anywhere else" {
  evening = Timer.period(17, 4)
  settings = Timer.period(23, 7).joined(evening).wide_neighbors()
  expect settings.has(Timer.period(each(0..24), each(0..=5)).joined(evening))
}

test "a wide step can shift two periods at once" {
  (morning, evening) = (each(-1, 1), each(-1, 1))
  setting = Timer.period(0, 3).joined(Timer.period(17, 4))
  expect setting.wide_neighbors()
    .has(Timer.period(morning, 3).joined(Timer.period(17 + evening, 4)))
}

test "no step has too many periods, or leaves a timer as it was" (setting: Timer) {
  expect setting.wide_neighbors().all(other => other.period_count() <= 3 and other != setting)
}

test "periods are counted by where they start" (setting: Timer) {
  expect setting.period_count() == setting.starts().size
}

// The family sets the timer from this text, and no claim says what's in it.
test "the periods that are printed cover just the hours that are on" (setting: Timer) {
  if setting == off or setting == always_on { return }

  clock_times = List.filled_by(24, hour => "{hour.zero_pad(2)}:00")
  var bits: u32 = 0
  for period in "{setting}".split_text(", ") {
    ends = period.split('-').map(end => clock_times.find(end) else panic("not a whole hour"))
    expect ends.size == 2 and ends[0] != ends[1]
    for later in 0..(ends[1] - ends[0] + 24) % 24 { bits += u32(1) << ((ends[0] + later) % 24) }
  }

  expect bits == setting.bits
}
