// Writes a quote as text for the family.
import unicode { Align }
import ./choice { fits_roof, is_comfortable }
import ./heater { overheated_c }
import ./quote { Quote, Recommendation }
import ./search { Trial }

const month_names = [
  "Jan", "Feb", "Mar", "Apr", "May", "Jun", "Jul", "Aug", "Sep", "Oct", "Nov", "Dec",
]

pub fn render(quote: Quote) -> Text {
  var sections = List<Text>()
  if quote.recommendation is some(chosen) {
    trial = quote.trials[chosen.index]
    sections.append([summary(quote, trial), months(chosen), balance(trial)])
  } else {
    sections.push(no_recommendation(quote))
  }

  sections.push(all_systems(quote))
  sections.join("\n")
}

// Adding 0 turns a -0 into a 0.
fn fixed(number: F64, places: Int) -> Text { (number.round_to(places) + 0.0).to_fixed(places) }

fn summary(quote: Quote, trial: Trial) -> Text {
  Trial { system, timer, tally } = trial
  lukewarm = "{tally.lukewarm_showers} of {quote.shower_count} a year"
  overheated = "{tally.overheated_hours.with_noun("hour", "hours")} a year above {overheated_c} °C"
  rows: List<List<Text>> = [
    ["Recommended", system.name()],
    ["Price", "{system.price()} EUR"],
    ["Weight when full", "{system.full_weight()} kg ({roof_limit(quote)})"],
    ["Lukewarm showers", "{lukewarm} ({target(quote)})"],
    ["Backup electricity", "{fixed(tally.backup_kwh, 0)} kWh a year"],
    ["Backup timer", "{timer}"],
    ["Overheating", "{overheated} (the peak is {fixed(tally.peak_c, 0)} °C)"],
  ]
  unicode.format_table(rows, [])
}

fn roof_limit(quote: Quote) -> Text { "the roof takes {quote.household.roof_limit_kg} kg" }

fn target(quote: Quote) -> Text {
  "the target is at most {quote.household.max_lukewarm_showers}"
}

fn no_recommendation(quote: Quote) -> Text {
  light_enough = quote.trials.filter(trial => fits_roof(trial, quote.household))
  reason = if light_enough.map(trial => trial.tally.lukewarm_showers).min() is some(fewest) {
    showers = fewest.with_noun("lukewarm shower", "lukewarm showers")
    "The best that the roof can take has {showers} a year ({target(quote)})."
  } else {
    "All of them are too heavy when they're full ({roof_limit(quote)})."
  }

  "No system can be recommended.\n{reason}\n"
}

fn months(chosen: Recommendation) -> Text {
  var rows: List<List<Text>> = [
    ["Month", "Sun kWh", "Backup kWh", "Lukewarm", "Overheated h", "Peak °C"],
  ]
  for index, tally in chosen.months {
    rows.push([
      month_names[index],
      fixed(tally.solar_kwh, 0),
      fixed(tally.backup_kwh, 0),
      "{tally.lukewarm_showers}",
      "{tally.overheated_hours}",
      fixed(tally.peak_c, 0),
    ])
  }

  unicode.format_table(rows, [Align.left, :right, :right, :right, :right, :right])
}

fn balance(trial: Trial) -> Text {
  tally = trial.tally
  rows: List<List<Text>> = [
    ["Heat over the year", "kWh"],
    ["Gained from the sun", fixed(tally.solar_kwh, 1)],
    ["Gained from the backup", fixed(tally.backup_kwh, 1)],
    ["Used in showers", fixed(tally.used_kwh, 1)],
    ["Lost to the air", fixed(tally.lost_kwh, 1)],
    ["Lost by the relief valve", fixed(tally.vented_kwh, 1)],
    ["Stored in the tank", fixed(tally.stored_kwh, 1)],
    ["Unaccounted for", fixed(tally.imbalance_kwh(), 1)],
  ]
  unicode.format_table(rows, [Align.left, :right])
}

fn all_systems(quote: Quote) -> Text {
  var rows: List<List<Text>> = [
    ["System", "EUR", "kg", "Lukewarm", "Backup kWh", "Overheated h", "Verdict", "Backup timer"],
  ]
  for trial in quote.trials.sorted_by(trial => (trial.system.price(), trial.tally.backup_kwh)) {
    rows.push([
      trial.system.name(),
      "{trial.system.price()}",
      "{trial.system.full_weight()}",
      "{trial.tally.lukewarm_showers}",
      fixed(trial.tally.backup_kwh, 0),
      "{trial.tally.overheated_hours}",
      verdict(quote, trial),
      "{trial.timer}",
    ])
  }

  unicode.format_table(rows, [Align.left, :right, :right, :right, :right, :right])
}

fn verdict(quote: Quote, trial: Trial) -> Str {
  if quote.recommendation is some(chosen) and quote.trials[chosen.index] == trial {
    return "RECOMMENDED"
  }

  match (is_comfortable(trial, quote.household), fits_roof(trial, quote.household)) {
    (true, true) => "suitable"
    (true, false) => "too heavy"
    (false, true) => "too cool"
    (false, false) => "cool, heavy"
  }
}
