// Writes a quote as text for the family.
import unicode { Align }
import ./choice { fits_roof, is_comfortable, is_too_hot, preference, total }
import ./choice_spec
import ./estimate { Estimate }
import ./heater { overheated_c }
import ./quote { Quote, Recommendation }

const month_names = [
  "Jan", "Feb", "Mar", "Apr", "May", "Jun", "Jul", "Aug", "Sep", "Oct", "Nov", "Dec",
]

pub fn render(quote: Quote) -> Text {
  // The system at the top is the recommended one, and every system is listed at the end.
  claim if quote.recommendation is some(chosen) {
    result.starts_with(summary(quote, quote.estimates[chosen.index]))
  } else {
    result.starts_with(no_recommendation(quote))
  }

  claim result.ends_with(all_systems(quote))

  advice = if quote.recommendation is some(chosen) {
    estimate = quote.estimates[chosen.index]
    "{summary(quote, estimate)}\n{months(quote, chosen)}\n{balance(estimate)}"
  } else {
    no_recommendation(quote)
  }

  "{advice}\n{all_systems(quote)}"
}

// Adding 0 turns a -0 into a 0.
fn fixed(number: F64, places: Int) -> Text { (number.round_to(places) + 0.0).to_fixed(places) }

fn hours_a_year(hours: Int) -> Text { "{hours.with_noun("hour", "hours")} a year" }

// A line of the summary is a label and its text.
type Lines = List<List<Text>>

fn summary(quote: Quote, estimate: Estimate) -> Text {
  claim last unicode.format_table returned text and text == result
  claim before unicode.format_table(lines) {
    lines
      == system_lines(quote, estimate)
        + limit_lines(quote, estimate)
        + bill_lines(estimate)
        + payback_lines(quote)
  }

  lines = system_lines(quote, estimate)
    + limit_lines(quote, estimate)
    + bill_lines(estimate)
    + payback_lines(quote)
  unicode.format_table(lines, [])
}

fn system_lines(quote: Quote, estimate: Estimate) -> Lines {
  // The name, the price, the count and the timer are all this system's.
  claim result is [name, price, _, showers, _, hours, _]
    and name == ["Recommended", estimate.system.name()]
    and price == ["Price", "{estimate.system.price()} EUR"]
    and estimate.system.price().units == choice_spec.price_cents(estimate.system)
    and showers is [_, count]
    and count.starts_with("{estimate.tally.lukewarm_showers} of ")
    and hours == ["Backup timer", "{estimate.timer}"]

  Estimate { system, timer, tally, .. } = estimate
  lukewarm = "{tally.lukewarm_showers} of {quote.shower_count} a year"
  overheated = "{hours_a_year(tally.overheated_hours)} above {overheated_c} °C"
  [
    ["Recommended", system.name()],
    ["Price", "{system.price()} EUR"],
    ["Weight when full", "{system.full_weight()} kg ({roof_limit(quote)})"],
    ["Lukewarm showers", "{lukewarm} ({target(quote)})"],
    ["Backup electricity", "{fixed(tally.backup_kwh, 0)} kWh a year"],
    ["Backup timer", "{timer}"],
    ["Overheating", "{overheated} (the peak is {fixed(tally.peak_c, 0)} °C)"],
  ]
}

fn limit_lines(quote: Quote, estimate: Estimate) -> Lines {
  // The family is told that their overheating limit is met just when it is.
  claim if quote.household.max_overheated_hours is some(limit) {
    outcome = if estimate.tally.overheated_hours <= limit { "met" } else { "NOT MET" }
    result is [line] and line == ["Overheating limit", "{hours_a_year(limit)} ({outcome})"]
  } else {
    result.is_empty()
  }

  limit = quote.household.max_overheated_hours else return []
  outcome = if is_too_hot(estimate, quote.household) { "NOT MET" } else { "met" }
  [["Overheating limit", "{hours_a_year(limit)} ({outcome})"]]
}

fn bill_lines(estimate: Estimate) -> Lines {
  // The price, the bill and the total add up.
  claim if estimate.bill is some(bill) {
    years = bill.years.with_noun("year", "years")
    result is [yearly, in_all]
      and yearly == ["Electricity bill", "{bill.yearly} EUR a year"]
      and in_all == ["Total cost", "{total(estimate)} EUR over {years}"]
  } else {
    result.is_empty()
  }

  bill = estimate.bill else return []
  [
    ["Electricity bill", "{bill.yearly} EUR a year"],
    ["Total cost", "{total(estimate)} EUR over {bill.years.with_noun("year", "years")}"],
  ]
}

fn payback_lines(quote: Quote) -> Lines {
  claim result.size == if quote.recommendation?.payback is none { 0 } else { 2 }

  payback = quote.recommendation?.payback else return []
  cheapest = quote.estimates[payback.cheapest].system
  [
    ["Cheapest to buy", "{cheapest.name()} at {cheapest.price()} EUR"],
    ["Payback", "{payback.years} years"],
  ]
}

fn roof_limit(quote: Quote) -> Text { "the roof takes {quote.household.roof_limit_kg} kg" }

fn target(quote: Quote) -> Text {
  "the target is at most {quote.household.max_lukewarm_showers}"
}

fn no_recommendation(quote: Quote) -> Text {
  light_enough = quote.estimates.filter(estimate => fits_roof(estimate.system, quote.household))
  reason = if light_enough.map(estimate => estimate.tally.lukewarm_showers).min() is some(fewest) {
    showers = fewest.with_noun("lukewarm shower", "lukewarm showers")
    "The best that the roof can take has {showers} a year ({target(quote)})."
  } else {
    "All of them are too heavy when they're full ({roof_limit(quote)})."
  }

  "No system can be recommended.\n{reason}\n"
}

fn months(quote: Quote, chosen: Recommendation) -> Text {
  electricity = quote.household.electricity
  var header: List<Text> = ["Month", "Sun kWh", "Backup kWh"]
  if electricity is not none { header.push("Bill EUR") }
  header += ["Lukewarm", "Overheated h", "Peak °C"]

  var rows: List<List<Text>> = [header]
  for index, tally in chosen.months {
    var cells: List<Text> = [
      month_names[index],
      fixed(tally.solar_kwh, 0),
      fixed(tally.backup_kwh, 0),
    ]
    if electricity is some(tariff) { cells.push(fixed(tariff.euros(tally.billed_kwh), 0)) }
    cells += ["{tally.lukewarm_showers}", "{tally.overheated_hours}", fixed(tally.peak_c, 0)]
    rows.push(cells)
  }

  unicode.format_table(rows, name_and_figures(header.size - 1))
}

// Aligns a table whose first column is followed by this many of figures.
fn name_and_figures(count: Int) -> List<Align> { [Align.left] + List.filled(count, Align.right) }

fn balance(estimate: Estimate) -> Text {
  tally = estimate.tally
  rows: List<List<Text>> = [
    ["Heat over the year", "kWh"],
    ["Gained from the sun", fixed(tally.solar_kwh, 1)],
    ["Gained from the backup", fixed(tally.backup_kwh, 1)],
    ["Used in showers", fixed(tally.used_kwh, 1)],
    ["Lost to the air", fixed(tally.lost_kwh, 1)],
    ["Lost by the relief valve", fixed(tally.vented_kwh, 1)],
    ["Stored in the tank", fixed(tally.stored_kwh, 1)],
    ["Unaccounted for", fixed(tally.imbalance_kwh(), 1)],
  ]
  unicode.format_table(rows, [Align.left, :right])
}

fn headings(quote: Quote) -> List<Text> {
  var cells: List<Text> = ["System", "EUR", "kg", "Lukewarm", "Backup kWh"]
  if quote.household.electricity is not none { cells += ["Bill EUR", "Total EUR"] }
  cells + ["Overheated h", "Verdict", "Backup timer"]
}

fn all_systems(quote: Quote) -> Text {
  // Each system has its row, and there are no others below the headings.
  claim last unicode.format_table returned text and text == result
  claim before unicode.format_table(cells) {
    cells.size == quote.estimates.size + 1
      and every index in 0..quote.estimates.size { cells[1..].has(row(quote, index)) }
  }

  order = List
    .filled_by(quote.estimates.size, index => index)
    .sorted_by(index => { preference(quote.estimates[index]) })

  rows = [headings(quote)] + order.map(index => row(quote, index))
  unicode.format_table(rows, name_and_figures(rows[0].size - 3))
}

fn row(quote: Quote, index: Int) -> List<Text> {
  require 0 <= index < quote.estimates.size

  // Its name, its count, its verdict and its timer are all one estimate's.
  claim result.size == (if quote.estimates[index].bill is none { 8 } else { 10 })
    and result[0] == quote.estimates[index].system.name()
    and result[3] == "{quote.estimates[index].tally.lukewarm_showers}"
    and result[result.size - 2] == verdict(quote, index)
    and result[result.size - 1] == "{quote.estimates[index].timer}"

  // So are its price, its bill and its total.
  claim result[1] == "{quote.estimates[index].system.price()}"
  claim if quote.estimates[index].bill is some(bill) {
    result[5] == "{bill.yearly}" and result[6] == "{total(quote.estimates[index])}"
  }

  estimate = quote.estimates[index]
  var cells: List<Text> = [
    estimate.system.name(),
    "{estimate.system.price()}",
    "{estimate.system.full_weight()}",
    "{estimate.tally.lukewarm_showers}",
    fixed(estimate.tally.backup_kwh, 0),
  ]
  if estimate.bill is some(bill) { cells += ["{bill.yearly}", "{total(estimate)}"] }

  cells + ["{estimate.tally.overheated_hours}", verdict(quote, index), "{estimate.timer}"]
}

fn verdict(quote: Quote, index: Int) -> Str {
  require 0 <= index < quote.estimates.size
  spec is_chosen = quote.recommendation?.index == index
  spec is_cool =
    quote.estimates[index].tally.lukewarm_showers > quote.household.max_lukewarm_showers
  spec is_heavy = not choice_spec.fits_roof(quote.estimates[index].system, quote.household)
  spec is_hot = choice_spec.is_too_hot(quote.estimates[index], quote.household)
  claim (result == "RECOMMENDED") == is_chosen
  claim (result == "suitable")
    == (not is_chosen and choice_spec.is_suitable(quote.estimates[index], quote.household))
  claim (result == "too hot") == (not is_chosen and not is_cool and not is_heavy and is_hot)
  claim (result == "too cool" or result == "cool, heavy") == (not is_chosen and is_cool)
  claim (result == "too heavy" or result == "cool, heavy") == (not is_chosen and is_heavy)

  if quote.recommendation?.index == index { return "RECOMMENDED" }
  estimate = quote.estimates[index]
  match (is_comfortable(estimate, quote.household), fits_roof(estimate.system, quote.household)) {
    (true, true) => if is_too_hot(estimate, quote.household) { "too hot" } else { "suitable" }
    (true, false) => "too heavy"
    (false, true) => "too cool"
    (false, false) => "cool, heavy"
  }
}
