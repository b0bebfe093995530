// Writes a quote as text for the family.
import unicode
import ./choice { fits_roof, is_comfortable, is_too_hot, preference, total }
import ./choice_spec
import ./estimate { Estimate }
import ./heater { Tally, overheated_c }
import ./layout { Row, figure, words }
import ./quote { Quote, Recommendation }
import ./tariff { Tariff }

const month_names = [
  "Jan", "Feb", "Mar", "Apr", "May", "Jun", "Jul", "Aug", "Sep", "Oct", "Nov", "Dec",
]

pub fn render(quote: Quote) -> Text {
  // The system at the top is the recommended one, and every system is listed at the end.
  claim if quote.recommendation is some(chosen) {
    result.starts_with(summary(quote, quote.estimates[chosen.index]))
  } else {
    result.starts_with(no_recommendation(quote))
  }

  claim result.ends_with(all_systems(quote))

  advice = if quote.recommendation is some(chosen) {
    estimate = quote.estimates[chosen.index]
    "{summary(quote, estimate)}\n{months(quote, chosen)}\n{balance(estimate.tally)}"
  } else {
    no_recommendation(quote)
  }

  "{advice}\n{all_systems(quote)}"
}

// Adding 0 turns a -0 into a 0.
fn fixed(number: F64, places: Int) -> Text { (number.round_to(places) + 0.0).to_fixed(places) }

fn hours_a_year(hours: Int) -> Text { "{hours.with_noun("hour", "hours")} a year" }

// A line of the summary is a label and its text.
type Lines = List<List<Text>>

fn summary(quote: Quote, estimate: Estimate) -> Text {
  claim last unicode.format_table returned text and text == result
  claim before unicode.format_table(lines) {
    lines
      == system_lines(quote, estimate)
        + limit_lines(quote, estimate)
        + bill_lines(estimate)
        + payback_lines(quote)
  }

  lines = system_lines(quote, estimate)
    + limit_lines(quote, estimate)
    + bill_lines(estimate)
    + payback_lines(quote)
  unicode.format_table(lines, [])
}

fn system_lines(quote: Quote, estimate: Estimate) -> Lines {
  // The name, the price, the count and the timer are all this system's.
  claim result is [name, price, _weight, showers, _electricity, hours, _overheating]
    and name == ["Recommended", estimate.system.name()]
    and price == ["Price", "{estimate.system.price()} EUR"]
    and estimate.system.price().units == choice_spec.price_cents(estimate.system)
    and showers is [_, count]
    and count.starts_with("{estimate.tally.lukewarm_showers} of ")
    and hours == ["Backup timer", "{estimate.timer}"]

  Estimate { system, timer, tally, .. } = estimate
  lukewarm = "{tally.lukewarm_showers} of {quote.shower_count} a year"
  overheated = "{hours_a_year(tally.overheated_hours)} above {overheated_c} °C"
  [
    ["Recommended", system.name()],
    ["Price", "{system.price()} EUR"],
    ["Weight when full", "{system.full_weight()} kg ({roof_limit(quote)})"],
    ["Lukewarm showers", "{lukewarm} ({target(quote)})"],
    ["Backup electricity", "{fixed(tally.backup_kwh, 0)} kWh a year"],
    ["Backup timer", "{timer}"],
    ["Overheating", "{overheated} (the peak is {fixed(tally.peak_c, 0)} °C)"],
  ]
}

fn limit_lines(quote: Quote, estimate: Estimate) -> Lines {
  // The family is told that their overheating limit is met just when it is.
  claim if quote.household.max_overheated_hours is some(limit) {
    outcome = if estimate.tally.overheated_hours <= limit { "met" } else { "NOT MET" }
    result is [line] and line == ["Overheating limit", "{hours_a_year(limit)} ({outcome})"]
  } else {
    result.is_empty()
  }

  limit = quote.household.max_overheated_hours else return []
  outcome = if is_too_hot(estimate, quote.household) { "NOT MET" } else { "met" }
  [["Overheating limit", "{hours_a_year(limit)} ({outcome})"]]
}

fn bill_lines(estimate: Estimate) -> Lines {
  // The price, the bill and the total add up.
  claim if estimate.bill is some(bill) {
    years = bill.years.with_noun("year", "years")
    result is [yearly, in_all]
      and yearly == ["Electricity bill", "{bill.yearly} EUR a year"]
      and in_all == ["Total cost", "{total(estimate)} EUR over {years}"]
  } else {
    result.is_empty()
  }

  bill = estimate.bill else return []
  [
    ["Electricity bill", "{bill.yearly} EUR a year"],
    ["Total cost", "{total(estimate)} EUR over {bill.years.with_noun("year", "years")}"],
  ]
}

fn payback_lines(quote: Quote) -> Lines {
  claim result.size == if quote.recommendation?.payback is none { 0 } else { 2 }

  payback = quote.recommendation?.payback else return []
  cheapest = quote.estimates[payback.cheapest].system
  [
    ["Cheapest to buy", "{cheapest.name()} at {cheapest.price()} EUR"],
    ["Payback", "{payback.years} years"],
  ]
}

fn roof_limit(quote: Quote) -> Text { "the roof takes {quote.household.roof_limit_kg} kg" }

fn target(quote: Quote) -> Text {
  "the target is at most {quote.household.max_lukewarm_showers}"
}

fn no_recommendation(quote: Quote) -> Text {
  light_enough = quote.estimates.filter(estimate => fits_roof(estimate.system, quote.household))
  reason = if light_enough.map(estimate => estimate.tally.lukewarm_showers).min() is some(fewest) {
    showers = fewest.with_noun("lukewarm shower", "lukewarm showers")
    "The best that the roof can take has {showers} a year ({target(quote)})."
  } else {
    "All of them are too heavy when they're full ({roof_limit(quote)})."
  }

  "No system can be recommended.\n{reason}\n"
}

fn months(quote: Quote, chosen: Recommendation) -> Text {
  layout.format(List.filled_by(chosen.months.size, month => {
    month_row(month_names[month], chosen.months[month], quote.household.electricity)
  }))
}

fn month_row(name: Str, tally: Tally, electricity: Tariff?) -> Row {
  var row: Row = [
    words("Month", name),
    figure("Sun kWh", fixed(tally.solar_kwh, 0)),
    figure("Backup kWh", fixed(tally.backup_kwh, 0)),
  ]
  if electricity is some(tariff) {
    row.push(figure("Bill EUR", fixed(tariff.euros(tally.billed_kwh), 0)))
  }

  row + [
    figure("Lukewarm", "{tally.lukewarm_showers}"),
    figure("Overheated h", "{tally.overheated_hours}"),
    figure("Peak °C", fixed(tally.peak_c, 0)),
  ]
}

fn balance(tally: Tally) -> Text {
  layout.format([
    heat_row("Gained from the sun", tally.solar_kwh),
    heat_row("Gained from the backup", tally.backup_kwh),
    heat_row("Used in showers", tally.used_kwh),
    heat_row("Lost to the air", tally.lost_kwh),
    heat_row("Lost by the relief valve", tally.vented_kwh),
    heat_row("Stored in the tank", tally.stored_kwh),
    heat_row("Unaccounted for", tally.imbalance_kwh()),
  ])
}

fn heat_row(name: Str, kwh: F64) -> Row {
  [words("Heat over the year", name), figure("kWh", fixed(kwh, 1))]
}

fn all_systems(quote: Quote) -> Text {
  // Each system has its row, and there are no others.
  claim last layout.format returned text and text == result
  claim before layout.format(rows) {
    rows.size == quote.estimates.size
      and every index in 0..quote.estimates.size { rows.has(system_row(quote, index)) }
  }

  order = List
    .filled_by(quote.estimates.size, index => index)
    .sorted_by(index => preference(quote.estimates[index]))

  layout.format(order.map(index => system_row(quote, index)))
}

fn system_row(quote: Quote, index: Int) -> Row {
  require 0 <= index < quote.estimates.size
  spec listed = quote.estimates[index]

  // Its name, its price, its count, its verdict and its timer are all one system's.
  claim result is [name, price, _weight, count, .., outcome, hours]
    and name == words("System", listed.system.name())
    and price == figure("EUR", "{listed.system.price()}")
    and count == figure("Lukewarm", "{listed.tally.lukewarm_showers}")
    and outcome == words("Verdict", verdict(quote, index))
    and hours == words("Backup timer", "{listed.timer}")

  // So are its bill and its total, if it has them.
  claim if listed.bill is some(bill) {
    result.size == 10
      and result is [.., yearly, in_all, _overheating, _outcome, _hours]
      and yearly == figure("Bill EUR", "{bill.yearly}")
      and in_all == figure("Total EUR", "{total(listed)}")
  } else {
    result.size == 8
  }

  estimate = quote.estimates[index]
  var row: Row = [
    words("System", estimate.system.name()),
    figure("EUR", "{estimate.system.price()}"),
    figure("kg", "{estimate.system.full_weight()}"),
    figure("Lukewarm", "{estimate.tally.lukewarm_showers}"),
    figure("Backup kWh", fixed(estimate.tally.backup_kwh, 0)),
  ]
  if estimate.bill is some(bill) {
    row += [figure("Bill EUR", "{bill.yearly}"), figure("Total EUR", "{total(estimate)}")]
  }

  row + [
    figure("Overheated h", "{estimate.tally.overheated_hours}"),
    words("Verdict", verdict(quote, index)),
    words("Backup timer", "{estimate.timer}"),
  ]
}

fn verdict(quote: Quote, index: Int) -> Str {
  require 0 <= index < quote.estimates.size
  spec is_chosen = quote.recommendation?.index == index
  spec is_cool =
    quote.estimates[index].tally.lukewarm_showers > quote.household.max_lukewarm_showers
  spec is_heavy = not choice_spec.fits_roof(quote.estimates[index].system, quote.household)
  spec is_hot = choice_spec.is_too_hot(quote.estimates[index], quote.household)
  claim (result == "RECOMMENDED") == is_chosen
  claim (result == "suitable")
    == (not is_chosen and choice_spec.is_suitable(quote.estimates[index], quote.household))
  claim (result == "too hot") == (not is_chosen and not is_cool and not is_heavy and is_hot)
  claim (result == "too cool" or result == "cool, heavy") == (not is_chosen and is_cool)
  claim (result == "too heavy" or result == "cool, heavy") == (not is_chosen and is_heavy)

  if quote.recommendation?.index == index { return "RECOMMENDED" }
  estimate = quote.estimates[index]
  match (is_comfortable(estimate, quote.household), fits_roof(estimate.system, quote.household)) {
    (true, true) => if is_too_hot(estimate, quote.household) { "too hot" } else { "suitable" }
    (true, false) => "too heavy"
    (false, true) => "too cool"
    (false, false) => "cool, heavy"
  }
}
