# Solar water heater sizing

Simulates a year of one family's showers with every panel and tank combination that a fitter sells,
and recommends the cheapest that meets their comfort target and their roof's weight limit. The quote
shows lukewarm showers, backup electricity, overheating by month, and the best hours for the backup
timer. Given their electricity tariff, it also shows the bill, and recommends what costs least over
the years. They can also set a limit on overheating.

    stet build
    examples/weather.sh > tmp/weather.csv
    tmp/main --weather tmp/weather.csv --household examples/household.json --catalog examples/catalog.json

That prints [examples/quote.txt](examples/quote.txt). The example's weather and products are made up.

It exits with 0 if it recommends a system, 1 if none will do, 2 for bad input, and 3 if a check
failed or the quote couldn't be written.

## The three files
A value that's out of range, or a misspelled field, is refused with a message that says where it is.

**Weather** is CSV with a header and a row for each hour of a year (8760 or 8784), from midnight on
1 January by the family's clock. `sun` is in W/m² on the plane of the panels, and `air` is in °C.
Other columns are ignored. A row is blank if its cells, however many, are empty or hold only spaces and
tabs. Blank rows before the header and after the last hour are ignored, and any in between are refused.

A year in which no hour's sun reaches 50 is refused, even if it's all zero, since it's probably in
kW/m² or MJ/m². One hour of 50 is enough, so a wrong unit that reaches 50 is still taken as W/m².

A day is **dark** if its sun is exactly 0 in all 24 hours. Three or more in a row may mean a dead sensor,
so they get one line on standard error, with the longest run, or the earliest of several:

    solar-sizing: weather.csv: warning: no sun at all from 01-10 to 01-23

The quote and the exit code are as they'd be without it, and refused input gets no warning. The rule
misses an outage of one or two whole days, however often that happens, and one of part of each day. It
misses a sensor that's stuck at any other value, reads too low or gives a trace of noise. A run doesn't
go on over New Year, so 30 December to 2 January isn't warned of. Only one run is named, and the rule
can't tell a dead sensor from real darkness.

**The household** is JSON, as in [examples/household.json](examples/household.json).

| Field | Meaning |
|-|-|
| `showers` | Each has an `hour` (0 to 23) and `litres` of mixed water, and may have a `count` (1) and `days` (all) |
| `away` | Optional dates with nobody home, `from` and `to` as MM-DD, including both |
| `shower_c` | The temperature that they shower at (40) |
| `lukewarm_below_c` | A shower is lukewarm if any of its water is cooler than this (35) |
| `max_lukewarm_showers` | The comfort target, for the whole year |
| `roof_limit_kg` | The most that the panels, tank and water may weigh |
| `max_overheated_hours` | An optional [limit on overheating](#the-overheating-limit) |
| `electricity` | An optional [tariff](#the-tariff) |

An empty `days` is refused. Leave it out for every day.

An absence of more than 183 days is refused, since its dates are probably the wrong way round. That
counts both ends, and 29 February in any year, so 12-01 to 05-31 is accepted and 12-01 to 06-01 isn't.
Write a longer one as two. Absences may run over New Year, adjoin and overlap. A slip that gives a
shorter absence isn't caught: "01-08" to "05-08" is still read as January to May.

A household that takes no shower in the weather's year is refused, as when it's never home on its shower
days. One shower is enough, and the absences' total has no other limit.

**The catalog** is JSON, as in [examples/catalog.json](examples/catalog.json). Prices are in euros.
Put the frame and fitting in the tank's price and weight.

| List | Fields |
|-|-|
| `panels` | `name`, `price`, `filled_kg`, `area_m2`, `efficiency` (a data sheet's η₀), `loss_w_per_m2_k` (about a₁ + 50 a₂), and `max_count` (1), the most of them to try on one tank |
| `tanks` | `name`, `price`, `empty_kg`, `litres`, `loss_w_per_k`, `backup_kw`, and `thermostat_c` (60) |

## The tariff
    "electricity": {"eur_per_kwh": 0.30, "years": 10,
      "rates": [{"from": 23, "to": 9, "eur_per_kwh": 0.18}]}

Each price is 0.01 to 2, with four decimals at most, and `years` is whole, from 1 to 30. Only `rates`
is optional. A rate runs every day from `from`:00 until `to`:00, both 0 to 23, and may cross midnight.
Other hours have the main price. Two rates that share an hour are refused, and so is one that ends
where it starts.

A system's **bill** is the year's backup electricity, each hour at its own price, to the nearest cent.
Its **total** is its price plus `years` times that bill, with no interest or change in prices. Timers
are chosen for the lowest bill, after comfort. The suitable system with the lowest total is recommended,
and the table is in that order. If another suitable one is cheaper to buy, the quote names it, with the
**payback**: the years that the lower bill takes to cover the extra price, rounded up to a tenth.

## The overheating limit
    "max_overheated_hours": 2000

That's the most hours a year that the tank may spend above 85 °C. It's whole, from 0 to 8784. A system
that has more, and would otherwise be suitable, is **too hot**. The recommendation and the cheapest to
buy both pass over it, and the summary says whether the limit is met.

If that leaves no suitable system, the too hot one that overheats least is recommended, and of several,
the first in the table. The quote then says NOT MET, has no cheapest to buy or payback, and the exit code
is still 0. A system that's too cool or too heavy is never recommended.

The limit changes no system's timer, figures or place in the table. Timers aren't chosen to reduce
overheating.

## The model
The tank is eight layers of water. Each hour, showers draw from the top through a mixing tap, the
panels warm each layer that they can, the element heats the upper half if its timer is on, and heat
leaks to the air and between the layers. [src/plain.stet](src/plain.stet) is the definition. It
leaves out pipe losses, the sun's angle on the glass, scale and frost, and it hasn't been compared
with a real heater.

The year starts after four weeks of warm-up from a cold tank. That isn't always enough for tanks of
about 800 litres or more, so January can look too cool for them.

A change to the physics is made in plain.stet, in [src/model.stet](src/model.stet), which says the same
for the proofs, in the [lanes](src/lanes.stet) and in [src/reference.tests](src/reference.tests). The
proofs and tests fail until all four agree.

**A timer has no margin.** It's fitted to the one year of weather that's given, and may use up the whole
comfort target. The example's gives 10 lukewarm showers, which is just its target. In ten other generated
years (seeds 1 to 10 in [examples/weather.sh](examples/weather.sh)), it misses that in five, with up to
16, while always on meets it in all ten.

## The timer search
Each system is tried with a few thousand of the 291,000 timer settings, so the timer that's quoted isn't
always the best. [src/plain_search.tests](src/plain_search.tests) runs all that are tried through the
year, and defines the answer. The program finds the same timers with a small part of that simulation:

| Module | What it does |
|-|-|
| [search](src/search.stet) | Decides which timer each system keeps |
| [teams](src/teams.stet) | Shares the systems among the cores |
| [openings](src/openings.stet) | Lists the timers that the climbs start from |
| [climb](src/climb.stet) | Says which of a system's timers to try next |
| [evidence](src/evidence.stet) | Bounds a timer by the runs of timers with more hours and with fewer, so most need no run |
| [rounding](src/rounding.stet) | Says why those bounds hold, and allows for the worst that rounding can do to them |
| [race](src/race.stet) | Runs the rest a fortnight at a time, and drops each as soon as it can't win |
| [lanes](src/lanes.stet) | Simulates 48 heaters side by side in SIMD lanes |

With a tariff whose prices differ, that search is run as if they didn't, and then again by the bill,
with up to 550 more settings to start from. Each system keeps the better of its two timers.

**How far from the best that can be** is measured, and isn't a guarantee.
[test/timer-gaps.sh](test/timer-gaps.sh) quotes generated families one comfortable system each, and compares
that with the best of all 291,000 settings. Gaps are in kWh a year, and with rates, at the dearest price.

| Shower hours | Rates | Families | Over 1 kWh | Over 10 kWh | Largest gap |
|-|-|-:|-:|-:|-:|
| Three or four | No | 301 | 3 | 0 | 4.3 |
| Three or four, with another seed | No | 299 | 5 | 2 | 26.2 |
| Three or four | Yes | 169 | 0 | 0 | 0.8 |
| Five to eight | No | 80 | 12 | 5 | 25.9 |

Some of the first row's families helped to tune the search, so the second is the fairer guide. It was
measured once, with a seed of 31337 in [examples/families.sh](examples/families.sh).
[slow/tariff-gaps.sh](slow/tariff-gaps.sh) also measures the example's systems, for two families and five tariffs
with rates. Of its 150 comfortable cases, one is over 1 kWh from the best, by 1.9 kWh or 0.5%.

Another household may do worse, and with the best timers, two systems whose totals are close could
change places. A system that's too cool, or needs no electricity, gets a shorter search.

On four cores with AVX-512, the example's 24 systems take 0.1 s. The 1,200 of
[examples/large-catalog.sh](examples/large-catalog.sh), for
[examples/large-family.json](examples/large-family.json), take 1.3 s and 17 MB, and with rates 4.2 s and
22 MB. AVX2 alone takes about half as long again. It takes two or three times as long if winter is in the
middle of the year, or if most timers tie, as they do for tanks with no backup, or that lose no heat. Ties
can also double the memory. With 30 showers a day it takes about ten times as long.

## What's proved, checked and tested
### Proved
These hold for every weather, household and catalog that's read, whenever there's a quote. A system is
**suitable** if, with its quoted timer, it meets the comfort target, the roof's limit and any limit on
overheating.

The recommendation:
- **Every combination is tried.** The quote has each count of each panel on each tank, once, and no
  other system.
- **The recommended system meets the comfort target,** and with its water it's within the roof's limit.
  If any system meets both, or would with its backup always on, one is recommended, whatever the
  overheating limit.
- **A system is only called too cool if it's still too cool with the backup always on.**
- **No suitable system is quoted a lower total,** or the same total and a lower price. Without a tariff,
  the total is the price, and no cheaper system would do even with its backup always on, unless it's
  quoted as over the overheating limit.
- **A system that's over the overheating limit is recommended only if none is suitable.** Then no other
  that meets the comfort target and the roof's limit overheats less, or as little for a lower total. The
  summary says NOT MET just when the recommended system is over the limit.
- **The cheapest to buy** is the suitable system with the lowest price. It's worked out just when the
  recommended system is suitable and costs more to buy. The savings cover the difference after the
  payback time and not a tenth of a year sooner, and that's within the tariff's years.

The figures:
- **Each count of lukewarm showers is exactly the plain simulation's,** for that system with its quoted
  timer. The recommended system's months add up to its count. The search gets the same count for any
  timer that it runs for the whole year.
- **Each total is exactly** the catalog's price plus the years times the quoted bill. That the bill
  itself is right is only tested.
- **An hour's price** is that of the rate that it's in, or else the main one, and the dearest price is
  the highest of the 24. Charging those prices in the bill is only tested.
- **A tariff's search keeps the timer that it finds with the prices left out,** unless another ranks
  better. That the ranking puts comfort first and then the bill is only tested.
- **The overheating limit plays no part in finding a timer or working out a total.** That the printed
  table is the same as without a limit, apart from its verdicts, is only tested.
- **The summary and the table show the right system's** name, price, lukewarm showers, timer, bill and
  total. Every system has a row, and its verdict is true. The printed weight, electricity and overheated
  hours are only tested.
- **Once the command line is accepted, the exit code is 0 only if a recommendation was printed.**

The inputs:
- **Each simulated hour has its own sun and air.** The tank's litres, backup and thermostat, and the
  hottest that the panels get, are the catalog's, to a part in a million. The panels' area and number,
  and the tank's heat loss, are only tested.
- **No one absence lasts over half a year, and every shower that's listed has a day of the week.**
  Putting the showers and absences into the simulated year is only tested.
- **A simulated year with no showers is never quoted,** and no other is refused for lack of them.
- **A quote comes after a warning just when the weather has three dark days in a row.** The run that's
  found is the longest, and the earliest of those. The warning's words and dates are only tested, and so
  is that refused input gets none.

The proofs stop here:
- They compare systems as quoted, and don't say that a timer is the best. With another timer, a system
  could have a lower total than the recommended one, or be within the overheating limit.
- They don't say that there is a quote: that the checks below pass, and that nothing panics.
- They don't cover reading the files, or laying out the quote's text.
- They say nothing about the amount of electricity or any other heat, or how overheated hours are
  counted.
- They say that the fast and plain simulations agree, and not that their physics is right.

### Checked on every run
Every system is checked for these two things, with its quoted timer. If either fails, there's no quote.
It's proved that no system skips the check, and only tested that the check notices a wrong figure.
- Heat gained equals heat used, lost and stored, to within 0.01% of their sum plus the heat of a
  quarter of a degree in the tank. A shower's heat is what the tank lost to it, so far as that's within
  rounding (0.00006 °C in one layer for each sip of up to 5 litres) of the water that it drew. Any more
  counts against the balance.
- The overheated hours and the peak temperature are exactly the plain simulation's, and the amounts of
  heat, and the bill that timers are ranked by, are within that tolerance of its.

### Only tested
Besides the parts that are named above:
- **That the checks pass,** on generated years and systems, and at the ends of every range.
- **The physics,** against figures worked out by hand, and over whole years against a reference that
  shares no code with the program. That also covers how fast the panels and the tank's walls pass heat.
- **That a bill has each hour at its own price, leaves out the warm-up and is rounded to the cent,**
  against the reference, on generated years and tariffs.
- **That the search with the prices left out gives the timers of a household with no tariff,** and
  that one price all day does too.
- **The calendar:** which showers fall in which hour of which day, and the mains temperature.
- **That the year starts with what December left,** to half a degree, for tanks of up to 300 litres.
- **The timer search,** which doesn't try every setting, against the best for 550 families. That its
  shortcuts never change a timer is argued in src/rounding.stet, and tested against the plain search. So
  is the electricity or bill that it ranks timers by. No proof or check on a run would notice a timer
  that's second best, or a system that's comfortable with fewer hours only because of a rounding.
- **That a long absence, an empty `days` and a year without sun are refused** with a message that says
  where, and that those rules refuse nothing else. The tests try every pair of dates, every set of
  days, and generated years in W/m², kW/m² and MJ/m².
- **Reading the files,** and refusing a bad command line, tariff or overheating limit. The tests try
  every pair of rates, and generated blank rows around the weather.
- **Writing a timer out as hours,** the quote's layout and its other figures, the lines on payback, the
  order of the table, and the choice among systems that tie in both total and price, or as the cheapest
  to buy.
