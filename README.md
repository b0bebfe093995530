# Solar water heater sizing

This command helps a fitter show a family which rooftop solar water heater suits them. It simulates a
year of their showers with every panel and tank combination on sale. It then recommends the
cheapest one that keeps their showers hot enough and that their roof can carry. The quote shows lukewarm
showers, backup electricity, overheating by month, and the best hours for the backup's timer.

## Getting a quote
You need three files: a year of hourly weather, the family's habits, and the products on sale. To try it
with made-up ones, run this from the project's top:

    stet build
    examples/weather.sh > tmp/weather.csv
    tmp/main --weather tmp/weather.csv --household examples/household.json --catalog examples/catalog.json

The quote begins like this:

    Recommended         1 x Flat 1.5 + Tank 200
    Price               810.00 EUR
    Weight when full    312.0 kg (the roof takes 400.0 kg)
    Lukewarm showers    10 of 1805 a year (the target is at most 10)
    Backup electricity  1369 kWh a year
    Backup timer        01:00-02:00, 10:00-20:00, 23:00-00:00
    Overheating         5 hours a year above 85 °C (the peak is 86 °C)

[The rest](examples/quote.txt) has that system's months and heat balance, and a table of every system.
For a real family, copy the examples and change them as [The three files](#the-three-files) says, and read
[the limits](#limits) before you rely on the quote.

A system is **suitable** if, with its quoted timer, it meets the family's comfort target, their roof's
limit and any [limit on overheating](#the-overheating-limit). The cheapest is the one with the lowest
price. If you give a [tariff](#the-tariff), the electricity counts too.

The command exits with 0 if it recommends a system, 1 if none will do, 2 for bad input, and 3 if a check
failed or the quote couldn't be written.

## What's proved and what's tested
**These are proved** for all files that are accepted, whenever there's a quote:
- Every combination on sale is quoted, once.
- The recommended system meets the comfort target and the roof's limit. If any system does, or would with
  its backup always on, one is recommended. A system is only called too cool if it is with the backup
  always on.
- No suitable system is quoted a lower total, or the same total and a lower price. A system that's over
  the overheating limit is recommended only if none is suitable. It's then the too hot one that overheats
  least. The quote says NOT MET just when the recommended system is over the limit.
- The cheapest to buy, the payback and each total follow exactly from the catalog's prices and the bills.
- Each count of lukewarm showers is exactly a plain simulation's, and the recommended system's months add
  up to its count.
- A tariff's search keeps the timer that it finds with the prices left out, unless another ranks better.
  The overheating limit plays no part in a timer or a total.
- The summary and the table show the right system's name, price, lukewarm showers, timer, bill and total,
  and each verdict is true. Once the command line is accepted, exit code 0 means that a recommendation
  was printed.
- Each simulated hour has its own sun and air. The tank's litres, backup and thermostat, and the hottest
  that the panels get, are the catalog's, to a part in a million.
- An hour's price is its rate's, or else the main one. Charging it in the bill is only tested.
- No system skips the checks below.
- No quote is given for an absence of over half a year, a shower on no days or a year with no showers.
  The warning of dark days is given just when there are three in a row.

The proofs compare systems as quoted, and don't say that a timer is the best. Nor do they say that there
is a quote, since a check could fail or the program could panic.

**These are checked on every run,** for every system, and there's no quote if either fails:
- Heat gained equals heat used, lost and stored, to within 0.01% of their sum plus the heat of a quarter
  of a degree in the tank. A shower's heat is what the tank lost to it, so far as that's within rounding
  (0.00006 °C in one layer for each sip of up to 5 litres) of the water that it drew.
- The overheated hours and the peak temperature are exactly the plain simulation's. The heat, and the
  bill that timers are ranked by, are within that tolerance of its.

**Everything else is only tested,** including:
- The physics, and so the electricity, the bills and the overheated hours. They're compared with figures
  worked out by hand, and with a reference that shares no code with the program.
- The panels' area and number, the tank's heat loss, the calendar of showers, the mains and the warm-up.
- How timers are ranked and how good they are, and that the search's shortcuts never change one. No proof
  or check would notice a timer that's second best, or a system that's comfortable with fewer hours only
  because of a rounding.
- That the checks above pass, and that they notice a wrong figure.
- Reading the files, the other refusals and the words of each message.
- The quote's layout and its other figures, writing a timer as hours, the table's order, and which of
  several systems that tie is chosen.

## The three files
A value that's out of range, or a misspelled field, is refused with a message that says where it is.

### The weather
This is CSV with a header and a row for each hour of a year (8760 or 8784), from midnight on 1 January by
the family's clock. `sun` is in W/m² on the plane of the panels, and `air` is in °C. Other columns are
ignored. So are blank rows before the header and after the last hour, but any in between are refused. A
row is blank if its cells hold nothing but spaces and tabs.

A year in which no hour's sun reaches 50 is refused, since it's probably in kW/m² or MJ/m².

A day is **dark** if its sun is exactly 0 in all 24 hours. Three or more in a row may mean a dead sensor,
so the quote comes with a warning on standard error. It names the longest run, or the earliest of
several. Refused input gets none.

    solar-sizing: weather.csv: warning: no sun at all from 01-10 to 01-23

### The household
This is JSON, as in [examples/household.json](examples/household.json). Defaults are in parentheses.

| Field | Meaning |
|-|-|
| `showers` | Each has an `hour` (0 to 23) and `litres` of mixed water, and may have a `count` (1) and `days` (all), which can't be empty |
| `away` | Optional dates with nobody home, `from` and `to` as MM-DD, including both |
| `shower_c` | The temperature that they shower at (40) |
| `lukewarm_below_c` | A shower is lukewarm if any of its water is cooler than this (35) |
| `max_lukewarm_showers` | The comfort target, for the whole year |
| `roof_limit_kg` | The most that the panels, tank and water may weigh |
| `max_overheated_hours` | An optional limit on overheating |
| `electricity` | An optional tariff |

An absence of more than 183 days, counting 29 February in any year, is refused, since its dates are
probably the wrong way round. Write a longer one as two. Absences may run over New Year, adjoin and
overlap, so long as they leave one shower in the weather's year.

#### The tariff
    "electricity": {"eur_per_kwh": 0.30, "years": 10,
      "rates": [{"from": 23, "to": 9, "eur_per_kwh": 0.18}]}

Each price is 0.01 to 2, with four decimals at most, and `years` is whole, from 1 to 30. Only `rates` is
optional. A rate runs every day from `from`:00 until `to`:00, both 0 to 23, and may cross midnight. Other
hours have the main price. A rate can't share an hour with another, or end where it starts.

A system's **bill** is the year's backup electricity, each hour at its own price, to the nearest cent. Its
**total** is its price plus `years` times that bill, with no interest or change in prices. Timers are
chosen for the lowest bill, after comfort, and the suitable system with the lowest total is recommended.
If another suitable one is cheaper to buy, the quote names the cheapest, with the **payback**: the years
that the lower bill takes to cover the extra price, rounded up to a tenth.

#### The overheating limit
    "max_overheated_hours": 2000

That's the most hours a year that the tank may spend above 85 °C. It's whole, from 0 to 8784. A system
that has more, and would otherwise be suitable, is **too hot**. If that leaves none suitable, the too hot
one that overheats least is recommended. The quote then says NOT MET, has no cheapest to buy or payback,
and the exit code is still 0.

### The catalog
This is JSON, as in [examples/catalog.json](examples/catalog.json). Prices are in euros. Put the frame and
fitting in the tank's price and weight.

| List | Fields |
|-|-|
| `panels` | `name`, `price`, `filled_kg`, `area_m2`, `efficiency` (a data sheet's η₀), `loss_w_per_m2_k` (about a₁ + 50 a₂), and `max_count` (1), the most of them to try on one tank |
| `tanks` | `name`, `price`, `empty_kg`, `litres`, `loss_w_per_k`, `backup_kw`, and `thermostat_c` (60) |

## Limits
### Slips that aren't caught
- Nothing checks that the weather starts on 1 January.
- Sun in a wrong unit is taken as W/m² if even one hour reaches 50.
- The warning of dark days misses outages of one or two days, or of part of each day, and a sensor that's
  stuck at another value, reads too low or gives a trace of noise. A run doesn't go on over New Year. Only
  one is named, and it may be real darkness.
- Dates that are written day first pass if the absence is short enough: "01-08" to "05-08" is read as
  January to May.

### The model
The tank is eight layers of water. Each hour, showers draw from the top through a mixing tap, in sips of
up to 5 litres. Then the panels warm each layer that they can, the element heats the upper half if its
timer is on, and heat leaks to the air and between the layers.
- It leaves out pipe losses, the sun's angle on the glass, scale and frost, and it hasn't been compared
  with a real heater.
- The backup doesn't heat during showers, so a smaller tank that would do can be called too cool.
- Counts depend on the model's steps. With its backup always on, the example's recommended system has 7
  lukewarm showers with sips of 5 litres, and 17 with sips of 1.
- The year starts after four weeks of warm-up from a cold tank, which aren't counted or billed. That's
  tested to be enough, to half a degree, for tanks of up to 300 litres. It isn't always for those of about
  800 or more, so January can look too cool for them.

### Timers
**A timer has no margin.** It's fitted to the one year of weather, and may use up the whole comfort
target, as the example's does. In ten other generated years (seeds 1 to 10 in
[examples/weather.sh](examples/weather.sh)), that timer misses its target of 10 in five, with up to 16
lukewarm showers, while always on meets it in all ten.

**Timers aren't chosen to reduce overheating,** so a system may be too hot though another timer would keep
it within the limit.

**A timer isn't always the best.** Each system is tried with a few thousand of the 291,000 settings, and
with fewer if it's too cool or needs no electricity. With the best timers, two systems whose totals are
close could change places. [test/timer-gaps.sh](test/timer-gaps.sh) quotes generated families one
comfortable system each, and measures the gap to the best setting. Gaps are in kWh a year, and with rates,
at the dearest price. Another household may do worse.

| Shower hours | Rates | Families | Over 1 kWh | Over 10 kWh | Largest gap |
|-|-|-:|-:|-:|-:|
| Three or four | No | 301 | 3 | 0 | 4.3 |
| Three or four, with another seed | No | 299 | 5 | 2 | 26.2 |
| Three or four | Yes | 169 | 0 | 0 | 0.8 |
| Five to eight | No | 80 | 12 | 5 | 25.9 |

Some of the first row's families helped to tune the search, so the second is the fairer guide. It was
measured once, with a seed of 31337 in [examples/families.sh](examples/families.sh).
[slow/tariff-gaps.sh](slow/tariff-gaps.sh) measures the example's systems, for two families and five
tariffs with rates. Of its 150 comfortable cases, one is over 1 kWh from the best, by 1.9 kWh or 0.5%.

### Speed
On four cores with AVX-512, the example's 24 systems take 0.1 s. The 1,200 of
[examples/large-catalog.sh](examples/large-catalog.sh), for
[examples/large-family.json](examples/large-family.json), take 1.3 s and 18 MB, and with rates 4.2 s and
23 MB. AVX2 alone takes about half as long again. It takes two or three times as long if winter is in the
middle of the year, or if most timers tie, as they do for tanks with no backup, or that lose no heat. Ties
can also double the memory. With 30 showers a day it takes about ten times as long.

## Changing the program
[NOTES.md](NOTES.md) has the rules to keep. Check a change with `stet prove --thorough`, and then
`stet test --thorough --scripts`.

[src/plain.stet](src/plain.stet) defines the physics. Make a change there, in
[src/model.stet](src/model.stet), which says the same for the proofs, in [src/lanes.stet](src/lanes.stet)
and in [src/reference.tests](src/reference.tests). The proofs and tests fail until all four agree. Then run
[slow/write-best-kwh.sh](slow/write-best-kwh.sh), which finds the best timers again.

[src/plain_search.tests](src/plain_search.tests) defines the timers, by running every setting that's tried
through the whole year. These modules find the same ones with a small part of that work:

| Module | What it does |
|-|-|
| [search](src/search.stet) | Decides which timer each system keeps |
| [teams](src/teams.stet) | Shares the systems among the cores |
| [openings](src/openings.stet) | Lists the timers that the climbs start from |
| [climb](src/climb.stet) | Says which of a system's timers to try next |
| [evidence](src/evidence.stet) | Bounds a timer by the runs of timers with more hours and with fewer, so most need no run |
| [rounding](src/rounding.stet) | Says why those bounds hold, and allows for the worst that rounding can do to them |
| [race](src/race.stet) | Runs the rest a fortnight at a time, and drops each as soon as it can't win |
| [lanes](src/lanes.stet) | Simulates 48 heaters side by side in SIMD lanes |
