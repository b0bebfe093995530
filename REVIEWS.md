# Reviews

## 2027-01-07, at 99b2db5
Two small bugs, and none in the overheating limit. Unless it says otherwise, each case below uses
`examples/weather.sh` and `examples/catalog.json`.

### Bugs
**1. Without a tariff, a timer can be tens of kWh worse than the best, not "a few".**

    {"showers": [{"hour": 7, "litres": 60, "count": 2}, {"hour": 18, "litres": 40, "count": 3},
                 {"hour": 22, "litres": 40, "count": 2}],
     "max_lukewarm_showers": 0, "roof_limit_kg": 500}

- Right: 1 x Flat 1.5 + Tank 300 has no lukewarm showers with `06:00-07:00, 16:00-18:00`, and uses
  1,646 kWh. slow/every_timer.stet and a separate simulation agree on that. NOTES.md says that the best
  timer is the comfortable one with the least electricity, and README.md that the quoted one "can be a
  few kWh a year worse". Its warning of larger gaps gives only figures for tariffs.
- Seen: `17:00-18:00, 21:00-23:00` and 1,702 kWh, which is 57 kWh or 3.4% more.
- Of 229 generated families with three or four shower hours and no tariff, each tried on one system
  that's comfortable, 37 were over 1 kWh from the best, 16 over 10 and 5 over 40. The worst was 65.

**2. Some blank rows after the weather's last hour are refused.**

    { examples/weather.sh; echo ' '; } > weather.csv

- Right: the example's quote. NOTES.md says "Blank rows after the weather's last hour are ignored".
- Seen: exit 2, with `a row has a different number of cells than the header, on line 8762`. A last
  row of `,,` does the same. An empty line and `,` are ignored.

### Known gaps that could hurt a family, for the owner to decide
- **A second-best timer can change the recommendation.** Take two showers each of 50 litres at 7, 60 at
  8, 50 at 19 and 45 at 21, a target of 10, a roof of 500 kg, and 0.30 EUR for 10 years. The quote
  recommends 2 x Selective 2.0 + Tank 200 at a total of 3,858.10, and lists the same with Tank 300 at
  3,892.00. With `02:00-07:00, 17:00-19:00`, that one meets the target for 3,845.50. For another family,
  with one cheap hour, a timer was 93 kWh (6.9%, or 33 EUR a year) from the best. README.md's worst is
  41 kWh (3.7%).
- **A system can be too hot only because of its timer,** as the ticket allows. The example family, at
  README.md's night rate and a limit of 1477, is recommended a total of 4,160.40, because
  2 x Flat 1.5 + Tank 200 overheats for 1,478 hours. With the timer that it gets without a tariff, it
  has 1,477 and a total of 3,073.80.
- **Sun in a wrong unit that reaches 50 gets a quote with no warning.** In J/cm² (times 0.36), the
  example family is recommended a system at 1,240 EUR, where 810 would do.
- **So does weather that starts at another time,** even if it has a column of times. Started on 1 July,
  the example is quoted 1,185 kWh, and not 1,369.
- **So do dates that are written day first.** Away from `01-08` to `05-08`, the example family is
  quoted for 1,255 showers, and not about 1,850. Three absences that cover the whole year get a
  recommendation for "0 of 0" showers.

### What else was tried, and was right
- The 22 given cases.
- 654 generated quotes, half of them from the ends of the ranges, each checked by a separate script for
  its prices, weights, totals, order, verdicts, recommendation, payback and exit code. Each was run again
  with a limit of 0, 1, a system's own hours or one fewer, and some on three cores or with a smaller
  catalog. No timer or figure changed, and no check failed.
- 400 rows against a separate simulation in Python, with leap years, absences and tariffs. The counts
  were exact, and the bills within a cent. A warm-up of 200 days or more changed no count of lukewarm
  showers there, or for tanks of 500 to 5,000 litres.
- About 540 systems against all 291,000 timers. None of the 44 that were called too cool had a timer
  with fewer lukewarm showers.
- About 80 odd inputs: byte order marks, line ends, decimal commas, stray quotes, files cut short or
  doubled, repeated fields, numbers at and past their limits, and Greek or control characters in names.
  Also a pipe, a link, a folder and a full disk.
- Speed: 6,000 systems at a night rate take 19 s. The most water that's allowed, 100 showers of 1,000
  litres a day, takes 52 s for the example's 24.

## 2027-01-07, again, at e958810
No new bug. The code is as it was above, so those two bugs are still open. This review looked at the
search's shortcuts, and at the gaps in the model that README.md and NOTES.md name. The weather, family and
catalog are the example's unless it says otherwise.

### More on the bugs above
**Bug 1 reaches the recommended system, and a family can see it: accepting more lukewarm showers can cost
more electricity.** Give every tank `"backup_kw": 2, "thermostat_c": 70`, and take:

    {"showers": [{"hour": 6, "litres": 30, "count": 3}, {"hour": 12, "litres": 60, "count": 3},
                 {"hour": 20, "litres": 40, "count": 2}, {"hour": 23, "litres": 40, "count": 2}],
     "max_lukewarm_showers": 5, "roof_limit_kg": 500}

- Right: at most 2,589 kWh for 1 x Flat 1.5 + Tank 200. With a target of 2, the program itself quotes that
  and 1 lukewarm shower, with `05:00-06:00, 10:00-12:00, 18:00-23:00`.
- Seen: the same system recommended with 2,676 kWh, 4 lukewarm showers and `09:00-18:00, 19:00-23:00`.
- Of 385 generated families, each quoted at seven targets, 43 had a system that did worse at a looser
  target, by over 3 kWh or 1 EUR a year. With a tariff, the worst was 29 EUR a year.

**Beside bug 2,** a row of one space, or of `,`, before the header is refused too, though an empty line there
is ignored.

### Known gaps that could hurt a family, for the owner to decide
The first three were measured with a separate simulation, which gives the program's counts when it's left
unchanged.
- **A timer is fitted to the one year of weather, with no margin.** The example is quoted 10 lukewarm
  showers, which is its target. In ten other years from `examples/weather.sh` (seeds 1 to 10), that timer
  misses the target in five, with up to 16. Always on meets it in all ten. The quote doesn't warn of this.
- **The backup doesn't heat during showers,** and that costs more than NOTES.md's "would just do" suggests.
  1 x Flat 1.5 + Tank 160 is too cool, with 68 lukewarm showers. If the element ran while the water did, it
  would have 22 at 9 litres a minute, and 9 at 6 litres. That would meet the target for 700 EUR, and not 810.
- **The counts depend on the size of the model's steps.** With its backup always on, the example's
  recommended system has 7 lukewarm showers. With sips of 1 litre in place of 5 it has 17, and would be too
  cool. With 16 layers in place of 8, it has 4.
- **A sensor's outage that's written as zeros is taken for darkness.** With no sun at all from 10 to
  23 January, the example gets "No system can be recommended", and no warning.

### What else was tried, and was right
- The fast search against src/plain_search.tests, over whole years, for 8,896 systems and 556 households.
  Half were from across the whole ranges, with frost, leap years, seasons moved, up to six rates, tanks that
  lose nothing and thermostats at the shower's temperature. Every timer was the same, and no check failed.
- 7,680 pairs of rows, with a target of 0. A litre less, or a larger panel, element or thermostat setting,
  never gave more lukewarm showers.
- 350 identical systems stay in the catalog's order, with or without a tariff or a limit. Reversing the
  large catalog changes no row. The example's quote is the same on one core, and under valgrind, which has
  no AVX-512.
- A year's warm-up in place of four weeks changed no count of lukewarm showers for tanks of 800 to 5,000
  litres. It added up to 89 overheated hours, to counts of over 6,000.
- About 100 odd inputs and command lines: other ways to write a date, exponents, numbers as strings, a digit
  too many, NaN, a repeated field written with an escape, UTF-16, repeated options and a closed output. None
  was misread, and none panicked.
- Speed: 48,000 systems take 45 s. The large catalog's 1,200 take 4 s with 24 rates, 9 s if their elements
  are also far too weak, and 20 s with four showers every hour.
