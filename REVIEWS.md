# Reviews

## 2027-01-07, at 99b2db5
Two small bugs, and none in the overheating limit. Unless it says otherwise, each case below uses
`examples/weather.sh` and `examples/catalog.json`.

### Bugs
**1. Without a tariff, a timer can be tens of kWh worse than the best, not "a few".**

    {"showers": [{"hour": 7, "litres": 60, "count": 2}, {"hour": 18, "litres": 40, "count": 3},
                 {"hour": 22, "litres": 40, "count": 2}],
     "max_lukewarm_showers": 0, "roof_limit_kg": 500}

- Right: 1 x Flat 1.5 + Tank 300 has no lukewarm showers with `06:00-07:00, 16:00-18:00`, and uses
  1,646 kWh. slow/every_timer.stet and a separate simulation agree on that. NOTES.md says that the best
  timer is the comfortable one with the least electricity, and README.md that the quoted one "can be a
  few kWh a year worse". Its warning of larger gaps gives only figures for tariffs.
- Seen: `17:00-18:00, 21:00-23:00` and 1,702 kWh, which is 57 kWh or 3.4% more.
- Of 229 generated families with three or four shower hours and no tariff, each tried on one system
  that's comfortable, 37 were over 1 kWh from the best, 16 over 10 and 5 over 40. The worst was 65.

**2. Some blank rows after the weather's last hour are refused.**

    { examples/weather.sh; echo ' '; } > weather.csv

- Right: the example's quote. NOTES.md says "Blank rows after the weather's last hour are ignored".
- Seen: exit 2, with `a row has a different number of cells than the header, on line 8762`. A last
  row of `,,` does the same. An empty line and `,` are ignored.

### Known gaps that could hurt a family, for the owner to decide
- **A second-best timer can change the recommendation.** Take two showers each of 50 litres at 7, 60 at
  8, 50 at 19 and 45 at 21, a target of 10, a roof of 500 kg, and 0.30 EUR for 10 years. The quote
  recommends 2 x Selective 2.0 + Tank 200 at a total of 3,858.10, and lists the same with Tank 300 at
  3,892.00. With `02:00-07:00, 17:00-19:00`, that one meets the target for 3,845.50. For another family,
  with one cheap hour, a timer was 93 kWh (6.9%, or 33 EUR a year) from the best. README.md's worst is
  41 kWh (3.7%).
- **A system can be too hot only because of its timer,** as the ticket allows. The example family, at
  README.md's night rate and a limit of 1477, is recommended a total of 4,160.40, because
  2 x Flat 1.5 + Tank 200 overheats for 1,478 hours. With the timer that it gets without a tariff, it
  has 1,477 and a total of 3,073.80.
- **Sun in a wrong unit that reaches 50 gets a quote with no warning.** In J/cm² (times 0.36), the
  example family is recommended a system at 1,240 EUR, where 810 would do.
- **So does weather that starts at another time,** even if it has a column of times. Started on 1 July,
  the example is quoted 1,185 kWh, and not 1,369.
- **So do dates that are written day first.** Away from `01-08` to `05-08`, the example family is
  quoted for 1,255 showers, and not about 1,850. Three absences that cover the whole year get a
  recommendation for "0 of 0" showers.

### What else was tried, and was right
- The 22 given cases.
- 654 generated quotes, half of them from the ends of the ranges, each checked by a separate script for
  its prices, weights, totals, order, verdicts, recommendation, payback and exit code. Each was run again
  with a limit of 0, 1, a system's own hours or one fewer, and some on three cores or with a smaller
  catalog. No timer or figure changed, and no check failed.
- 400 rows against a separate simulation in Python, with leap years, absences and tariffs. The counts
  were exact, and the bills within a cent. A warm-up of 200 days or more changed no count of lukewarm
  showers there, or for tanks of 500 to 5,000 litres.
- About 540 systems against all 291,000 timers. None of the 44 that were called too cool had a timer
  with fewer lukewarm showers.
- About 80 odd inputs: byte order marks, line ends, decimal commas, stray quotes, files cut short or
  doubled, repeated fields, numbers at and past their limits, and Greek or control characters in names.
  Also a pipe, a link, a folder and a full disk.
- Speed: 6,000 systems at a night rate take 19 s. The most water that's allowed, 100 showers of 1,000
  litres a day, takes 52 s for the example's 24.
