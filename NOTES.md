# Notes

## Open questions about the spec
None.

## Rules that must always hold
1. Heat doesn't appear or vanish: what the sun and the backup put in is what was used, lost or is
   still in the tank, within tolerance. That holds for any input that's accepted. A shower's heat may
   be taken as the tank's own fall, within the rounding that README.md gives.
2. The count of lukewarm showers is exactly the one that a plain simulation gives.
3. A family is never recommended a system that, full of water, is too heavy for their roof.
4. A family is never recommended a system with more lukewarm showers than they accept.
5. Every combination in the catalog is tested. No cheaper one would have done, and if any would do,
   one is recommended. With a tariff, cheaper means a lower total. With an overheating limit, a system
   that's over it won't do, and is only recommended as rule 12 says.
6. The figures that are quoted for a system are those of the timer hours that are quoted with it.
7. The search's shortcuts never change a timer. They rely on a warmer tank staying warmer, so a change
   to the model has to keep to what src/rounding.stet says.
8. A system is only called too cool if it is with the backup always on.
9. No quote is given for an absence of more than 183 days, a shower on no days, or a year whose sun
   never reaches 50 W/m². These rules refuse nothing else, and each refusal says where the slip is.
10. A system's bill is what its quoted timer uses at the family's prices, and its printed price, bill
    and total add up exactly.
11. A tariff never gives a system a timer that ranks below the one it gets without a tariff, and one
    price all day gives it the same timer.
12. A system that's over the overheating limit is recommended only when no suitable one is left, and
    the quote then says NOT MET.
13. The overheating limit changes no system's timer, figures or place in the table.
14. Blank rows before the weather's header or after its last hour never change a quote.
15. No quote is given for a year with no showers. One shower is enough.
16. Weather with three dark days in a row is never quoted without the warning, and other weather never
    gets it. The warning changes neither the quote nor the exit code.

## Other rules
- Without a tariff, "cheapest" is the purchase price, and leaves out the electricity. With one, it's the
  total: the price, plus the tariff's years times the bill.
- The bill is each hour's backup electricity at that hour's price, without the warm-up, rounded once to
  the nearest cent. Each month's is rounded to the nearest euro by itself, so they needn't add up.
- The comfort target is the most lukewarm showers that the family accepts in a year.
- The best timer hours are those that meet the comfort target with the least electricity, or with a
  tariff, the lowest bill.
- Systems are listed by total if there's a tariff, then by price, then by electricity, and then as the
  catalog lists them. The first that's suitable is recommended.
- The cheapest to buy is the suitable system with the lowest price, and of several, the first in the
  table. Payback is the recommended system's extra price over the difference in their printed bills,
  rounded up to a tenth of a year. Neither is shown if the cheapest to buy is the one recommended.
- A timer has whole hours and at most three periods, and is the same all year.
- The search tries the backup off, always on, every single period, and every two hours, and then adds,
  drops or moves an hour while that helps. If prices differ, it also starts from all the cheapest hours
  with any one period more.
- If that timer is comfortable and its electricity or bill rounds to 1 kWh or more, the search also
  starts from the best timer whose periods all end at showers. With over four shower hours, it may leave
  out those that draw the least water. It then goes on from the best so far in wider steps, which switch
  up to four hours at the ends of periods, or drop a period, add one of up to five hours, or do both.
  Only a timer that ranks better replaces the first.
- A timer that misses the comfort target by less is better. Then comes less electricity in whole kWh,
  then fewer lukewarm showers, then fewer hours. With a tariff, the bill takes the electricity's place,
  counted in kWh at the day's dearest price. A main price that the rates leave no hour for doesn't count.
- An hour is overheated if the top of the tank is above 85 °C. The relief valve holds it to 95 °C.
- A system is suitable if it meets the comfort target and the roof's limit, and has no more overheated
  hours than the household's limit, if there is one. It's too hot if it misses only the last.
- If none is suitable, the too hot system that overheats least is recommended, and of several, the first
  in the table. No cheapest to buy or payback is shown. One that's too cool or too heavy is never
  recommended, however little it overheats (rules 3 and 4).
- Timers aren't chosen to reduce overheating, so a system may be too hot though another timer would
  keep it within the limit.
- Showers happen at the start of their hour, in the order listed, before that hour's sun and backup.
  The backup doesn't heat during them, so a small tank may be called too cool when it would just do.
- The year begins on a Monday, with the heat that its own last 28 days would leave in a tank that
  started them cold.
- A leap year whose last day is blank is read as an ordinary year, by rule 14.
- Mains water is at the mean air temperature of the last 30 days, kept between 4 and 30 °C.
- A household may have up to 100 showers in a day. A tank holds 40 to 5,000 litres, and has up to 20
  panels, all of one kind.
