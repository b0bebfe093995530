# Notes

## Open questions about the spec
None.

## Rules that must always hold
1. Heat doesn't appear or vanish: for any input that's accepted, what the sun and the backup put in is
   what was used, lost or is still in the tank, within the tolerance that README.md gives.
2. A system's figures are those of the timer that's quoted with it, and its count of lukewarm showers is
   exactly the one that a plain simulation gives.
3. A family is never recommended a system that's too heavy for their roof when it's full of water, or
   that has more lukewarm showers than they accept.
4. Every combination in the catalog is tested. If any is suitable, one is recommended, and no suitable
   one is cheaper. With a tariff, cheaper means a lower total.
5. The overheating limit changes no system's timer, figures or place in the table. A system that's over
   it is recommended only when none is suitable. That's then the too hot one that overheats least, and
   the quote says NOT MET.
6. A system is only called too cool if it is with the backup always on.
7. The search's shortcuts never change a timer. They rely on a warmer tank staying warmer, so a change
   to the model has to keep to what src/rounding.stet says.
8. A system's bill is what its timer uses at the family's prices, and its printed price, bill and total
   add up exactly.
9. A tariff never gives a system a timer that ranks below the one it gets without a tariff, and one
   price all day gives it the same timer.
10. No quote is given for an absence of more than 183 days, a shower on no days, a year with no showers,
    or a year whose sun never reaches 50 W/m². Each refusal says where the slip is.
11. Blank rows before the weather's header or after its last hour never change a quote.
12. A quote comes with the warning just when the weather has three dark days in a row. The warning
    changes neither the quote nor the exit code.

## Other rules
The quote:
- Systems are listed by total if there's a tariff, then by price, then by electricity, and then as the
  catalog lists them. Where several could be the recommended one or the cheapest to buy, it's the first.
- Payback is worked out from the two systems' printed prices and bills.
- Each month's bill is rounded to the nearest euro by itself, so they needn't add up to the year's.

Timers:
- A timer has whole hours and at most three periods, and is the same all year.
- A timer that misses the comfort target by less is better. Then comes less electricity in whole kWh,
  then fewer lukewarm showers, then fewer hours. With a tariff, the bill takes the electricity's place,
  counted in kWh at the day's dearest price. A main price that the rates leave no hour for doesn't count.
- The search tries the backup off, always on, every single period, and every two hours, and then adds,
  drops or moves an hour while that helps. If prices differ, it also starts from all the cheapest hours
  with any one period more.
- If that timer is comfortable and its electricity or bill rounds to 1 kWh or more, the search also
  starts from the best timer whose periods all end at showers. With over four shower hours, it may leave
  out those that draw the least water. It then goes on from the best so far in wider steps, which switch
  up to four hours at the ends of periods, or drop a period, add one of up to five hours, or do both.
  Only a timer that ranks better replaces the first.
- If prices differ, that whole search is run as if they didn't, and then again by the bill. Each system
  keeps the better of its two timers.

The model and its inputs:
- An hour is overheated if the top of the tank is above 85 °C. The relief valve holds it to 95 °C.
- Showers happen at the start of their hour, in the order listed, before that hour's sun and backup.
- The year begins on a Monday, and its warm-up is its own last 28 days.
- A leap year whose last day is blank is read as an ordinary year, by rule 11.
- Mains water is at the mean air temperature of the last 30 days, kept between 4 and 30 °C.
- A household may have up to 100 showers in a day. A tank holds 40 to 5,000 litres, and has up to 20
  panels, all of one kind.
