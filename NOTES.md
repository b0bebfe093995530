# Notes

## Open questions about the spec
- **Does "cheapest" mean the price, or the price with years of electricity?** The spec gives no
  tariff, so it's the price. The recommendation therefore tends to be a small system that leans on
  its backup. The quote lists every system's electricity, so the family can see what more money saves.
- **What is the comfort target?** The most lukewarm showers that the family accepts in a year.
- **What are the "best" timer hours?** Those that meet the comfort target with the least electricity.

## Rules that must always hold
1. Heat doesn't appear or vanish: what the sun and the backup put in is what was used, lost or is
   still in the tank, within tolerance.
2. The count of lukewarm showers is exactly the one that a plain simulation gives.
3. A family is never recommended a system that, full of water, is too heavy for their roof.
4. A family is never recommended a system with more lukewarm showers than they accept.
5. No cheaper tested system would have done, and if any would do, one is recommended.
6. The figures that are quoted for a system are those of the timer hours that are quoted with it.
