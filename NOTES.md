# Notes

## Open questions about the spec
SPEC.md is a brief, so these were decided here.

- **Is a step charged when it's completed, or when it's begun?** Towns do both. It's charged when completed, which favors the passenger, unless the tariff says otherwise.
- **What is "moving quickly"?** At least one step's distance in one step's time, which is the speed at which both earn the same. A tariff can't set another changeover speed.
- **Is the allowance a distance or a time?** It's a distance, and crawling spends it too: one step's time uses up one step's distance.
- **What does a fixed fare replace?** The metered fare, even if that's lower. Tolls, zone charges and extras are still added, unless the fixed fare lists them as included.

## Rules that must always hold
1. No moment of my trip is charged for both time and distance, and none is left out.
2. The meter rises only in whole tariff steps, and never falls.
3. An extra reading along a stretch of constant speed never changes my fare.
4. When the rate changes, the part of a step that I've used is carried over. None is lost or added.
5. The lines of my receipt add up to its total, and I never pay both a fixed fare and the meter.
6. A record that can't be true, such as an odometer that runs backward, is refused and not priced.

## Other rules
- The opening fare and the allowance are those of the rate in force at the first reading. A later rate's don't count.
- A step has the price of the rate under which it's charged. One that's completed just as the rate changes has the old price.
- The odometer at a change of rate is rounded down to a millionth of the unit. The remainder goes to the next leg.
- A reading that's off the steady line, even just by the logger's rounding, counts as a change of speed.
- Time is kept to the microsecond, and anything finer is dropped.
- A leap second, 23:59:60, is read as the first second of the next day, so readings within it can be refused as out of order.
- A repeated reading is accepted. A trip of one reading costs the opening fare.
- A crossing has to lie between the first reading and the last, and to enter a different zone. Crossings at one moment happen in the order given.
- A crossing at the first reading affects the opening rate, but the pickup is still in `start_zone`. One at the last reading sets the drop-off zone.
- A trip is refused if no rate covers some moment of it, even if it has a fixed fare.
- Tolls, zone charges, extras and fixed fares are the same at all hours. If several tolls match a crossing, all are charged.
- A tariff is refused if two fixed fares cover the same journey, or if two zones, two rates or two charges share a name.
- A trip is refused if its total or its metered fare is too large to count, which is above about 92 quadrillion.
