# Notes

## Open questions about the spec
SPEC.md is a brief, so these were decided here. The amounts are for examples/tariff.json.

- **How finely does the odometer read?** Every reading is taken as exact, so one that the logger has rounded counts as a change of speed, and can raise the fare. 10 km at a steady 36 km/h costs 18.20. Read every second from an odometer that shows tenths of a kilometer, it looks like stops and starts, and costs 24.20. Even whole meters can add 3% near the changeover speed. Instead, a trip could state its odometer's resolution, and have its speed judged over longer stretches.
- **Is a step charged when it's completed, or when it's begun?** Towns do both. It's charged when completed, which favors the passenger, unless the tariff says otherwise.
- **What is "moving quickly"?** At least one step's distance in one step's time, which is the speed at which both earn the same. A tariff can't set another changeover speed.
- **Is the allowance a distance or a time?** It's given as a distance, and crawling spends it too: one step's time uses up one step's distance.
- **If the rate changes during the allowance, what's left of it?** The same number of steps, at the new rate's size. The day's 0.5 km is two steps, so a trip that begins just before 22:00 gets about 0.4 km, and with `when_begun`, 0.45 km then costs a step. Instead, the distance that's left could be kept.
- **What does a fixed fare replace?** The metered fare, even if that's lower. Tolls, zone charges and extras are still added, unless the fixed fare lists them as included.
- **Is a millionth of the unit fine enough at a change of rate?** The odometer there is rounded down to one, and the remainder goes to the next leg. That matters only if a step falls within a few millionths of a change of rate or the trip's end. It may then be charged at the other rate's price, or be gained or lost. Instead, each leg could keep an exact fraction.
- **Do cars record leap seconds?** 23:59:60 is read as the first second of the next day, so a trip with readings in both seconds can be refused. Instead, the readings in a leap second could be dropped.

## Rules that must always hold
1. No moment of my trip is charged for both time and distance, and none is left out.
2. The meter rises only in whole tariff steps, and never falls.
3. An extra reading along a stretch of constant speed never changes my fare.
4. When the rate changes, the part of a step that I've used is carried over. None is lost or added.
5. The lines of my receipt add up to its total, and I never pay both a fixed fare and the meter.
6. A record that can't be true, such as an odometer that runs backward, is refused and not priced.
7. A trip that's too fast or too long by README.md's limits is refused, and no other trip is refused for its speed or length.
8. An empty list never makes a rate apply more widely.

## Other rules
- The opening fare and the allowance are those of the rate in force at the first reading. A later rate's don't count.
- A step has the price of the rate under which it's charged. One that's completed just as the rate changes has the old price.
- Time is kept to the microsecond, and anything finer is dropped.
- A repeated reading is accepted. A trip of one reading costs the opening fare.
- A crossing has to lie between the first reading and the last, and to enter a different zone. Crossings at one moment happen in the order given.
- A crossing at the first reading affects the opening rate, but the pickup is still in `start_zone`. One at the last reading sets the drop-off zone.
- A trip is refused if no rate covers some moment of it, even if it has a fixed fare.
- Tolls, zone charges, extras and fixed fares are the same at all hours. If several tolls match a crossing, all are charged. One from a zone to itself is accepted, and never matches.
- A tariff is refused if two fixed fares cover the same journey, or if two zones, two rates or two charges share a name.
- Legs and steps show only the local time of day, so their times go back when the clocks do.
- A trip is refused if its total or its metered fare is too large to count, which is above about 92 quadrillion.
