# Notes

## Open questions
None.

## Rules that must always hold
1. No moment of my trip is charged for both time and distance, and none is left out.
2. The meter rises only in whole tariff steps, and never falls.
3. An extra reading along a stretch of constant speed never changes my fare.
4. When the rate changes, the part of a step that I've used is carried over. None is lost or added.
5. The lines of my receipt add up to its total, and I never pay both a fixed fare and the meter.
6. A record that can't be true, such as an odometer that runs backward, is refused and not priced.
7. A trip that's too fast or too long by README.md's limits is refused, and no other trip is refused for its speed or length.
8. An empty list never makes a rate apply more widely.
9. With an odometer tick, the drive that I'm charged for fits every reading, never goes backward, and covers just the recorded distance.
10. On a trip at one rate, no other such drive costs less, so a larger tick never raises my fare.
11. A tick never excuses a record: it's refused or not by its readings as recorded.
12. A margin never changes my receipt, and only the metered fare adds to it.
13. I'm never charged for anything that the car did after I got out. Between two readings, rule 3 outranks this: the later one gives the car's speed until I got out, and nothing else.
14. A receipt for a part of a record says how long the record runs on.
15. My receipt never shows an estimated drop-off as if it were recorded.
16. No rounding of a distance ever changes my fare.

## Other rules
- A step is charged when it's completed, unless the tariff says otherwise.
- Moving quickly is at least one step's distance in one step's time. A tariff can't set another changeover speed.
- The allowance is a distance, and crawling spends it too: one step's time uses up one step's distance.
- What's left of the allowance at a change of rate is carried as steps, at the new rate's size.
- A fixed fare replaces the metered fare, even if that's lower. Tolls, zone charges and extras are added, unless it includes them.
- A printed odometer is rounded down to a millionth of the unit, and then to the nearest thousandth, with a tie going to the even one. A leg's printed length is the difference of its ends' millionths, rounded to a thousandth in the same way.
- A step by distance is listed at the first whole millionth at which it's due, or at the end of its leg if that's sooner.
- A leap second, 23:59:60, is read as the first second of the next day, so a trip with readings in both seconds can be refused.
- Unless the trip gives an odometer tick, readings are taken as exact, so one that the logger has rounded counts as a change of speed, and can raise the fare.
- With a tick, the first and last readings are still taken as exact, and so is a repeat of either.
- An extra reading along a stretch of constant speed may change or remove the line that calls the drop-off's odometer an estimate, and nothing else.
- With `--until`, the odometer at the drop-off comes from the readings as recorded, and is taken as exact even with a tick. The steadiest drive is that of the shorter trip.
- With `--until`, only the shorter trip needs a rate at every moment, and a fare that's small enough to count.
- A tick that's null, or has more than six decimal places, is refused.
- A receipt names a tick above 0 even if it made no difference, as with a fixed fare.
- With `--margin 0`, the verdict on a wrong charge still names the margin, as 0.00.
- The opening fare and the allowance are those of the rate in force at the first reading. A later rate's don't count.
- A step has the price of the rate under which it's charged. One that's completed just as the rate changes has the old price.
- Time is kept to the microsecond, and anything finer is dropped.
- A repeated reading is accepted. A trip of one reading costs the opening fare.
- A crossing has to lie between the first reading and the last, and to enter a different zone. Crossings at one moment happen in the order given.
- A crossing at the first reading affects the opening rate, but the pickup is still in `start_zone`. One at the last reading sets the drop-off zone.
- A trip is refused if no rate covers some moment of it, even if it has a fixed fare.
- Tolls, zone charges, extras and fixed fares are the same at all hours. If several tolls match a crossing, all are charged.
- A tariff is refused if two fixed fares cover the same journey, or if two zones, two rates or two charges share a name.
- If several rates are hidden, the first is named. A tariff with no zones hides none: each trip is refused for its unknown zone.
- A rate's `zones`, `hours`, `days` or `dates` is refused if it's null.
- Legs and steps show only the local time of day, so their times go back when the clocks do.
- A trip is refused if its total or its metered fare is too large to count, which is above about 92 quadrillion.
