# Notes

## Rules that must always hold
1. No moment of my trip is charged for both time and distance, and none is left out.
2. The meter rises only in whole tariff steps, and never falls.
3. An extra reading along a stretch of constant speed never changes my fare. It may change or remove the line that calls the drop-off's odometer an estimate, and nothing else on my receipt.
4. When the rate changes, the part of a step that I've used is carried over exactly. No rounding of a distance, there or anywhere else, ever changes my fare.
5. The lines of my receipt add up to its total, and I never pay both a fixed fare and the meter.
6. A record that contradicts itself, or is too fast or too long by README.md's limits, is refused and not priced. No other is refused for its speed or length. All of that goes by the readings as recorded, whatever the tick.
7. An empty list never makes a rate apply more widely.
8. With an odometer tick, the drive that I'm charged for runs from the first reading to the last, both as recorded. It fits every reading, and never goes backward. On a trip at one rate, no other such drive costs less, so a larger tick never raises my fare.
9. A margin never changes my receipt, and only the metered fare adds to it.
10. I'm never charged for anything that the car did after I got out. Between two readings, rule 3 outranks this: the later one gives the car's speed until I got out, and nothing else.
11. A receipt for a part of a record says how long the record runs on, and never shows an estimated drop-off as if it were recorded.

## Other rules
### The fare
- A tariff can't set its own changeover speed between time and distance.
- Crawling spends the allowance too: one step's time uses up one step's distance.
- A step has the price of the rate under which it's charged. One that's completed just as the rate changes has the old price.
- A fixed fare replaces the metered fare even if that's lower.
- Tolls, zone charges, extras and fixed fares are the same at all hours. If several tolls match a crossing, all are charged.
- With `--until`, a crossing at just that time counts, and extras are charged in full. The last reading's time changes nothing.
- The margin's percentage is of the meter with its opening fare.

### The tariff
- A rate's `zones`, `hours`, `days` and `dates` restrict nothing if they're left out, and a `from` or `until` that's left out is midnight. With both `days` and `dates`, a day has to be in both.

### The record
- Time is kept to the microsecond, and anything finer is dropped.
- A leap second, 23:59:60, is read as the first second of the next day, so a trip with readings in both seconds can be refused.
- A repeated reading is accepted. With a tick, a repeat of the first or the last is exact too.
- A trip of one reading costs the opening fare.
- Crossings at one moment happen in the order given.
- A crossing at the first reading affects the opening rate, but the pickup is still in `start_zone`. One at the last reading sets the drop-off zone.
- With `--until`, the odometer at the drop-off comes from the readings as recorded, and is taken as exact even with a tick. The steadiest drive is that of the shorter trip.

### Refusals
- The limits on a trip go by elapsed time, pro rata, and hold between readings that aren't next to each other too. A trip that's exactly at a limit is priced. The refusal for speed names the earliest reading that's too far beyond an earlier one.
- A fixed fare doesn't excuse a trip that's beyond those limits, or a moment that no rate covers.
- A trip is refused if its total or its metered fare is too large to count, which is above about 92 quadrillion. With `--until`, those are the shorter trip's.
- A tick is from 0, the default, to 1, in the trip's unit. Readings needn't be multiples of it.
- `--margin` is from 0 to 100, with up to two decimal places, and needs `--charged`.
- A tick, or a rate's `zones`, `hours`, `days` or `dates`, is refused if it's null.
- A tariff with several faults gets one reason. A wrong or repeated name, an empty list or overlapping fixed fares come before a hidden rate, and that comes before a toll from a zone to itself. An unknown time zone comes last.
- If several rates are hidden, the first is named. A tariff with no zones hides none: each trip is refused for its unknown zone.

### What's printed
- A printed odometer is rounded down to a millionth of the unit, and then to the nearest thousandth, with a tie going to the even one. A leg's printed length is the difference of its ends' millionths, rounded to a thousandth in the same way.
- A step by distance is listed at the first whole millionth at which it's due, or at the end of its leg if that's sooner.
- The heading's times show any part of a second, as in `12:05:00.4`. Legs and steps drop it, and show only the local time of day, so their times go back when the clocks do.
- A receipt names a tick above 0 even if it made no difference, as with a fixed fare.
- The line that calls the drop-off an estimate gives the last reading before it. It follows the tick's line and the line that the record runs on, in that order.
- With `--margin 0`, the verdict on a wrong charge still names the margin, as 0.00.

### The library
- A `Reading` on a receipt is rounded down to a millionth. The `beyond` of the receipt's `trace`, or of a leg's `stretch`, is the fraction of a millionth by which it really ends further on.
- A receipt's `record_end` is the time of the record's last reading. Its `estimated_from` is the last reading before an estimated drop-off, and otherwise none.
