# Reviews

## 2027-01-07, at 8ad8f10

**No bug found.**

### What was tried
- 20,000 random tariffs and trips through the built command, against a separate model in exact fractions with NOTES.md's rounding. They mixed `--until`, ticks, margins, both ways of charging steps, crossings that tie with readings, fixed fares, and clock changes in 14 time zones, in years from 1968 to 9998. Totals, exit codes, drop-off times and listed steps all agreed. For Havana the model had to use the program's own tz data, which is newer than Python's.
- Odd times, as a reading's and as `--until`'s, which accept the same forms. Odd amounts and margins. Repeated, misspelled and null fields, control characters in names, and files that are empty, cut short, doubled, linked or piped. Output to a full disk.
- The limits on speed and length, at the edge and just over. A week of readings, one a second, took under a second and 374 MiB. It took 1.5 s and 743 MiB with a crossing each second too, and 2.8 s with 1,000 rates and a crossing each minute.
- Another program that adds the library, with times far in the past and future.

### For the owner to decide
README.md or NOTES.md names each of these, so none counts as a bug, but each could hurt someone. The worst is first. They use the example tariff, and start in `suburbs` on 2027-01-07, in UTC, unless it's said otherwise.

1. **`--until` between two readings can charge for driving that came after the passenger got out.** The readings are 0 at 12:00, 2 at 12:05 and 12 at 12:15. The car stood from 12:05 until the passenger got out at 12:10, which costs 7.40. Until 12:10, the program puts the drop-off at 7.000 km, charges 13.40, and calls a charge of 13.40 correct. The receipt doesn't say that this odometer is an estimate. The ticket's "I'm never charged for anything that the car did after I got out" conflicts here with the spec's rule about an extra reading. It's NOTES.md's first open question.
2. **A sparse log can make an honest driver look like a cheat, with a tick or without.** For 10 minutes, a car goes 0.3 km in 20 s and then stands for 40 s, which costs 9.40. Logged each minute, it costs 7.00, and `--charged 9.40 --margin 15` says that's 2.40 too much.
3. **A coarse log that gives no tick overstates the fare, with no warning.** A steady 6 km in 10 minutes costs 11.80. Logged each second in tenths of a km, it costs 15.40, unless the trip says `"odometer_tick": 0.1`.
4. **A wrong reading within the limits is priced.** With 0 at 12:00 and 50 at 12:10, in place of 5, the fare is 82.20 and not 10.20.
5. **A fault after the drop-off refuses the trip.** With 0 at 12:00, 2 at 12:05 and a reset to 0 at 12:15, a trip until 12:05 is refused, though the trimmed record costs 5.40. So is one that later enters an unknown zone, or runs on for over 168 hours. It's NOTES.md's second open question.
6. **Rounding to a millionth can add or drop a whole step, or change its price.** It changed the meter on 2 of the 20,000 random trips.
   - With `when_begun`, take 0 at 12:00:00, 1 at 12:01:30 and 1 at 12:01:45, and a crossing into `country` at 12:00:30. That's exactly 3 steps, or 4.50. The program charges 4, or 5.00.
   - With 0 at 12:00 and 2 at 12:06, and a crossing into `country` at 12:03, getting out at 12:03:01 costs 3.90, and at 12:03:09 costs 3.80.
7. **A tick can raise the fare where the rate changes.** From `country`, take 0 at 12:00, 1 at 12:02 and 4 at 12:04, and a crossing into `suburbs` at 12:02. It costs 11.30, and 12.20 with a tick of 1.
8. **A margin can hide a wrong step.** The example trip with `--charged 13.20 --margin 6` is one step over, and exits with 0.
9. **A toll from a zone to itself is accepted, and never charged.** If the Tunnel's `from` is mistyped as `suburbs`, the example trip costs 10.30 and not 12.80, with no warning.
10. **Some true records are refused:** one with readings at both 23:59:60 and the next 00:00:00, as the car moves, and one with a fixed fare at an hour that no rate covers.

## 2027-01-07, at 9ef0217

**No bug found.** This review looked where the first didn't.

### What was tried
- Odd ways to write a tariff's hours, dates, days and time zone, and a trip's extras and numbers, such as `24:00`, 30 February, a repeated extra, exponents and float noise. Files with a byte order mark, or in UTF-16 or Latin-1, and the two files swapped. Each was read rightly or refused.
- 12,000 variations of the example, with prices, steps and odometers from the smallest to the largest, and with ticks, margins and `--until`. None panicked. On each printed receipt, the legs and the bill added up, and the verdict matched the exit code. Listed steps were in order and within their legs.
- Every time zone that Python knows, on an ordinary day and around each clock change of 2026 and 2027, with a rate that begins or ends in the night. All but 15 of the 598 names agreed with Python. Those 15 are in Canada, Cuba, Morocco, Western Sahara and Moldova. Newer rules are the likely reason, since the program has tz data 2026f and Python had 2025b, but that couldn't be confirmed here.
- Names in Japanese and Arabic, with emoji, empty, or made to look like a line of the bill. A trip over a clock change, and times finer than a second.
- Other large shapes, with `--steps` on those that are a week long: a change of basis each second, a car that only speeds up or only slows with a tick, 1,440 rates with unrelated step sizes, 3,000 dates or zones with 8,000 crossings, and millions of steps. The slowest took 4 s.
- A caller that writes a `Tariff` and a `Trip` as JSON and reads them back, which changes neither.
- The ticket's six cases, through the built command.

### For the owner to decide
These follow from rules in README.md or NOTES.md, so none counts as a bug. They're in addition to the ten above, and use the same tariff, zone and date. The worst is first.

11. **A tick can overstate the fare at one rate, by up to a tick's distance.** A car crawls at a steady 0.1 km a minute for 10 minutes, from a true odometer of 0.99, which costs 6.20. In whole km, it's logged as 0 at 12:00:00, 1 at 12:00:06 and 1 at 12:10:00. With a tick of 1, the program charges 7.40 and calls a charge of 7.40 correct, since it takes the first reading as exact and so sees a dash of 1 km. With a tick of 0.1, a steady 1 m a second from 0.099 is logged as 0 at 12:00:00, 0.1 at 12:00:01, and 0.2 at 12:01:41 and 12:02:50. That costs 3.40 and not 3.00. README.md's limits say only that the fare tends to be low, or can rise where the rate changes.
12. **A car that wavers on a zone's edge pays the toll each time.** From `center`, take 0 at 12:00 and 2 at 12:05, and a crossing into `suburbs` at 12:02:00, which costs 9.40. If the log then has it cross back and forth each second until 12:02:04, it pays the Tunnel three times, and 14.40.
13. **A rate that can never apply is accepted, with no warning.** With `day` listed before `night`, the example trip costs 12.00, and an honest 12.80 is called 0.80 too much.
14. **A step such as a ninth of a mile can't be written exactly, so a whole mile can be a step out.** Take one rate in miles, with an opening fare of 3.00, no allowance, and steps of 0.40 and 60 s, and drive 1 mile in 2 minutes. With `when_begun` and a distance of 0.111111, it costs 7.00 and not 6.60. With `when_completed` and a sixth written as 0.166667, it costs 5.00 and not 5.40. Rounding the other way gives the right fare for both, but README.md doesn't say so.
15. **A receipt hides parts of a second, so its own drop-off time can give another fare.** With 0 at 12:00:00 and 2 at 12:05:00.4, the drop-off is shown as 12:05:00, and the fare is 5.40. Until 12:05:00 it's 5.00, and the receipt says that the record runs on until 12:05:00, the same as its drop-off.
16. **More true records are refused:** one whose odometer was written from a float, as 48211.100000000006, and one with two different readings stamped with the same second, as from a logger that reads twice a second.
