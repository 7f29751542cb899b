# Reviews

## 2027-01-07, at 8ad8f10

**No bug found.**

### What was tried
- 20,000 random tariffs and trips through the built command, against a separate model in exact fractions with NOTES.md's rounding. They mixed `--until`, ticks, margins, both ways of charging steps, crossings that tie with readings, fixed fares, and clock changes in 14 time zones, in years from 1968 to 9998. Totals, exit codes, drop-off times and listed steps all agreed. For Havana the model had to use the program's own tz data, which is newer than Python's.
- Odd times, as a reading's and as `--until`'s, which accept the same forms. Odd amounts and margins. Repeated, misspelled and null fields, control characters in names, and files that are empty, cut short, doubled, linked or piped. Output to a full disk.
- The limits on speed and length, at the edge and just over. A week of readings, one a second, took under a second and 374 MiB. It took 1.5 s and 743 MiB with a crossing each second too, and 2.8 s with 1,000 rates and a crossing each minute.
- Another program that adds the library, with times far in the past and future.

### For the owner to decide
README.md or NOTES.md names each of these, so none counts as a bug, but each could hurt someone. The worst is first. They use the example tariff, and start in `suburbs` on 2027-01-07, in UTC, unless it's said otherwise.

1. **`--until` between two readings can charge for driving that came after the passenger got out.** The readings are 0 at 12:00, 2 at 12:05 and 12 at 12:15. The car stood from 12:05 until the passenger got out at 12:10, which costs 7.40. Until 12:10, the program puts the drop-off at 7.000 km, charges 13.40, and calls a charge of 13.40 correct. The receipt doesn't say that this odometer is an estimate. The ticket's "I'm never charged for anything that the car did after I got out" conflicts here with the spec's rule about an extra reading. It's NOTES.md's first open question.
2. **A sparse log can make an honest driver look like a cheat, with a tick or without.** For 10 minutes, a car goes 0.3 km in 20 s and then stands for 40 s, which costs 9.40. Logged each minute, it costs 7.00, and `--charged 9.40 --margin 15` says that's 2.40 too much.
3. **A coarse log that gives no tick overstates the fare, with no warning.** A steady 6 km in 10 minutes costs 11.80. Logged each second in tenths of a km, it costs 15.40, unless the trip says `"odometer_tick": 0.1`.
4. **A wrong reading within the limits is priced.** With 0 at 12:00 and 50 at 12:10, in place of 5, the fare is 82.20 and not 10.20.
5. **A fault after the drop-off refuses the trip.** With 0 at 12:00, 2 at 12:05 and a reset to 0 at 12:15, a trip until 12:05 is refused, though the trimmed record costs 5.40. So is one that later enters an unknown zone, or runs on for over 168 hours. It's NOTES.md's second open question.
6. **Rounding to a millionth can add or drop a whole step, or change its price.** It changed the meter on 2 of the 20,000 random trips.
   - With `when_begun`, take 0 at 12:00:00, 1 at 12:01:30 and 1 at 12:01:45, and a crossing into `country` at 12:00:30. That's exactly 3 steps, or 4.50. The program charges 4, or 5.00.
   - With 0 at 12:00 and 2 at 12:06, and a crossing into `country` at 12:03, getting out at 12:03:01 costs 3.90, and at 12:03:09 costs 3.80.
7. **A tick can raise the fare where the rate changes.** From `country`, take 0 at 12:00, 1 at 12:02 and 4 at 12:04, and a crossing into `suburbs` at 12:02. It costs 11.30, and 12.20 with a tick of 1.
8. **A margin can hide a wrong step.** The example trip with `--charged 13.20 --margin 6` is one step over, and exits with 0.
9. **A toll from a zone to itself is accepted, and never charged.** If the Tunnel's `from` is mistyped as `suburbs`, the example trip costs 10.30 and not 12.80, with no warning.
10. **Some true records are refused:** one with readings at both 23:59:60 and the next 00:00:00, as the car moves, and one with a fixed fare at an hour that no rate covers.
