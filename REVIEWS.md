# Reviews

## 2027-01-07, at 0c625f8
**No bug was found.**

### What was tried
Everything went through the C interface of a released build.
- 200,000 random trips were compared with a new model in unbounded integers, written from NOTES.md. They had both kinds of lot, charges, minimums, several skippers, losses passed from trip to trip, many ties, crews of up to 71, and days, ids and amounts at the ends of their ranges. About 118,000 were settled, and agreed to the cent. The rest were rightly refused, for all 21 reasons. No call aborted or changed its input.
- The ticket's six cases, README.md's first program and the sample office give the stated answers.
- Eight threads shared one set of lots and stints for 4.8 million calls, half of them refused, with no wrong answer and no leak.
- A million lots with a crew of 365 and daily stints took 0.2 s. A million crew, categories, logbook entries or days of catch each took under 0.5 s, as did ids that differ only in their high bits. A million mixed lots took 0.15 s in weekly spans, 2 s in random spans of a year, and 5 s when each had its own span over the whole year.

README.md said that a refusal names the first lot at fault. That's so only among lots with the same mistake: if lot 1 has nobody aboard and lot 2's span runs backward, lot 2 is named. NOTES.md asks no more, so the README was corrected.

### For the owner to decide
Each of these was seen, and follows the written rules. Unless it says otherwise, the trip sells 5,000.00, the owner takes 40%, and two hands with one share each are aboard on days 1 to 4.

1. **Correcting an earlier trip can take the same charges twice.** A hand owes 2,000.00. Trip 1 takes 1,500.00, and trip 2 takes the other 500.00. Trip 1 is then settled again with 200 kg more at 5.00, and takes 1,800.00, which makes 2,300.00 in all. NOTES.md says to redo later trips only if the carried loss changes, and here it doesn't. Should it also say to pass the charges that were first given, and to put the member's account right if `charges_taken` changes?
2. **Charges stop at the minimum** (NOTES.md's first open question). With a minimum of 1,400.00 and charges of 250.00, only 100.00 comes off. A trainee with no shares never repays anything. The ticket just says that charges come off the payout.
3. **Charges that the pay can't cover aren't on any slip** (the second open question). With charges of 2,000.00, the slip shows 1,500.00 taken and a payout of 0.00. Only the office's account has the other 500.00.
4. **A logbook with days missing moves money between hands, with no warning.** One hand is aboard on days 1 to 3, and the other on day 4. The lot is 1,000 kg over days 1 to 4, and the logbook has only 1 kg, on day 4. The first hand gets 0.00, and the second 3,000.00.
5. **Some slips of the office's are settled as given.**
   - A hand whose stints were left out gets 0.00, even with a daily minimum, and the shipmate gets 3,000.00.
   - A correction that's entered twice counts twice.
   - A stint of 20270130 to 20270202 counts as 73 days, so a minimum of 100.00 a day pays 7,300.00.
   - An `owner_percent` of 40 is 0.4%, and gives the owner 20.00.
   - With `recovery_percent` unset, a loss is never recovered.

The owner has already accepted the following, in the ticket on mixed lots. They still behave as described.
- An owner's expense of 1,000.00 whose side was left unset costs each hand 300.00.
- A skipper whose `is_skipper` byte is 255 takes 298.83 of a 300.00 bonus from the other skipper. Explaining a made-up problem aborts the process.
- A hand who joins for the last day of ten, on which everything is caught, pays half of the whole trip's crew expenses.
- A loss of 600.00 is cleared even when the owner's own guarantee pays all of it.
- Odd cents add up. Over 365 runs, two equal hands ended 3.65 apart. Moving a cent of expenses to the owner can cost a hand a cent.
