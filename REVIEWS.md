# Reviews

## 2027-01-07, at 0c625f8
**No bug was found.**

### What was tried
Everything went through the C interface of a released build.
- 200,000 random trips were compared with a new model in unbounded integers, written from NOTES.md. They had both kinds of lot, charges, minimums, several skippers, losses passed from trip to trip, many ties, crews of up to 71, and days, ids and amounts at the ends of their ranges. About 118,000 were settled, and agreed to the cent. The rest were rightly refused, for all 21 reasons. No call aborted or changed its input.
- The ticket's six cases, README.md's first program and the sample office give the stated answers.
- Eight threads shared one set of lots and stints for 4.8 million calls, half of them refused, with no wrong answer and no leak.
- A million lots with a crew of 365 and daily stints took 0.2 s. A million crew, categories, logbook entries or days of catch each took under 0.5 s, as did ids that differ only in their high bits. A million mixed lots took 0.15 s in weekly spans, 2 s in random spans of a year, and 5 s when each had its own span over the whole year.

README.md said that a refusal names the first lot at fault. That's so only among lots with the same mistake: if lot 1 has nobody aboard and lot 2's span runs backward, lot 2 is named. NOTES.md asks no more, so the README was corrected.

### For the owner to decide
Each of these was seen, and follows the written rules. Unless it says otherwise, the trip sells 5,000.00, the owner takes 40%, and two hands with one share each are aboard on days 1 to 4.

1. **Correcting an earlier trip can take the same charges twice.** A hand owes 2,000.00. Trip 1 takes 1,500.00, and trip 2 takes the other 500.00. Trip 1 is then settled again with 200 kg more at 5.00, and takes 1,800.00, which makes 2,300.00 in all. NOTES.md says to redo later trips only if the carried loss changes, and here it doesn't. Should it also say to pass the charges that were first given, and to put the member's account right if `charges_taken` changes?
2. **Charges stop at the minimum** (NOTES.md's first open question). With a minimum of 1,400.00 and charges of 250.00, only 100.00 comes off. A trainee with no shares never repays anything. The ticket just says that charges come off the payout.
3. **Charges that the pay can't cover aren't on any slip** (the second open question). With charges of 2,000.00, the slip shows 1,500.00 taken and a payout of 0.00. Only the office's account has the other 500.00.
4. **A logbook with days missing moves money between hands, with no warning.** One hand is aboard on days 1 to 3, and the other on day 4. The lot is 1,000 kg over days 1 to 4, and the logbook has only 1 kg, on day 4. The first hand gets 0.00, and the second 3,000.00.
5. **Some slips of the office's are settled as given.**
   - A hand whose stints were left out gets 0.00, even with a daily minimum, and the shipmate gets 3,000.00.
   - A correction that's entered twice counts twice.
   - A stint of 20270130 to 20270202 counts as 73 days, so a minimum of 100.00 a day pays 7,300.00.
   - An `owner_percent` of 40 is 0.4%, and gives the owner 20.00.
   - With `recovery_percent` unset, a loss is never recovered.

The owner has already accepted the following, in the ticket on mixed lots. They still behave as described.
- An owner's expense of 1,000.00 whose side was left unset costs each hand 300.00.
- A skipper whose `is_skipper` byte is 255 takes 298.83 of a 300.00 bonus from the other skipper. Explaining a made-up problem aborts the process.
- A hand who joins for the last day of ten, on which everything is caught, pays half of the whole trip's crew expenses.
- A loss of 600.00 is cleared even when the owner's own guarantee pays all of it.
- Odd cents add up. Over 365 runs, two equal hands ended 3.65 apart. Moving a cent of expenses to the owner can cost a hand a cent.

## 2027-01-07, at 88ea645
**One bug was found, in README.md's instructions. No settlement was wrong.** This review looked where the one at 0c625f8 didn't, and that one's questions are all still open.

### The bug
**Following README.md's advice on surviving a lack of memory aborts the office on a good trip.** It says to "make the call inside `crewshare_TRY`, as `test_stopped_calls` does", and that test gives `crewshare_settle` a static heap.

Input: README.md's first.c, built as it says, with the call to `crewshare_settle` replaced by this.

```c
static crewshare_Heap heap = {.limit = 100000000};
crewshare_SettlementOrProblem result;
if (crewshare_TRY(&heap, result = crewshare_settle(&trip, &agreement, &loss)) != crewshare_RETURNED) return 2;
```

- **The right answer** is to print `owner 60000, crew 90000` and exit with 0. Memory is plentiful, and the advice is there to prevent an abort.
- **What it did:** it aborted in `crewshare_drop_Settlement`, with `double free or corruption (!prev)` and status 134. Through a pipe, its line was never printed. A heap with no limit aborts too, and so does `crewshare_drop_Text` after `crewshare_explain` is given a heap.
- **The same advice doesn't let the office carry on.** With one static heap limited to 1 MB, a small trip was settled, and then a million lots ran out of memory. After that, the small trip gave `crewshare_HEAP_LOST` each time.

The library does just what `stet doc C-API.Panics` says, but README.md, NOTES.md and crewshare.h give none of those rules. first.c ran well with `NULL` for the heap, or with the drop inside `crewshare_TRY(&heap, …)` too.

### What else was tried
All of it went through C, and found nothing.
- **Older offices.** The sample offices from before mixed lots (dcf1a0b) and before charges (789c18f) print the same slips when recompiled. Each of those libraries agreed with today's on 50,000 random trips.
- **Changes that mustn't matter,** on about 48,000 settled trips. These were shuffling every list but the crew, scaling the shares or the logbook to near their limits, splitting logbook entries, moving the days across 0 and to each end of their range, and feeding the listed days back as dated lots.
- **Memory.** The same trips had junk in their padding and unused fields, null pointers for empty lists, read-only lists at a page's edge, and a result assigned over the loss that was passed in. Valgrind was clean on 800 of them, and the sanitizers on 3,000. Failing each allocation in turn, for 600 trips, always gave `crewshare_OUT_OF_MEMORY`, and left nothing in the heap.
- **Builds.** The released, plain and shared libraries agreed on 50,000 trips. The sample office works as C99, C11 and C2x, with LTO and statically linked. The header compiles as C++.
- **Time, where two sizes multiply.** A changing crew of 100,000 over a year took 1.8 s, and a daily muster of 365 over ten years took 1.1 s. A million shares, days or logbook entries in six patterns, and a million lots with regularly spaced ids, each took under 0.3 s.

### For the owner to decide
Each of these was seen, and follows the written rules. Unless it says otherwise, the trip sells 5,000.00, the owner takes 40%, and two hands with one share each are aboard on days 1 to 4.

1. **A wide span draws on an earlier trip's logbook, with no warning.** A span may be far wider than the trip, and unused entries are ignored, so an office may well pass the season's logbook. Say it has 1,000 kg on day 1, from the last trip, and 1,000 kg on day 12, from this one. One hand is listed for days 1 to 14, and the other for days 11 to 14. They get 2,250.00 and 750.00, but 1,500.00 each with only this trip's logbook. It's refused only if nobody with a share is listed for day 1. Should README.md warn of it?
2. **A mixed lot whose `is_some` was forgotten is dated on day 0.** If the office counts from 0, that's settled with no warning. A hand who was aboard on days 0 to 2 got 1,500.00 of a lot that was all logged on day 4.
3. **A crew on day wages alone is refused,** even if the owner takes 100% and there's nothing to share. With minimums of 100.00 a day and no shares, the reason is that nobody with a share was aboard. Giving one hand a share gets each their 400.00.
4. **Repaying a common loss can leave the crew with a new one.** A loss of 5,000.00 is brought in at full recovery, and the crew's expenses are 400.00. The owner recovers all of the sales, the hands get 0.00, and 400.00 is carried as the crew's loss. Should this trip's crew expenses come before an old loss?
5. **An old loss can cancel the skipper's bonus,** even for a skipper who wasn't on that trip. A bonus of 10% above 3,000.00 is 200.00, but 0.00 if a loss of 2,000.00 is recovered first.
