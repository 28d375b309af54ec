# Notes

## Open questions
There are none.

## What must always hold
1. Sales plus any owner top-up equal expenses, recovered losses and payouts, to the cent.
2. An expense assigned to the owner never reduces a crew share, on this trip or a later one.
3. Someone who joined partway through shares only in the catch dated or logged while they were aboard.
4. Nobody in the crew is asked for money, or paid less than their guaranteed minimum.
5. A loss is never recovered twice, and never forgotten.
6. A mistake in the office's figures is refused with a reason, and doesn't crash the office program.
7. Every cent of a mixed lot goes to a day in its span on which its species was logged, and the days' values add up to the sales.
8. Changing only the logbook never changes a settled trip's sales, owner's share, total of crew shares or carried loss.
9. The owner gets exactly what's taken off the crew's slips.
10. One member's charges never change a shipmate's slip.
11. An office that follows README.md's examples isn't aborted, and can settle its next trip after running out of memory.
12. Correcting a trip by README.md's steps never takes more off a member than they owed. Whenever a trip is settled again, each member's charges are what it last took off them, and if it now takes less, the difference is owing again.

## Other rules
README.md says how a trip is settled. These are the smaller rules that it leaves out.

### Lots and the logbook
- A correction is a change of weight and not a new weight. A lot may have several, and they add up.
- A mixed lot's span includes both ends, and its `caught_on` is ignored. Different spans are divided separately, even if they overlap. Each day in the span with some weight logged counts as a day of catch, even if its part is 0.00.
- Logbook entries come in any order, and those for the same day and species add up. They needn't match the weight sold. Those that no lot draws on are ignored, even if nobody was aboard that day.

### The crew's pay
- Both the first and the last day of a stint count as whole days aboard, and someone may leave and rejoin.
- A minimum is the daily figure times the days aboard, and is compared with the whole trip's share and bonus together. Someone with no shares, such as a trainee, is paid just their minimum.
- An owner who fishes is listed in the crew too, and gets both slips.
- Expenses have no date, so they and any recovered loss are spread over the whole catch by its value. A late joiner helps to pay costs from before they joined.
- The part of the bonus for catch that was made with no skipper aboard stays with the owner.
- Personal charges aren't a trip expense. What a slip can't cover appears nowhere in the settlement, not even in the carried loss.

### Losses
- An old common loss is repaid before this trip's crew expenses and before the bonus. So repaying it can cancel the bonus, or leave the crew with a loss of its own.
- A recovered loss is shown apart from the owner's payout and top-up, so one slip can have both a recovered loss and a top-up. It counts as repaid even if it takes a hand's whole share, and the owner has to make that up to their minimum.
- A loss bears no interest and never expires. It belongs to the boat, so it doesn't follow someone who leaves, and a new hand helps to repay it.

### Rounding
- A lot's value is rounded to the nearest cent, and half a cent goes up. The owner's share, the bonus and the limit on recovery are rounded down.
- The crew's money is rounded for each leg, and not for each lot. Whenever money is divided, an odd cent goes to the part that lost the most by rounding. A tie goes to the earlier day, the earlier leg, or the crew member who's listed first.
- Odd cents aren't evened out, so two hands with the same shares and days can end a cent apart for each leg. And one more cent to divide can cost someone a cent, even if it came from moving an expense to the owner: shares of 6, 6 and 2 divide 10 cents as 4, 4 and 2, but 11 as 5, 5 and 1.

### Refusals
A trip is refused for any of these mistakes. They're looked for in this order, and the first that's found is the reason given. An amount is *too large* if it's over 10^18 cents, a limit that lets every sum fit in 64 bits. A refund can't be entered as a negative amount, so take it off its expense or the member's account first.

1. The owner's percentage or the limit on recovery isn't from 0 to 100.
2. A lot is listed twice, or a correction names a lot that isn't in the trip.
3. A lot's price is negative, its weight is negative before or after its corrections, or its corrected weight doesn't fit in 64 bits. Or the sales are too large.
4. A cost rule repeats a category, or its side isn't one of the three, even if no expense is in its category.
5. An expense has a category that isn't in the agreement, or is negative. Or one side's expenses are too large.
6. A logbook entry is negative, or the whole logbook weighs over 10^18 grams, whether or not it's used.
7. A mixed lot's span runs backward, or has nothing of its species logged, even if the lot is worth nothing.
8. A crew member is listed twice, has a negative number of shares, or has stints that overlap or run backward.
9. Nobody with a share was aboard on one of a lot's days, and the first such lot is named. So a crew in which nobody has a share can't sell a lot, even if the owner takes 100%.
10. A member's personal charges are negative, or the crew's total is too large, whether or not it's taken off.
11. A loss that's brought in is negative or too large.
12. The bonus's threshold is negative, or its percentage isn't from 0 to 100.
13. A member's minimum is negative or too large.
14. The total of the guarantees, or a loss that would be carried on, is too large.
