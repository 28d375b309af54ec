# Notes

## Open questions
SPEC.md leaves these open. Each says what the library does until the owner decides otherwise.

1. **How is catch tied to a day?** Each lot names the one day on which it was caught. The office has to pass a lot that mixes several days as one entry for each day, with a number of its own.
2. **Does a late joiner help to pay costs from before they joined?** Yes. Expenses have no date, so they and any recovered loss are spread over the whole catch by its value. For the same reason, a new hand helps to repay a loss from a trip that they weren't on.
3. **Who pays for the skipper's bonus and the guaranteed minimums?** The owner does, and never gets that back from a later trip.
4. **Who gets a recovered loss?** The owner, who advanced it. It's shown apart from the owner's payout and top-up, so one slip can have both a recovered loss and a top-up.
5. **Is a loss repaid if the owner's own guarantee pays for it?** Yes. If recovering 600.00 takes a hand's whole share, and the owner then makes that up to a minimum of 600.00, the owner is no better off and the loss is gone. The alternative is to recover only from what the crew earn above their minimums.
6. **Should odd cents be evened out?** They aren't. A tie goes to the first listed in every run, so two hands with the same shares and days can end a cent apart for each run. And one more cent to divide can cost someone a cent, even if it came from moving an expense to the owner: shares of 6, 6 and 2 divide 10 cents as 4, 4 and 2, but 11 as 5, 5 and 1. Rounding once for the whole trip would end the first, and another way of rounding the second.
7. **Should a cost rule whose side was never set be refused?** It's taken as common, which is 0 in C. So an office that forgets the side of an owner's expense charges part of it to the crew. Refusing it means renumbering the sides, in the office's stored agreements too.

## What must always hold
1. Sales plus any owner top-up equal expenses, recovered losses and payouts, to the cent.
2. An expense assigned to the owner never reduces a crew share, on this trip or a later one.
3. Someone who joined partway through shares only in the catch made while they were aboard.
4. Nobody in the crew is asked for money, or paid less than their guaranteed minimum.
5. A loss is never recovered twice, and never forgotten.
6. A mistake in the office's figures is refused with a reason, and doesn't crash the office program.

## Other rules
- A lot's value is rounded to the nearest cent, and half a cent goes up. The owner's share, the bonus and the limit on recovery are rounded down.
- The crew's money is rounded once for each run of catch days with the same people aboard, and not for each lot. An odd cent goes to whoever lost the most by rounding, or on a tie to the one who's listed first. The money is divided among the runs in the same way, and there a tie goes to the earlier run.
- A correction is a change of weight and not a new weight. A lot may have several, and they add up. One for a lot that isn't in the trip is refused, so to correct an earlier trip, settle that trip again, with the loss that it was first brought. If it then carries a different loss, settle the later trips again too.
- An expense whose category isn't in the agreement is refused, as is a negative one. So take a refund off its expense first.
- A cost rule whose side isn't one of the three is refused, even if no expense is in its category.
- A lot is refused if nobody with a share was aboard on its day.
- Both the first and the last day of a stint count as whole days aboard. Someone may leave and rejoin, but stints that overlap or run backward are refused.
- Someone with no shares, such as a trainee, is paid just their minimum. An owner who fishes is listed in the crew too, and gets both slips.
- A minimum is the daily figure times the days aboard, and is compared with the whole trip's share and bonus together.
- The bonus is a percentage of what the common account has left above the threshold. It's spread over the catch as shares are, and skippers who were aboard together divide it evenly. The part for catch made with no skipper aboard stays with the owner.
- A loss bears no interest and never expires. The crew's loss belongs to the boat's crew as a whole, and doesn't follow someone who leaves.
- A lot, a crew member or a category that's listed twice is refused.
- A negative price, number of shares, minimum, threshold or loss is refused. So is a weight that's negative before or after its corrections, and a percentage that isn't from 0 to 100.
- The sales, each side's expenses, each loss that's brought in or carried on, each minimum and the total of the guarantees may be at most 10^18 cents, so that every sum fits in 64 bits. A corrected weight has to fit too. Anything larger is refused.
