# Notes

## Open questions
1. **What should the office do when a correction shows that a hand was overpaid?** A hand who was paid 1,500.00 has a payout of 1,200.00 once the trip is corrected by -200 kg. The rule on corrections covers only charges, and by rule 4 below no slip asks for money. So README.md leaves the 300.00 to the office.

## What must always hold
1. Sales plus any owner top-up equal expenses, recovered losses and payouts, to the cent.
2. An expense assigned to the owner never reduces a crew share, on this trip or a later one.
3. Someone who joined partway through shares only in the catch dated or logged while they were aboard.
4. Nobody in the crew is asked for money, or paid less than their guaranteed minimum.
5. A loss is never recovered twice, and never forgotten.
6. A mistake in the office's figures is refused with a reason, and doesn't crash the office program.
7. Every cent of a mixed lot goes to a day in its span on which its species was logged, and the days' values add up to the sales.
8. Changing only the logbook never changes a settled trip's sales, owner's share, total of crew shares or carried loss.
9. The owner gets exactly what's taken off the crew's slips.
10. One member's charges never change a shipmate's slip.
11. An office that follows README.md's examples isn't aborted, and can settle its next trip after running out of memory.
12. Correcting a trip by README.md's steps never takes more off a member than they owed. Whenever a trip is settled again, each member's charges are what it last took off them, and if it now takes less, the difference is owing again.

## Other rules
- A lot is dated or mixed. A mixed lot gives a species and a span of days, which includes both ends and may be far wider than the trip. Its `caught_on` is ignored.
- The logbook is taken as the whole record of this trip, and of no other. Its entries come in any order, and those for the same day and species add up. They needn't match the weight sold. Those that no lot draws on are ignored, even if nobody was aboard that day.
- Mixed lots with the same species and span are added together, and their value is divided once among the span's days, in the ratio of that species' logged weights. A day with no weight logged is left out. An odd cent goes to the day that lost the most by rounding, or on a tie to the earlier day. Different spans are divided separately, even if they overlap.
- Each day that's left then counts as if it had a dated lot worth its part, even a part of 0.00. A settlement lists the days of catch in order, each once.
- A span that runs backward is refused, and so is a mixed lot with nothing logged of its species in its span, even if it's worth nothing. A negative logbook entry is refused whether or not it's used.
- A lot's value is rounded to the nearest cent, and half a cent goes up. The owner's share, the bonus and the limit on recovery are rounded down.
- The crew's money is rounded once for each run of catch days with the same people aboard, and not for each lot. An odd cent goes to whoever lost the most by rounding, or on a tie to the one who's listed first. The money is divided among the runs in the same way, and there a tie goes to the earlier run.
- Odd cents aren't evened out, so two hands with the same shares and days can end a cent apart for each run. And one more cent to divide can cost someone a cent, even if it came from moving an expense to the owner: shares of 6, 6 and 2 divide 10 cents as 4, 4 and 2, but 11 as 5, 5 and 1.
- Expenses have no date, so they and any recovered loss are spread over the whole catch by its value. A late joiner helps to pay costs from before they joined, and a new hand helps to repay a loss from a trip that they weren't on.
- A correction is a change of weight and not a new weight. A lot may have several, and they add up. One for a lot that isn't in the trip is refused, so an earlier trip is corrected by settling it again, by README.md's steps.
- An expense whose category isn't in the agreement is refused, as is a negative one. So take a refund off its expense first.
- A cost rule whose side isn't one of the three is refused, even if no expense is in its category. One whose side was never set is common, which is 0 in C.
- A lot is refused if nobody with a share was aboard on its day, or on any day that it draws on if it's mixed. If that's true of several lots, the first is named. So a crew in which nobody has a share can't sell a lot, even if the owner takes 100%.
- Both the first and the last day of a stint count as whole days aboard. Someone may leave and rejoin, but stints that overlap or run backward are refused.
- Someone with no shares, such as a trainee, is paid just their minimum. An owner who fishes is listed in the crew too, and gets both slips.
- A minimum is the daily figure times the days aboard, and is compared with the whole trip's share and bonus together.
- The bonus is a percentage of what the common account has left above the threshold. It's spread over the catch as shares are, and skippers who were aboard together divide it evenly. The part for catch made with no skipper aboard stays with the owner.
- The owner pays the bonus and the guaranteed minimums, and never gets them back from a later trip.
- A member's personal charges are one amount for the trip, which is 0.00 if it's unset. They come off whatever the share and bonus leave above the member's minimum, or above 0.00 if there's none. The slip shows only what was taken off. The rest stays owing in the office's account, and out of the carried loss.
- The owner's slip shows the total that was taken off. It lowers any top-up first, and the rest adds to the owner's payout.
- Personal charges aren't a trip expense, and play no part in the accounts, a share, a bonus, a guarantee or the carried loss.
- Negative personal charges are refused, and the member is named. So take a refund off the member's account first.
- An old common loss is repaid before this trip's crew expenses and before the bonus. So repaying it can cancel the bonus, or leave the crew with a loss of its own.
- A recovered loss goes to the owner, who advanced it. It's shown apart from the owner's payout and top-up, so one slip can have both a recovered loss and a top-up.
- A loss counts as repaid even if the owner's own guarantee pays for it, as when recovering it takes a hand's whole share and the owner makes that up to their minimum.
- A loss bears no interest and never expires. The crew's loss belongs to the boat's crew as a whole, and doesn't follow someone who leaves.
- A lot, a crew member or a category that's listed twice is refused.
- A negative price, number of shares, minimum, threshold or loss is refused. So is a weight that's negative before or after its corrections, and a percentage that isn't from 0 to 100.
- The sales, each side's expenses, each loss that's brought in or carried on, each minimum, the total of the guarantees and the total of the personal charges, taken off or not, may be at most 10^18 cents, so that every sum fits in 64 bits. A corrected weight has to fit too, and the whole logbook, used or not, may weigh at most 10^18 grams. Anything larger is refused.
