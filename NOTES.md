# Notes

## Open questions
SPEC.md leaves these open. Each says what the library does until the owner decides otherwise.

1. **How is catch tied to a day?** Each lot names the one day on which it was caught. The office has to pass a lot that mixes several days as one entry for each day, with a number of its own.
2. **Does a late joiner help to pay costs from before they joined?** Yes. Expenses have no date, so they and any recovered loss are spread over the whole catch by its value. For the same reason, a new hand helps to repay a loss from a trip that they weren't on.
3. **Who pays for the skipper's bonus and the guaranteed minimums?** The owner does, and never gets that back from a later trip.
4. **Who gets a recovered loss?** The owner, who advanced it. It's shown apart from the owner's payout and top-up, so one slip can have both a recovered loss and a top-up.

## What must always hold
1. Sales plus any owner top-up equal expenses, recovered losses and payouts, to the cent.
2. An expense assigned to the owner never reduces a crew share, on this trip or a later one.
3. Someone who joined partway through shares only in the catch made while they were aboard.
4. Nobody in the crew is asked for money, or paid less than their guaranteed minimum.
5. A loss is never recovered twice, and never forgotten.
6. A mistake in the office's figures is refused with a reason, and doesn't crash the office program.
