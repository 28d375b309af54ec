# crewshare

A library for C programs that turns a boat's auction sales into owner and crew shares. Pass it one trip's lots, weight corrections, expenses and crew, with the boat's sharing agreement, and it returns a slip for everyone. It keeps nothing between calls, so the records and the payments stay with you.

## Using it
Save this as first.c.

```c
#include "crewshare.h"
#include <stdio.h>

int main(void) {
  enum { FUEL };
  crewshare_Lot lot = {.id = 1, .caught_on = 2, .weight = 500000, .price_per_kg = 400};
  crewshare_Expense fuel = {.category = FUEL, .amount = 50000};
  crewshare_CostRule rule = {.category = FUEL, .side = crewshare_Side_common};
  crewshare_Stint days = {.first = 1, .last = 3};
  crewshare_Member hand = {.id = 7, .shares = 100, .stints = {&days, 1, 0}};

  // A list is {data, size, 0}.
  crewshare_Trip trip = {.lots = {&lot, 1, 0}, .expenses = {&fuel, 1, 0}, .crew = {&hand, 1, 0}};
  crewshare_Agreement agreement = {
      .owner_percent = 4000, .recovery_percent = 10000, .cost_rules = {&rule, 1, 0}};
  crewshare_Loss loss = {0};  // On the next trip, pass this settlement's `carried`.

  crewshare_SettlementOrProblem result = crewshare_settle(&trip, &agreement, &loss);
  if (result.kind == crewshare_SettlementOrProblem_failed) {
    crewshare_Text why = crewshare_explain(&result.failed);
    fprintf(stderr, "%.*s\n", (int)why.size, why.data);
    crewshare_drop_Text(&why);
    return 1;
  }

  printf("owner %lld, crew %lld\n", (long long)result.ok.owner.payout,
         (long long)result.ok.crew.data[0].payout);
  crewshare_drop_Settlement(&result.ok);
}
```
```sh
stet release crewshare.stet --lib c -o out
cc -O2 -iquote out first.c out/libcrewshare.a -pthread -o out/first
out/first   # owner 60000, crew 90000
```

Money is in cents, weights are in grams, and percentages are in hundredths, so 4000 is 40%. Days are counted in any numbering that goes up by one each day, which rules out numbers like 20270131. Lots, people and expense categories go by your own numbers. out/crewshare.h describes the fields.

For a fuller caller, build hosts/c/office.c in the same way. It settles a poor trip and then a good one, and prints [these slips](hosts/c/office.expected).

## How a trip is settled
1. **Sales.** Each lot is worth its corrected weight times its price.
2. **The common account** pays the common expenses out of the sales, and then any common loss from earlier trips. The agreement can limit how much of what's left goes to a loss.
3. **The split.** The owner's share is a percentage of the rest.
4. **The crew's account** gets the remainder, and pays the crew's expenses and any crew loss in the same way.
5. **Crew shares.** What's left is spread over the catch by its value, and each day's part is divided by shares among those who were aboard that day.
6. **The owner's share** pays the owner's expenses, the skipper's bonus, whatever brings each crew member up to their minimum, and any expenses that the two accounts couldn't cover. If it isn't enough, the owner tops it up.
7. **The carried loss** grows only by what the two accounts couldn't cover.

NOTES.md has the smaller rules, such as rounding, and the questions that are still open.

## What's proved
For every trip that the library settles, with a crew of any size:
- Sales plus the owner's top-up equal expenses, recovered losses and payouts, to the cent. The sales are the corrected lots' values, and the expenses are all those that were passed in.
- Each expense comes off the side that the agreement names, the owner's share is the agreed percentage, and the crew's shares add up to all that their account left.
- The bonuses and guarantees on the owner's slip are the totals of those on the crew's slips. The owner's share, less each charge that the slip shows, is exactly the payout or the top-up.
- If two such trips differ only in the owner's expenses, they have the same crew slips and carry the same loss.
- The crew's money is divided by value among the *runs* of catch days with the same people aboard, and each run's part among those people in the ratio of their shares. Nobody gets less than if each of those divisions were rounded down to a cent, or more than if each were rounded up.
- Someone who was aboard for all of a shipmate's catch gets at least as much for each share as the shipmate does, give or take a cent on each slip for each run.
- The bonus is the agreed percentage of what the common account has left above the threshold. It's divided in the same way, evenly among the skippers aboard, and all of it is paid if there was a skipper aboard for every lot.
- Nobody's share or bonus is more than the value of the catch made while they were aboard. Someone who was aboard for a tenth of the catch gets at most a tenth of the crew's shares, plus rounding of at most a cent for each lot.
- Each crew member is paid their share and bonus, or their minimum if that's more, and never a negative amount. Only a skipper gets a bonus.
- Each account repays all of the loss that was brought in, or the agreed percentage of what it has left after its expenses if that's less. What's carried is exactly what's still owed, and is never too large to bring to the next trip.

For any figures at all:
- A trip that has any of the mistakes in NOTES.md is never settled. A trip that has none is never refused, so long as the crew's minimums add up to at most 10^18 cents.
- Unless it says that something is too large, a refusal describes a mistake that the figures really have, and any lot, crew member or category that it names is at fault.
- Changing the owner's expenses can't get a trip refused, unless one of them is negative or they add up to more than 10^18 cents.
- The library's own code can't overflow or read out of range.

The proofs are about one call that returns, or compare two. They rely on what the standard library claims of its routines, and stop at the C interface. Passing each settlement's `carried` to the next trip, once, is up to the office.

## What's only tested
- Who gets each odd cent. Every slip is compared to the cent with a plain model, on generated seasons with up to 40 crew.
- That "too large" is given only when something is, and the words in which `crewshare_explain` puts each reason.
- That the routines it takes from the standard library never abort a call.
- The C interface, including that each `side` that isn't one of the header's constants is refused.
- Speed. A year's trip with a million lots and a crew of 365 takes under a second, even with a stint for each day aboard. Time grows with the lots, and with the days of catch times the crew's stints.

## What's checked at run time, or not at all
Running out of memory aborts the process. So does passing `crewshare_explain` a problem that you made yourself, if its `kind` isn't one of the header's constants. To survive either, make the call inside `crewshare_TRY`, as `test_stopped_calls` does in hosts/c/tests.c.

Nothing checks that a list's pointer and size are true, or that a `bool` holds 0 or 1. If you read records straight from a file, set `is_skipper` yourself, since a byte of 2 there can take twice another skipper's bonus.
