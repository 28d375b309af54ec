# crewshare

A fishing crew is often paid in shares of what the catch brings at auction. This library works out those shares for a harbor's office program, written in C. You give it one trip's figures and the boat's sharing agreement. It returns a settlement with a *slip* for the owner and for each crew member, which says what to pay them and why. If the figures have a mistake, it refuses the trip and gives the reason. It keeps nothing between calls, so the records and the payments stay with you.

## How a trip is settled
A trip's figures are the lots that were sold, any corrections to their weights, the expenses and the crew. Each crew member has a number of shares, and one or more *stints*, which are their stays aboard. They may also have a guaranteed minimum for each day aboard.

The agreement gives each category of expense a *side*, which says who bears it. A *common* expense comes off the sales before they're divided, a *crew* expense comes off the crew's part, and an *owner* expense comes off the owner's part.

On a poor trip, there may not be enough to pay the common or the crew's expenses. The owner then advances the rest, and it becomes the boat's *carried loss*. You pass that loss in with the next trip, and later trips repay it to the owner, which is called *recovering* it.

The money is divided in these steps.

1. **The sales are added up.** Each lot is worth its corrected weight times its price, and counts toward the day on which it was caught. A lot that [mixes several days](#lots-that-mix-several-days) is divided among them by the boat's logbook.
2. **The common account** pays the common expenses out of the sales, and then repays any common loss from earlier trips. The agreement's `recovery_percent` is the most that the loss may take of what the expenses leave.
3. **The owner's share** is an agreed percentage of what the common account has left.
4. **The crew's account** gets the remainder, and pays the crew's expenses and any crew loss in the same way.
5. **The crew's shares** come from what that account has left. It's spread over the trip's *legs* by the value of their catch. A leg is one or more days of catch in a row that had the same people aboard, and they divide its part by their shares. So someone who joined partway through shares only in the later catch.
6. **The skipper's bonus,** if the agreement has one, is a percentage of what the common account has left above a threshold. It's spread over the legs too, and skippers who were aboard together divide it evenly.
7. **The owner pays** their own expenses out of their share, along with the bonus, whatever brings each crew member up to their minimum, and any expenses that the two accounts couldn't cover. If the share isn't enough, the owner pays in the difference, which is called a *top-up*.
8. **[Personal charges](#personal-charges),** which a member owes for goods from the boat's stores, come off whatever they have above their minimum. They go to the owner, and lower any top-up first.
9. **The carried loss** falls by what was recovered, and grows only by what the two accounts couldn't cover. So the owner never gets a bonus or a minimum back from a later trip.

[NOTES.md](NOTES.md) has the smaller rules, such as how cents are rounded, and lists the mistakes that are refused.

## Settling a trip from C
This trip sells 500 kg at 4.00 a kilogram, and has a common expense of 500.00 for fuel. The owner takes 40% of the 1,500.00 that's left, and the only hand gets the rest. Save this as first.c.

```c
#include "crewshare.h"
#include <stdio.h>

int main(void) {
  enum { FUEL };
  crewshare_Lot lot = {.id = 1, .caught_on = 2, .weight = 500000, .price_per_kg = 400};
  crewshare_Expense fuel = {.category = FUEL, .amount = 50000};
  crewshare_CostRule rule = {.category = FUEL, .side = crewshare_Side_common};
  crewshare_Stint days = {.first = 1, .last = 3};
  crewshare_Member hand = {.id = 7, .shares = 100, .stints = {&days, 1, 0}};

  // A list is {data, size, 0}.
  crewshare_Trip trip = {.lots = {&lot, 1, 0}, .expenses = {&fuel, 1, 0}, .crew = {&hand, 1, 0}};
  crewshare_Agreement agreement = {
      .owner_percent = 4000, .recovery_percent = 10000, .cost_rules = {&rule, 1, 0}};
  crewshare_Loss loss = {0};  // On the next trip, pass this settlement's `carried`.

  crewshare_Heap heap = {0};  // This holds the answers. See "Surviving a lack of memory".
  crewshare_SettlementOrProblem result;
  crewshare_TryStatus status =
      crewshare_TRY(&heap, result = crewshare_settle(&trip, &agreement, &loss));
  if (status != crewshare_RETURNED) return 2;

  bool is_settled = result.kind == crewshare_SettlementOrProblem_ok;
  crewshare_Text why;
  if (is_settled) {
    printf("owner %lld, crew %lld\n", (long long)result.ok.owner.payout,
           (long long)result.ok.crew.data[0].payout);
  } else if (crewshare_TRY(&heap, why = crewshare_explain(&result.failed)) == crewshare_RETURNED) {
    fprintf(stderr, "%.*s\n", (int)why.size, why.data);
  }

  crewshare_free_heap(&heap);
  return is_settled ? 0 : 1;
}
```
Build the library and the program from this folder, and run it. It prints the two payouts in cents.
```sh
stet release crewshare.stet --lib c -o out
cc -O2 -iquote out first.c out/libcrewshare.a -pthread -o out/first
out/first
```
```text
owner 60000, crew 90000
```

Money is in cents, weights are in grams, and percentages are in hundredths, so 4000 is 40%. Days are counted in any numbering that goes up by one each day, which rules out numbers like 20270131. Lots, people, species and expense categories go by your own numbers. The header, out/crewshare.h, describes each field.

Start each record from an initializer or from zeros, so that the fields you don't use are 0. But always set a cost rule's `side` and the agreement's `recovery_percent`. **A side that's left unset is common,** so the crew would pay part of an expense that you meant for the owner. **A `recovery_percent` that's left unset is a limit of 0%,** so a loss is carried and never repaid. For no limit, give 10000.

For a fuller caller, build hosts/c/office.c in the same way. It settles a poor trip, a good one with a personal charge, and one from its logbook, and prints [these slips](hosts/c/office.expected).

## Surviving a lack of memory
A bare call aborts the process if memory runs out. Inside `crewshare_TRY`, only the call is stopped, and the office can carry on. Save this as guarded.c.

```c
#include "crewshare.h"
#include <stdio.h>

// The library may use up to `limit` bytes, or any number if that's 0. The loss changes only if the
// trip is settled.
static void settle_and_print(const crewshare_Trip *trip, const crewshare_Agreement *agreement,
                             crewshare_Loss *loss, size_t limit) {
  crewshare_Heap heap = {.limit = limit};  // A new one for each trip.
  crewshare_SettlementOrProblem result;
  crewshare_TryStatus status =
      crewshare_TRY(&heap, result = crewshare_settle(trip, agreement, loss));

  if (status == crewshare_RETURNED && result.kind == crewshare_SettlementOrProblem_ok) {
    printf("owner %lld, crew", (long long)result.ok.owner.payout);
    for (size_t i = 0; i < result.ok.crew.size; i++) {
      printf(" %lld", (long long)result.ok.crew.data[i].payout);
    }
    printf("\n");
    *loss = result.ok.carried;
  } else if (status == crewshare_RETURNED) {
    crewshare_Text why;
    status = crewshare_TRY(&heap, why = crewshare_explain(&result.failed));
    if (status == crewshare_RETURNED) printf("refused: %.*s\n", (int)why.size, why.data);
  }

  if (status == crewshare_OUT_OF_MEMORY) printf("out of memory\n");
  else if (status != crewshare_RETURNED) printf("stopped: %s\n", crewshare_stopped());

  // This releases the settlement or the reason, in place of the crewshare_drop functions.
  crewshare_free_heap(&heap);
}

int main(void) {
  enum { LIMIT = 1000000, MANY = 1000000 };
  crewshare_Lot lot = {.id = 1, .caught_on = 1, .weight = 1000000, .price_per_kg = 500};
  crewshare_Stint days = {.first = 1, .last = 4};
  crewshare_Member crew[] = {{.id = 1, .shares = 1, .stints = {&days, 1, 0}},
                             {.id = 2, .shares = 1, .stints = {&days, 1, 0}}};
  crewshare_Trip trip = {.lots = {&lot, 1, 0}, .crew = {crew, 2, 0}};
  crewshare_Agreement agreement = {.owner_percent = 4000, .recovery_percent = 10000};
  crewshare_Loss loss = {0};
  settle_and_print(&trip, &agreement, &loss, LIMIT);

  // A million lots don't fit in the limit, but the next trip is settled as usual.
  static crewshare_Lot lots[MANY];
  for (int i = 0; i < MANY; i++) {
    lots[i] = (crewshare_Lot){.id = i, .caught_on = 1, .weight = 1000, .price_per_kg = 500};
  }
  crewshare_Trip huge = {.lots = {lots, MANY, 0}, .crew = {crew, 2, 0}};
  settle_and_print(&huge, &agreement, &loss, LIMIT);
  settle_and_print(&trip, &agreement, &loss, LIMIT);

  crew[1].personal_charges = -1;
  settle_and_print(&trip, &agreement, &loss, LIMIT);
  return 0;
}
```
```sh
cc -O2 -iquote out guarded.c out/libcrewshare.a -pthread -o out/guarded
out/guarded
```
```text
owner 200000, crew 150000 150000
out of memory
owner 200000, crew 150000 150000
refused: crew member 2 has negative personal charges
```

- **Release a heap's answers with `crewshare_free_heap`,** once you've read them. A bare `crewshare_drop_Settlement` or `crewshare_drop_Text` is only for an answer that was made with no heap. On any other it corrupts memory, and may abort the office.
- **Start a new heap for each trip,** and don't copy or move it. Once a heap has been freed, or a call with it has been stopped, every later call with it gives `crewshare_HEAP_LOST`.
- **A stopped call has no answer, and frees every earlier answer in its heap.** Don't read or drop those. Answers in other heaps or in none stay good, and so do your own figures and any numbers that you copied out, such as `carried`. So to hold a settlement while you make the next, keep its own heap until you've finished with it.

## Lots that mix several days
A *dated* lot was caught on one day, which is its `caught_on`. A *mixed* lot holds the catch of several days. Give it its species and the span of days in which it could have been caught, in place of `caught_on`, and give the trip its own logbook. Mixed lots with the same species and span are added together, and divided among the span's days by that species' logged weights. One trip may have both kinds of lot.

```c
enum { COD };
crewshare_Lot lot = {.id = 1, .weight = 500000, .price_per_kg = 400,
                     .mixed = {.is_some = true, .value = {.species = COD, .first = 1, .last = 3}}};
crewshare_LogEntry logbook[] = {{.day = 1, .species = COD, .weight = 300000},
                                {.day = 3, .species = COD, .weight = 100000}};
crewshare_Trip trip = {.lots = {&lot, 1, 0}, .crew = {&hand, 1, 0}, .logbook = {logbook, 2, 0}};
```

The settlement's `days` lists what each day's catch sold for, and here it has 1,500.00 for day 1 and 500.00 for day 3. Without `is_some`, a lot is dated. A mixed lot is refused if nothing of its species was logged in its span, so give unlogged bycatch the main species' number.

**The logbook is taken as the whole record of this trip, and of no other.** A span may be wider than the trip, so with a season's logbook, a lot can draw on another trip's catch. And a day that's missing from the logbook gets nothing of a mixed lot. Either mistake moves pay between hands, and the library can't tell that you made it. So **check the settlement's `days` before you pay.** They should be just the days on which this trip caught what it sold, each with about the value that you expect.

## Personal charges
Give a member what they owe for goods from the boat's stores, as one amount. Left unset, it's 0.

```c
crewshare_Member hand = {.id = 7, .shares = 100, .stints = {&days, 1, 0}, .personal_charges = 12050};
```

Their slip's `charges_taken` is what came off their `payout`, and the owner's `charges_taken` is the total, which the owner's `payout` or `top_up` already counts.

**Mark the slip's `charges_taken` as paid, and not the amount that you passed in.** Charges never take anyone below their guaranteed minimum, or below 0.00, so it may be less. The rest stays owing in their account, and you can pass it in again with the next new trip.

## Correcting a paid trip
Keep each trip's figures, its agreement and its latest settlement. To correct one, settle it again.

1. **Change its figures.** For a weight, add a correction, and keep those that it already has.
2. **Give each member, as their `personal_charges`, what this trip last took off them.** That's `charges_taken` on its latest slip, or 0 if they had no slip. Don't give what they owed then or owe now, since a later trip may have taken the rest.
3. **Settle it with the loss that the trip before it now carries.** If an earlier trip has been corrected, that may not be the loss that it was first brought. A boat's first trip keeps the loss that it began with.
4. **If its `carried` has changed, settle the next trip again too,** by steps 2 to 4. If there's no next trip, keep the new `carried` for when there is.
5. **Once they're all settled, put the new settlements in place of the old.** If one was refused or stopped, change no records until you've mended it.
6. **If a trip now takes less off a member, the difference is owing again,** so add it to their account. If they're no longer in its crew, that's all that it took.
7. **Pay only the difference** between the new and old slips, in each `payout` and in the owner's `top_up` and `recovered`. It may show that someone was overpaid, which the library leaves to you.

Say that a hand owed 2,000.00, and a trip took their whole share of 1,500.00. To correct it, give their charges as 1,500.00. If their share rises to 1,800.00, they're paid 300.00. If it falls to 1,200.00, then 300.00 is owing again.

## What's proved
These rules hold for every trip that the library settles, with a crew of any size. A rule that compares two trips is about two that are both settled.

**The money adds up**
- Sales plus the owner's top-up equal expenses, recovered losses and payouts, to the cent. The sales are the corrected lots' values, and the expenses are all those that were passed in.
- Each expense comes off the side that the agreement names, and the owner's share is the agreed percentage. The crew's shares add up to all that their account left.
- The owner's slip adds up to its payout or top-up. Its bonuses, guarantees and charges taken are the totals of those on the crew's slips.
- Each account repays its loss in full, or as far as the agreed percentage allows. What's carried is exactly what's still owed, and is never too large to bring to the next trip.

**The days of catch**
- A day is listed just when a lot is dated on it, or a mixed lot has its species logged on that day of its span. The days are in order, each once, and their values add up to the sales.
- Each day is worth its dated lots, plus its part of the mixed lots by logged weight. It gets nothing of a mixed lot unless it's in the span and has that species logged.
- Changing the logbook can't change any slip without also changing the listed days or their values.

**The crew's pay**
- The crew's money is spread over the catch by its value, and divided by shares among those who were aboard.
- Nobody's share or bonus is more than the value of the catch on their days aboard. Someone who was aboard for a tenth of the catch gets at most a tenth of the crew's money.
- Someone who was aboard for all of a shipmate's catch gets at least as much for each share as the shipmate does.
- The bonus is the agreed percentage of what the common account has left above the threshold. It's spread over the catch too, and divided evenly among the skippers aboard. Nobody else gets any, and all of it is paid if every day of catch had a skipper.
- Each crew member is paid their share and bonus less their personal charges, or their minimum if that's more. It's never negative. Their slip shows exactly what came off, which is never more than their charges.

**What can't change someone else's pay**
- Adding, removing or changing the owner's expenses changes no crew slip, and doesn't change the carried loss.
- Changing one member's personal charges changes no shipmate's slip. Nor does it change the sales, the expenses, either account, the carried loss, or any share, bonus or guarantee.
- Changing the logbook doesn't change the sales, the owner's share, the total of the crew's shares or the carried loss.

**What's refused, for any figures at all**
- A trip is never settled if NOTES.md says that it's refused. Any other trip is settled, so long as the crew's minimums add up to at most 10^18 cents.
- Unless it says that something is too large, a refusal describes a mistake that the figures really have. Any lot, crew member, category or species that it names is at fault.
- Changing the owner's expenses can't get a trip refused, unless one of them is negative or they add up to more than 10^18 cents.
- The library's own code can't overflow or read out of range.

**Where the proofs stop**
- The rules on dividing money hold up to rounding, and the totals are exact. Each part is proved to be its exact amount, rounded up or down to a cent. Mixed lots are divided once for each species and span. Shares and bonuses are divided among the legs, and then among the people aboard for each. So a slip can be off by up to two cents for each leg.
- The proofs take the logbook as given, and can't tell whether it's this trip's or whether it's complete.
- The proofs don't follow a boat from trip to trip. It's up to the office to pass each `carried` to the next trip once, to keep each member's account of charges, and to follow the steps for [correcting a paid trip](#correcting-a-paid-trip).
- They're about calls that return, and stop at the C interface. They rely on what the standard library claims of its routines.

## What's only tested
- **Odd cents.** Tests check which day and which person gets each one. They compare every day and slip to the cent with a plain model, on generated seasons with up to 40 crew.
- **Which mistake is named.** Tests check that mistakes are looked for in the order that NOTES.md gives. They also check that when several lots have nobody aboard, a backward span or nothing logged, the first is named. If the lots' mistakes differ, a later lot may be named.
- **The reasons.** Tests check that a figure is called too large only when it is, and they check the words in which `crewshare_explain` puts each reason.
- **The standard library.** The routines that this library takes from it aren't proved never to abort a call, so tests run them on extreme figures.
- **The C interface.** Tests call the library from C. They check that each reason keeps its number in the header, and that each `side` that isn't one of the header's constants is refused.
- **Correcting a paid trip.** A model office follows the steps through generated seasons. It never takes more off a member than they owed, and it neither repeats nor forgets a loss.
- **The examples.** A script checks that first.c and guarded.c run as shown. It also makes memory run out at each of guarded.c's allocations, on several trips, and the program has to release everything and settle the next trip.
- **Speed.** A year's trip with a million dated lots and a crew of 365 takes under a second, even with a stint for each day aboard. A million mixed lots, from 52 weekly landings of 50 species, take about as long as a million dated ones. Time grows with the lots and the logbook, with the logged days in each different species and span, and with the days of catch times the crew's stints.

## What's checked at run time, or not at all
Running out of memory aborts the process, unless the call is [guarded](#surviving-a-lack-of-memory). So does passing `crewshare_explain` a problem that you made yourself, if its `kind` isn't one of the header's constants.

Nothing checks that a list's pointer and size are true, or that a `bool` holds 0 or 1. If you read records straight from a file, set `is_skipper` yourself, since a byte of 2 there can take twice another skipper's bonus.

## Finding your way in the code
Start with crewshare.stet, which has the records that an office sees, `settle` and its promises. The rest is in src/, by subject.

| To see | Read |
|-|-|
| What the lots sold for | auction.stet |
| What each day's catch was worth | days.stet and logbook.stet |
| Who bears each expense | expenses.stet |
| How the two accounts and the loss are worked out, and what's promised of them | split.stet and accounts.stet |
| Who was aboard, and how the crew's figures are checked | crew.stet and crew_checks.stet |
| How the slips are made | legs.stet, crew_slips.stet and owner_slip.stet |
| The reasons for a refusal, and what's promised of them | problem.stet and refusals.stet |
| How amounts are limited and divided | money.stet |

The rules that compare two trips are in proved.stet, and the lemmas are in src/proofs/. A module's tests are beside it, those of whole trips are in crewshare.tests and tests/, and those in C are in hosts/c/. To check a change, run `stet prove --thorough` and then `stet test --thorough --scripts`.
