// A small harbor office program. It settles a boat's trips and prints the slips.
#include "crewshare.h"

#include <inttypes.h>
#include <stdio.h>

// Lends an array to the library, which reads it in place.
#define LIST(array) {.data = array, .size = sizeof array / sizeof *array}

// The library knows categories, species and people by number, and the office keeps their names.
enum { FUEL, ICE, FOOD, REPAIRS };
enum { COD, HADDOCK };
enum { INGRID, TOMAS, MAREK };
static const char *const names[] = {"Ingrid", "Tomas", "Marek"};

static crewshare_CostRule cost_rules[] = {
    {.category = FUEL, .side = crewshare_Side_common},
    {.category = ICE, .side = crewshare_Side_common},
    {.category = FOOD, .side = crewshare_Side_crew},
    {.category = REPAIRS, .side = crewshare_Side_owner},
};

// Money is in cents, weights are in grams, and percentages are in hundredths.
static const crewshare_Agreement agreement = {
    .owner_percent = 4000,
    .recovery_percent = 5000,
    .skipper_bonus = {.percent = 500, .threshold = 1000000},
    .cost_rules = LIST(cost_rules),
};

// Prints one line of a slip. No amount in a settlement is negative.
static void line(const char *label, int64_t cents) {
  printf("    %-26s %7" PRId64 ".%02" PRId64 "\n", label, cents / 100, cents % 100);
}

static void line_if_any(const char *label, int64_t cents) {
  if (cents != 0) line(label, cents);
}

static void print_days(const crewshare_CatchDayList *days) {
  puts("  Catch");
  for (size_t i = 0; i < days->size; i++) {
    char label[20];
    snprintf(label, sizeof label, "day %" PRId32, days->data[i].day);
    line(label, days->data[i].value);
  }
}

static void print_account(const char *title, const crewshare_Account *account) {
  printf("  %s\n", title);
  line("income", account->income);
  line_if_any("- expenses", account->expenses);
  line_if_any("+ advanced by the owner", account->shortfall);
  line_if_any("- earlier losses", account->recovered);
  line("= left to divide", account->left);
}

static void print_owner_slip(const crewshare_OwnerSlip *slip) {
  puts("  Owner");
  line("share", slip->share);
  line_if_any("- own expenses", slip->expenses);
  line_if_any("- skipper's bonus", slip->bonuses);
  line_if_any("- guaranteed minimums", slip->guarantees);
  line_if_any("- advanced", slip->advanced);
  line_if_any("+ crew's personal charges", slip->charges_taken);
  if (slip->top_up > 0) line("= to pay in", slip->top_up);
  else line("= payout", slip->payout);
  line_if_any("earlier losses repaid", slip->recovered);
}

static void print_crew_slip(const crewshare_CrewSlip *slip) {
  printf("  %s, %" PRId64 " days aboard\n", names[slip->member], slip->days_aboard);
  line("catch while aboard", slip->catch_aboard);
  line("share", slip->share);
  line_if_any("+ skipper's bonus", slip->bonus);
  line_if_any("+ guaranteed minimum", slip->guarantee);
  line_if_any("- personal charges", slip->charges_taken);
  line("= payout", slip->payout);
}

static void print_settlement(const char *title, const crewshare_Settlement *settled) {
  puts(title);
  print_days(&settled->days);
  print_account("Common account", &settled->split.common);
  print_account("Crew account", &settled->split.crew);
  print_owner_slip(&settled->owner);
  for (size_t i = 0; i < settled->crew.size; i++) print_crew_slip(&settled->crew.data[i]);
  puts("  Loss carried");
  line("common", settled->carried.common);
  line("crew", settled->carried.crew);
}

// Updates the boat's loss, or returns false if the trip's figures have a mistake or memory ran out.
static bool settle_and_print(const char *title, const crewshare_Trip *trip, crewshare_Loss *loss) {
  crewshare_Heap heap = {0};
  crewshare_SettlementOrProblem result;
  crewshare_TryStatus status =
      crewshare_TRY(&heap, result = crewshare_settle(trip, &agreement, loss));

  bool is_settled = status == crewshare_RETURNED && result.kind == crewshare_SettlementOrProblem_ok;
  if (is_settled) {
    print_settlement(title, &result.ok);
    *loss = result.ok.carried;
  } else if (status == crewshare_RETURNED) {
    crewshare_Text why;
    status = crewshare_TRY(&heap, why = crewshare_explain(&result.failed));
    if (status == crewshare_RETURNED) fprintf(stderr, "%s: %.*s\n", title, (int)why.size, why.data);
  }

  if (status != crewshare_RETURNED) fprintf(stderr, "%s stopped: %s\n", title, crewshare_stopped());
  crewshare_free_heap(&heap);
  return is_settled;
}

static bool settle_poor_trip(crewshare_Loss *loss) {
  crewshare_Lot lots[] = {{.id = 101, .caught_on = 2, .weight = 400000, .price_per_kg = 350}};
  crewshare_Expense expenses[] = {
      {.category = FUEL, .amount = 200000},
      {.category = FOOD, .amount = 15000},
  };

  crewshare_Stint whole_trip[] = {{.first = 1, .last = 3}};
  crewshare_Member crew[] = {
      {.id = INGRID, .is_skipper = true, .shares = 150, .stints = LIST(whole_trip)},
      {.id = TOMAS, .shares = 100, .daily_minimum = 9000, .stints = LIST(whole_trip)},
  };

  crewshare_Trip trip = {.lots = LIST(lots), .expenses = LIST(expenses), .crew = LIST(crew)};
  return settle_and_print("Days 1 to 3", &trip, loss);
}

static bool settle_good_trip(crewshare_Loss *loss) {
  crewshare_Lot lots[] = {
      {.id = 201, .caught_on = 11, .weight = 2500000, .price_per_kg = 360},
      {.id = 202, .caught_on = 12, .weight = 1240000, .price_per_kg = 500},
      {.id = 203, .caught_on = 14, .weight = 2000000, .price_per_kg = 250},
  };
  crewshare_Correction corrections[] = {{.lot = 202, .change = -40000}};
  crewshare_Expense expenses[] = {
      {.category = FUEL, .amount = 310000},
      {.category = ICE, .amount = 30000},
      {.category = FOOD, .amount = 45000},
      {.category = REPAIRS, .amount = 125000},
  };

  // Marek joins on day 13, so he shares only in lot 203. Tomas had oilskins from the stores.
  crewshare_Stint whole_trip[] = {{.first = 10, .last = 14}};
  crewshare_Stint last_days[] = {{.first = 13, .last = 14}};
  crewshare_Member crew[] = {
      {.id = INGRID, .is_skipper = true, .shares = 150, .stints = LIST(whole_trip)},
      {.id = TOMAS, .shares = 100, .daily_minimum = 9000, .stints = LIST(whole_trip),
       .personal_charges = 20000},
      {.id = MAREK, .shares = 50, .daily_minimum = 20000, .stints = LIST(last_days)},
  };

  crewshare_Trip trip = {
      .lots = LIST(lots),
      .corrections = LIST(corrections),
      .expenses = LIST(expenses),
      .crew = LIST(crew),
  };
  return settle_and_print("Days 10 to 14", &trip, loss);
}

// The auction sold this catch by species, so the logbook says which days it came from.
static bool settle_logged_trip(crewshare_Loss *loss) {
  crewshare_MixOrNone cod = {true, {.species = COD, .first = 20, .last = 23}};
  crewshare_MixOrNone haddock = {true, {.species = HADDOCK, .first = 20, .last = 23}};
  crewshare_Lot lots[] = {
      {.id = 301, .mixed = cod, .weight = 1200000, .price_per_kg = 500},
      {.id = 302, .mixed = cod, .weight = 1000000, .price_per_kg = 300},
      {.id = 303, .mixed = haddock, .weight = 1500000, .price_per_kg = 200},
  };
  crewshare_LogEntry logbook[] = {
      {.day = 20, .species = COD, .weight = 1000000},
      {.day = 21, .species = COD, .weight = 600000},
      {.day = 21, .species = HADDOCK, .weight = 400000},
      {.day = 23, .species = COD, .weight = 400000},
      {.day = 23, .species = HADDOCK, .weight = 1200000},
  };
  crewshare_Expense expenses[] = {{.category = FUEL, .amount = 200000}};

  // Marek joins on day 22, so he shares in a fifth of the cod and three quarters of the haddock.
  crewshare_Stint whole_trip[] = {{.first = 20, .last = 23}};
  crewshare_Stint last_days[] = {{.first = 22, .last = 23}};
  crewshare_Member crew[] = {
      {.id = INGRID, .is_skipper = true, .shares = 150, .stints = LIST(whole_trip)},
      {.id = TOMAS, .shares = 100, .daily_minimum = 9000, .stints = LIST(whole_trip)},
      {.id = MAREK, .shares = 50, .stints = LIST(last_days)},
  };

  crewshare_Trip trip = {
      .lots = LIST(lots),
      .expenses = LIST(expenses),
      .crew = LIST(crew),
      .logbook = LIST(logbook),
  };
  return settle_and_print("Days 20 to 23", &trip, loss);
}

int main(void) {
  crewshare_Loss loss = {0};
  return settle_poor_trip(&loss) && settle_good_trip(&loss) && settle_logged_trip(&loss) ? 0 : 1;
}
