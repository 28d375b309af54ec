// Tests the library as C sees it: its units, its refusals, and a very large trip.
#include "check.h"
#include "crewshare.h"
#include "plain_trip.h"

#include <stdio.h>
#include <string.h>
#include <time.h>

// Everything that one call needs.
typedef struct {
  crewshare_Lot lots[2];
  crewshare_Correction correction;
  crewshare_Expense expense;
  crewshare_Stint stints[2];
  crewshare_Member crew[2];
  crewshare_CostRule rules[2];
  crewshare_LogEntry logbook[2];
  crewshare_Trip trip;
  crewshare_Agreement agreement;
  crewshare_Loss loss;
} Books;

// Two lots of 1,000.00, after one's correction, and a second hand who's only there for the last.
static void open_books(Books *books) {
  *books = (Books){
      .lots = {{.id = 11, .caught_on = 1, .weight = 500000, .price_per_kg = 200},
               {.id = 12, .caught_on = 2, .weight = 260000, .price_per_kg = 400}},
      .correction = {.lot = 12, .change = -10000},
      .expense = {.category = 21, .amount = 30000},
      .stints = {{.first = 1, .last = 2}, {.first = 2, .last = 2}},
      .crew = {{.id = 31, .is_skipper = true, .shares = 1, .stints = {&books->stints[0], 1, 0}},
               {.id = 32, .shares = 1, .daily_minimum = 25000,
                .stints = {&books->stints[1], 1, 0}}},
      .rules = {{.category = 21, .side = crewshare_Side_common},
                {.category = 22, .side = crewshare_Side_owner}},
      .logbook = {{.day = 1, .species = 41, .weight = 3000},
                  {.day = 2, .species = 41, .weight = 1000}},
      .trip = {.lots = {books->lots, 2, 0},
               .corrections = {&books->correction, 1, 0},
               .expenses = {&books->expense, 1, 0},
               .crew = {books->crew, 2, 0},
               .logbook = {books->logbook, 2, 0}},
      .agreement = {.owner_percent = 5000,
                    .recovery_percent = 10000,
                    .skipper_bonus = {.percent = 250, .threshold = 60000},
                    .cost_rules = {books->rules, 2, 0}},
      .loss = {.common = 10000},
  };
}

static void check_balance(const crewshare_Settlement *settled) {
  int64_t payouts = settled->owner.payout;
  for (size_t i = 0; i < settled->crew.size; i++) payouts += settled->crew.data[i].payout;
  CHECK(settled->sales + settled->owner.top_up ==
        settled->expenses + settled->owner.recovered + payouts);

  int64_t caught = 0;
  for (size_t i = 0; i < settled->days.size; i++) caught += settled->days.data[i].value;
  CHECK(caught == settled->sales);
}

static crewshare_Settlement settle(const Books *books) {
  crewshare_SettlementOrProblem result =
      crewshare_settle(&books->trip, &books->agreement, &books->loss);
  CHECK(result.kind == crewshare_SettlementOrProblem_ok);
  check_balance(&result.ok);
  return result.ok;
}

static void test_slips(void) {
  Books books;
  open_books(&books);
  crewshare_Settlement settled = settle(&books);
  const crewshare_CrewSlip *skipper = &settled.crew.data[0], *hand = &settled.crew.data[1];

  CHECK(settled.sales == 200000 && settled.lots.data[1].weight == 250000);
  CHECK(skipper->member == 31 && skipper->share == 60000 && skipper->bonus == 2500);
  CHECK(hand->member == 32 && hand->share == 20000 && hand->guarantee == 5000);
  CHECK(settled.owner.payout == 72500 && settled.owner.recovered == 10000);
  CHECK(settled.carried.common == 0 && settled.carried.crew == 0);
  crewshare_drop_Settlement(&settled);
}

static crewshare_MixOrNone mix(int64_t species, int32_t first, int32_t last) {
  return (crewshare_MixOrNone){true, {.species = species, .first = first, .last = last}};
}

// The logbook puts a quarter of the first lot on the second day.
static void test_mixed_lot(void) {
  Books books;
  open_books(&books);
  books.lots[0].mixed = mix(41, INT32_MIN, INT32_MAX);
  books.lots[0].caught_on = 99;
  crewshare_Settlement settled = settle(&books);
  const crewshare_CatchDay *days = settled.days.data;
  const crewshare_Sale *lots = settled.lots.data;

  CHECK(settled.days.size == 2 && days[0].day == 1 && days[1].day == 2);
  CHECK(days[0].value == 75000 && days[1].value == 125000);
  CHECK(settled.crew.data[1].catch_aboard == 125000 && settled.crew.data[1].share == 25000);
  CHECK(settled.lots.size == 2 && lots[0].value == 100000 && !lots[1].mixed.is_some);
  CHECK(lots[0].mixed.is_some && lots[0].mixed.value.species == 41);
  crewshare_drop_Settlement(&settled);
}

// The second hand is paid just their minimum, so nothing comes off it.
static void test_personal_charges(void) {
  Books books;
  open_books(&books);
  books.crew[0].personal_charges = 12050;
  books.crew[1].personal_charges = 4525;
  crewshare_Settlement settled = settle(&books);
  const crewshare_CrewSlip *skipper = &settled.crew.data[0], *hand = &settled.crew.data[1];

  CHECK(skipper->share == 60000 && skipper->charges_taken == 12050 && skipper->payout == 50450);
  CHECK(hand->guarantee == 5000 && hand->charges_taken == 0 && hand->payout == 25000);
  CHECK(settled.owner.charges_taken == 12050 && settled.owner.payout == 84550);
  crewshare_drop_Settlement(&settled);
}

// A common loss of 1,000.00 is brought to the plain trip.
static void check_recovery(crewshare_Agreement agreement, int64_t recovered, int64_t payout) {
  crewshare_Settlement settled =
      settle(&(Books){.trip = plain_trip, .agreement = agreement, .loss = {.common = 100000}});

  CHECK(settled.owner.recovered == recovered && settled.carried.common == 100000 - recovered);
  CHECK(settled.crew.data[0].payout == payout && settled.crew.data[1].payout == payout);
  crewshare_drop_Settlement(&settled);
}

static void test_unset_recovery(void) {
  check_recovery(usual, 100000, 120000);
  check_recovery((crewshare_Agreement){.owner_percent = 4000}, 0, 150000);
}

static void test_empty_books(void) {
  crewshare_Settlement settled = settle(&(Books){0});
  CHECK(settled.sales == 0 && settled.crew.size == 0 && settled.owner.top_up == 0);
  crewshare_drop_Settlement(&settled);
}

static bool is_refused(const Books *books, const char *reason) {
  crewshare_SettlementOrProblem result =
      crewshare_settle(&books->trip, &books->agreement, &books->loss);
  if (result.kind != crewshare_SettlementOrProblem_failed) return false;

  crewshare_Text why = crewshare_explain(&result.failed);
  bool is_same = why.size == strlen(reason) && memcmp(why.data, reason, why.size) == 0;
  crewshare_drop_Text(&why);
  return is_same;
}

// Makes one mistake in good books, and expects it to be refused.
#define REFUSES(mistake, reason) \
  do { \
    Books books; \
    open_books(&books); \
    books.mistake; \
    CHECK(is_refused(&books, reason)); \
  } while (0)

static void test_refusals(void) {
  REFUSES(lots[1].id = 11, "lot 11 is listed twice");
  REFUSES(lots[0].price_per_kg = -1, "lot 11 has a negative price");
  REFUSES(correction.change = -260001,
          "lot 12 has a negative weight, before or after its corrections");
  REFUSES(correction.lot = 13, "a correction names lot 13, which wasn't sold");
  REFUSES(rules[1].category = 21, "the agreement lists category 21 twice");
  REFUSES(expense.category = 23, "the agreement doesn't say who pays category 23");
  REFUSES(expense.amount = -1, "an expense in category 21 is negative");
  REFUSES(crew[1].id = 31, "crew member 31 is listed twice");
  REFUSES(crew[1].shares = -1, "crew member 32 has a negative number of shares");
  REFUSES(crew[1].daily_minimum = -1, "crew member 32 has a negative guaranteed minimum");
  REFUSES(crew[0].stints.size = 2, "crew member 31 has days aboard that overlap or run backward");
  REFUSES(lots[0].caught_on = 3, "nobody with a share was aboard when lot 11 was caught");
  REFUSES(agreement.owner_percent = 10001, "a percentage in the agreement isn't between 0 and 100");
  REFUSES(agreement.skipper_bonus.threshold = -1,
          "the threshold for the skipper's bonus is negative");
  REFUSES(loss.crew = -1, "a carried loss is negative");
  REFUSES(lots[0].price_per_kg = INT64_MAX, "a weight or a total is too large to count");
  REFUSES(lots[1].mixed = mix(41, 2, 1), "lot 12 has a span of days that runs backward");
  REFUSES(lots[1].mixed = mix(42, 1, 2),
          "the logbook has nothing of lot 12's species in its span of days");
  REFUSES(logbook[1].weight = -1, "the logbook has a negative entry for species 41");
  REFUSES(logbook[1].weight = 1000000000000000000, "a weight or a total is too large to count");
  REFUSES(crew[1].personal_charges = -1, "crew member 32 has negative personal charges");
  REFUSES(crew[1].personal_charges = INT64_MAX, "a weight or a total is too large to count");
}

// Offices rely on these numbers, so none of them may change.
static void test_problem_numbers(void) {
  CHECK(crewshare_Problem_duplicate_lot == 0);
  CHECK(crewshare_Problem_negative_price == 1);
  CHECK(crewshare_Problem_negative_weight == 2);
  CHECK(crewshare_Problem_unknown_lot == 3);
  CHECK(crewshare_Problem_duplicate_category == 4);
  CHECK(crewshare_Problem_unassigned_category == 5);
  CHECK(crewshare_Problem_negative_expense == 6);
  CHECK(crewshare_Problem_duplicate_member == 7);
  CHECK(crewshare_Problem_negative_shares == 8);
  CHECK(crewshare_Problem_negative_minimum == 9);
  CHECK(crewshare_Problem_bad_stints == 10);
  CHECK(crewshare_Problem_nobody_aboard == 11);
  CHECK(crewshare_Problem_bad_percent == 12);
  CHECK(crewshare_Problem_negative_threshold == 13);
  CHECK(crewshare_Problem_negative_loss == 14);
  CHECK(crewshare_Problem_too_large == 15);
  CHECK(crewshare_Problem_unknown_side == 16);
  CHECK(crewshare_Problem_negative_entry == 17);
  CHECK(crewshare_Problem_backward_span == 18);
  CHECK(crewshare_Problem_nothing_logged == 19);
  CHECK(crewshare_Problem_negative_charges == 20);
}

// The field is a byte, so C can put any of 256 numbers in it.
static void test_unknown_sides(void) {
  CHECK(crewshare_last_side == crewshare_Side_owner);
  for (int side = crewshare_last_side + 1; side <= UINT8_MAX; side++) {
    REFUSES(rules[0].side = side, "the agreement gives category 21 an unknown side");
    REFUSES(rules[1].side = side, "the agreement gives category 22 an unknown side");
  }
}

// This would abort the office outside crewshare_TRY. guarded_tests.c tests a lack of memory.
static void test_made_up_problem(void) {
  const crewshare_Problem made_up = {.kind = UINT8_MAX};
  crewshare_Heap heap = {0};
  CHECK(crewshare_TRY(&heap, crewshare_explain(&made_up)) != crewshare_RETURNED);
  crewshare_free_heap(&heap);

  crewshare_Settlement settled = settle(&(Books){.trip = plain_trip, .agreement = usual});
  crewshare_drop_Settlement(&settled);
}

// Puts each pair of extreme numbers in each pair of fields. No call may abort or fail to balance.
static void test_extremes(crewshare_MixOrNone first_lot) {
  const int64_t limit = 1000000000000000000;
  const int64_t extremes[] = {INT64_MIN, -1, 0, 1, 10000,
                              limit / 1000, limit / 2, limit, INT64_MAX};
  Books books;
  int64_t *fields[] = {
      &books.lots[0].weight, &books.lots[0].price_per_kg, &books.lots[1].price_per_kg,
      &books.correction.change, &books.expense.amount, &books.loss.common, &books.loss.crew,
      &books.crew[0].shares, &books.crew[1].shares, &books.crew[1].daily_minimum,
      &books.agreement.owner_percent, &books.agreement.recovery_percent,
      &books.agreement.skipper_bonus.percent, &books.agreement.skipper_bonus.threshold,
      &books.logbook[0].weight, &books.logbook[1].weight, &books.logbook[1].species,
      &books.crew[0].personal_charges, &books.crew[1].personal_charges,
  };

  const size_t extreme_count = sizeof extremes / sizeof *extremes;
  const size_t choices = extreme_count * (sizeof fields / sizeof *fields);
  for (size_t a = 0; a < choices; a++) {
    for (size_t b = 0; b < choices; b++) {
      open_books(&books);
      books.lots[0].mixed = first_lot;
      *fields[a / extreme_count] = extremes[a % extreme_count];
      *fields[b / extreme_count] = extremes[b % extreme_count];

      crewshare_SettlementOrProblem result =
          crewshare_settle(&books.trip, &books.agreement, &books.loss);
      if (result.kind == crewshare_SettlementOrProblem_failed) continue;
      check_balance(&result.ok);
      crewshare_drop_Settlement(&result.ok);
    }
  }
}

// A factory ship's year, with a million corrected lots and a crew that changes every day.
static void test_large_trip(void) {
  enum { LOTS = 1000000, DAYS = 365 };
  static crewshare_Lot lots[LOTS];
  static crewshare_Correction corrections[LOTS];
  static crewshare_Stint stints[DAYS];
  static crewshare_Member crew[DAYS];

  for (int i = 0; i < LOTS; i++) {
    lots[i] = (crewshare_Lot){.id = i, .caught_on = i % DAYS, .weight = 41000, .price_per_kg = 333};
    corrections[i] = (crewshare_Correction){.lot = LOTS - 1 - i, .change = -1000};
  }

  for (int i = 0; i < DAYS; i++) {
    stints[i] = (crewshare_Stint){.first = i, .last = DAYS - 1};
    crew[i] = (crewshare_Member){.id = i, .shares = 100, .stints = {&stints[i], 1, 0}};
  }

  Books books;
  open_books(&books);
  books.trip.lots = (crewshare_LotList){lots, LOTS, 0};
  books.trip.corrections = (crewshare_CorrectionList){corrections, LOTS, 0};
  books.trip.crew = (crewshare_MemberList){crew, DAYS, 0};

  crewshare_Settlement settled = settle(&books);
  CHECK(settled.sales == (int64_t)LOTS * 40 * 333);
  CHECK(settled.crew.data[DAYS - 1].catch_aboard == LOTS / DAYS * 40 * 333);
  for (int i = 1; i < DAYS; i++) CHECK(settled.crew.data[i].share < settled.crew.data[i - 1].share);
  crewshare_drop_Settlement(&settled);
}

// The processor time that it takes to settle a trip, whose sales and days are then checked.
static clock_t time_to_settle(crewshare_Trip trip, int64_t sales, size_t day_count) {
  Books books = {.trip = trip};
  clock_t start = clock();
  crewshare_Settlement settled = settle(&books);
  clock_t spent = clock() - start;
  CHECK(settled.sales == sales && settled.days.size == day_count);
  crewshare_drop_Settlement(&settled);
  return spent;
}

enum { YEAR = 365, HANDS = 100, MANY_LOTS = 200000 };

// The processor time that it takes to settle a year's catch.
static clock_t time_for_year(size_t lot_count, crewshare_Member *crew, size_t crew_size) {
  static crewshare_Lot lots[MANY_LOTS];
  for (size_t i = 0; i < lot_count; i++) {
    lots[i] = (crewshare_Lot){.id = i, .caught_on = i % YEAR, .weight = 41000, .price_per_kg = 333};
  }

  crewshare_Trip trip = {.lots = {lots, lot_count, 0}, .crew = {crew, crew_size, 0}};
  return time_to_settle(trip, (int64_t)lot_count * 41 * 333, YEAR);
}

// An office that keeps a daily muster has a stint for each day aboard.
static void test_daily_stints(void) {
  static crewshare_Stint days[YEAR], year = {.first = 0, .last = YEAR - 1};
  for (int day = 0; day < YEAR; day++) days[day] = (crewshare_Stint){.first = day, .last = day};

  crewshare_Member daily[HANDS], yearly[HANDS];
  for (int i = 0; i < HANDS; i++) {
    daily[i] = (crewshare_Member){.id = i, .shares = 100, .stints = {days, YEAR, 0}};
    yearly[i] = (crewshare_Member){.id = i, .shares = 100, .stints = {&year, 1, 0}};
  }

  CHECK(time_for_year(MANY_LOTS, daily, HANDS) < 4 * time_for_year(MANY_LOTS, yearly, HANDS));
}

// However the crew is listed, its cost should add to the cost of the lots, and not multiply it.
// Each of these lists has 7,300 stints, shared among a few hands or many.
static void test_lots_and_crew_add_up(void) {
  enum { STINTS = 7300 };
  static crewshare_Stint stints[STINTS], year = {.first = 0, .last = YEAR - 1};
  static crewshare_Member crew[STINTS];
  crewshare_Member lone_hand = {.shares = 100, .stints = {&year, 1, 0}};
  clock_t for_lots = time_for_year(MANY_LOTS, &lone_hand, 1);

  const int crew_sizes[] = {1, 20, 365, STINTS};
  for (size_t choice = 0; choice < sizeof crew_sizes / sizeof *crew_sizes; choice++) {
    for (int is_reversed = 0; is_reversed <= 1; is_reversed++) {
      // The days run up to the end of the year of the catch, so a search finds those first or last.
      for (int i = 0; i < STINTS; i++) {
        int day = YEAR - 1 - (is_reversed ? i : STINTS - 1 - i);
        stints[i] = (crewshare_Stint){.first = day, .last = day};
      }

      const int size = crew_sizes[choice], each = STINTS / size;
      for (int i = 0; i < size; i++) {
        crewshare_StintList own = {&stints[i * each], each, 0};
        crew[i] = (crewshare_Member){.id = i, .shares = 100, .stints = own};
      }

      clock_t for_crew = time_for_year(YEAR, crew, size);
      CHECK(time_for_year(MANY_LOTS, crew, size) < 4 * (for_lots + for_crew));
    }
  }
}

// The processor time that it takes to settle a million lots from 52 weekly landings of 50 species.
static clock_t time_for_landings(bool is_mixed) {
  enum { LOTS = 1000000, WEEKS = 52, SPECIES = 50, DAYS = WEEKS * 7, ENTRIES = DAYS * SPECIES };
  static crewshare_Lot lots[LOTS];
  static crewshare_LogEntry logbook[ENTRIES];
  for (int i = 0; i < LOTS; i++) {
    int first = i % WEEKS * 7;
    lots[i] = (crewshare_Lot){.id = i, .caught_on = i % DAYS, .weight = 41000, .price_per_kg = 333};
    if (is_mixed) lots[i].mixed = mix(i / WEEKS % SPECIES, first, first + 6);
  }

  for (int i = 0; i < ENTRIES; i++) {
    logbook[i] = (crewshare_LogEntry){.day = i / SPECIES, .species = i % SPECIES, .weight = i + 1};
  }

  crewshare_Stint year = {.first = 0, .last = DAYS - 1};
  crewshare_Member hand = {.shares = 100, .stints = {&year, 1, 0}};
  crewshare_Trip trip = {.lots = {lots, LOTS, 0}, .crew = {&hand, 1, 0}};
  if (is_mixed) trip.logbook = (crewshare_LogEntryList){logbook, ENTRIES, 0};
  return time_to_settle(trip, (int64_t)LOTS * 41 * 333, DAYS);
}

static void test_mixed_lots_are_as_quick(void) {
  clock_t for_dated = time_for_landings(false);
  CHECK(time_for_landings(true) < 3 * for_dated);
}

int main(void) {
  test_slips();
  test_mixed_lot();
  test_personal_charges();
  test_unset_recovery();
  test_empty_books();
  test_refusals();
  test_problem_numbers();
  test_unknown_sides();
  test_made_up_problem();
  test_extremes((crewshare_MixOrNone){0});
  test_extremes(mix(41, 1, 2));
  test_large_trip();
  test_daily_stints();
  test_lots_and_crew_add_up();
  test_mixed_lots_are_as_quick();
  puts("The C tests passed.");
}
