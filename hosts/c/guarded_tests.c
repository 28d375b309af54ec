// Tests an office that guards its calls with `settle_and_print`, from README.md's guarded.c.
#include "check.h"
#include "crewshare.h"
#include "plain_trip.h"

#include <limits.h>
#include <string.h>

// The example prints one line for each trip, and here it goes to this in place of the screen.
static char printed[200];

#undef printf
#define printf(...) \
  snprintf(printed + strlen(printed), sizeof printed - strlen(printed), __VA_ARGS__)
#define main readme_main
#include "guarded.c"
#undef main

// The library's memory comes through these, which count its blocks and can run out.
static long blocks_held, allocations_left = LONG_MAX;

static void *resize(void *block, size_t size) {
  if (allocations_left-- <= 0) return NULL;
  if (block == NULL) blocks_held++;
  return realloc(block, size);
}

static void *allocate(size_t size) { return resize(NULL, size); }

static void *allocate_zeros(size_t size) {
  void *block = allocate(size);
  return block ? memset(block, 0, size) : NULL;
}

static void release(void *block) {
  if (block != NULL) blocks_held--;
  free(block);
}

enum { MB = 1000000, MANY_LOTS = 1000000 };

// `main` fills these in. The bad crew is the plain one, with negative charges for member 2.
static crewshare_Lot many_lots[MANY_LOTS];
static crewshare_Member bad_crew[2];

static const crewshare_Trip bad_trip = {.lots = {&plain_lot, 1, 0}, .crew = {bad_crew, 2, 0}};
static const crewshare_Trip huge_trip = {.lots = {many_lots, MANY_LOTS, 0},
                                         .crew = {plain_crew, 2, 0}};

static const char paid[] = "owner 200000, crew 150000 150000\n";
static const char refused[] = "refused: crew member 2 has negative personal charges\n";
static const char out_of_memory[] = "out of memory\n";

static bool prints(const crewshare_Trip *trip, size_t limit, const char *line) {
  crewshare_Loss loss = {0};
  printed[0] = '\0';
  settle_and_print(trip, &usual, &loss, limit);
  CHECK(blocks_held == 0);
  return strcmp(printed, line) == 0;
}

static void test_plenty_of_memory(void) {
  CHECK(prints(&plain_trip, 100 * MB, paid));
  CHECK(prints(&bad_trip, 100 * MB, refused));
}

static void test_trip_after_lack_of_memory(void) {
  CHECK(prints(&plain_trip, MB, paid));
  CHECK(prints(&huge_trip, MB, out_of_memory));
  CHECK(prints(&plain_trip, MB, paid));
}

// A trip that's brought a common loss of 1,000.00, with what it should print and carry.
typedef struct {
  crewshare_Trip trip;
  const char *line;
  int64_t carried;
} Case;

// The office gets the right answer, or else is told that memory ran out and keeps its loss. Either
// way it holds no memory afterward, and settles its next trip. Returns whether it got the answer.
static bool is_answered(const Case *asked, size_t limit, long allocations) {
  crewshare_Loss loss = {.common = 100000};
  printed[0] = '\0';
  allocations_left = allocations;
  settle_and_print(&asked->trip, &usual, &loss, limit);
  allocations_left = LONG_MAX;

  bool has_answer = strcmp(printed, out_of_memory) != 0;
  if (has_answer) CHECK(strcmp(printed, asked->line) == 0);
  CHECK(loss.common == (has_answer ? asked->carried : 100000) && loss.crew == 0);
  CHECK(blocks_held == 0);
  CHECK(prints(&plain_trip, MB, paid));
  return has_answer;
}

// Memory runs out at each allocation in turn, and then at each limit, until there's enough.
static void test_every_lack_of_memory(void) {
  crewshare_Lot mixed = plain_lot;
  mixed.mixed = (crewshare_MixOrNone){true, {.first = 1, .last = 4}};
  crewshare_LogEntry logbook[] = {{.day = 1, .weight = 1}, {.day = 3, .weight = 1}};
  const Case cases[] = {
      {plain_trip, "owner 160000, crew 120000 120000\n", 0},
      {{.lots = {&mixed, 1, 0}, .crew = {plain_crew, 2, 0}, .logbook = {logbook, 2, 0}},
       "owner 160000, crew 120000 120000\n", 0},
      {{.lots = {many_lots, 1000, 0}, .crew = {plain_crew, 2, 0}},
       "owner 160000, crew 120000 120000\n", 0},
      {{.crew = {plain_crew, 2, 0}}, "owner 0, crew 0 0\n", 100000},
      {bad_trip, refused, 100000},

      // This is refused before anything is allocated, so it's the reason that runs out of memory.
      {{.corrections = {&(crewshare_Correction){.lot = 9}, 1, 0}},
       "refused: a correction names lot 9, which wasn't sold\n", 100000},
  };

  for (size_t i = 0; i < sizeof cases / sizeof *cases; i++) {
    long allocations = 0;
    while (!is_answered(&cases[i], 0, allocations)) CHECK(++allocations < 1000);

    size_t limit = 1;
    while (!is_answered(&cases[i], limit, LONG_MAX)) CHECK((limit += 8) < MB);
    CHECK(allocations > 0 && limit > 1);
  }
}

// README.md says what becomes of the answers that the office holds when a call is stopped.
static void test_held_answers(void) {
  crewshare_Loss loss = {0};
  crewshare_Heap own = {0}, shared = {.limit = MB};
  crewshare_SettlementOrProblem bare = crewshare_settle(&plain_trip, &usual, &loss), kept;
  CHECK(crewshare_TRY(&own, kept = crewshare_settle(&plain_trip, &usual, &loss)) ==
        crewshare_RETURNED);
  const long blocks_kept = blocks_held;

  CHECK(crewshare_TRY(&shared, crewshare_settle(&plain_trip, &usual, &loss)) == crewshare_RETURNED);
  CHECK(blocks_held > blocks_kept);
  CHECK(crewshare_TRY(&shared, crewshare_settle(&huge_trip, &usual, &loss)) ==
        crewshare_OUT_OF_MEMORY);
  CHECK(blocks_held == blocks_kept);
  CHECK(crewshare_TRY(&shared, crewshare_settle(&plain_trip, &usual, &loss)) ==
        crewshare_HEAP_LOST);
  crewshare_free_heap(&shared);

  CHECK(bare.ok.crew.data[1].payout == 150000 && kept.ok.crew.data[1].payout == 150000);
  crewshare_drop_Settlement(&bare.ok);
  crewshare_free_heap(&own);
  CHECK(blocks_held == 0);
  CHECK(crewshare_TRY(&own, crewshare_settle(&plain_trip, &usual, &loss)) == crewshare_HEAP_LOST);
}

int main(void) {
  static const crewshare_Allocator counted = {allocate, allocate_zeros, resize, release};
  crewshare_use_allocator(&counted);
  memcpy(bad_crew, plain_crew, sizeof bad_crew);
  bad_crew[1].personal_charges = -1;
  for (int i = 0; i < MANY_LOTS; i++) {
    many_lots[i] = (crewshare_Lot){.id = i, .caught_on = 1, .weight = 1000, .price_per_kg = 500};
  }

  test_plenty_of_memory();
  test_trip_after_lack_of_memory();
  test_every_lack_of_memory();
  test_held_answers();
  puts("The guarded office's tests passed.");
}
