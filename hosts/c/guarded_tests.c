// Tests an office that guards its calls with `settle_and_print`, from README.md's guarded.c.
#include "check.h"
#include "crewshare.h"

#include <string.h>

// The example prints one line for each trip, and here it goes to this in place of the screen.
static char printed[200];

#undef printf
#define printf(...) snprintf(printed + strlen(printed), sizeof printed - strlen(printed), __VA_ARGS__)
#define main readme_main
#include "guarded.c"
#undef main

enum { MB = 1000000, MANY_LOTS = 1000000 };

static crewshare_Lot lot = {.id = 1, .caught_on = 1, .weight = 1000000, .price_per_kg = 500};
static crewshare_Lot many_lots[MANY_LOTS];
static crewshare_Stint days = {.first = 1, .last = 4};
static crewshare_Member crew[] = {{.id = 1, .shares = 1, .stints = {&days, 1, 0}},
                                  {.id = 2, .shares = 1, .stints = {&days, 1, 0}}};
static crewshare_Member bad_crew[] = {
    {.id = 1, .shares = 1, .stints = {&days, 1, 0}},
    {.id = 2, .shares = 1, .stints = {&days, 1, 0}, .personal_charges = -1}};

static const crewshare_Agreement terms = {.owner_percent = 4000, .recovery_percent = 10000};
static const crewshare_Trip good_trip = {.lots = {&lot, 1, 0}, .crew = {crew, 2, 0}};
static const crewshare_Trip bad_trip = {.lots = {&lot, 1, 0}, .crew = {bad_crew, 2, 0}};
static const crewshare_Trip huge_trip = {.lots = {many_lots, MANY_LOTS, 0}, .crew = {crew, 2, 0}};

static const char paid[] = "owner 200000, crew 150000 150000\n";
static const char refused[] = "refused: crew member 2 has negative personal charges\n";
static const char out_of_memory[] = "out of memory\n";

static bool prints(const crewshare_Trip *trip, size_t limit, const char *line) {
  crewshare_Loss loss = {0};
  printed[0] = '\0';
  settle_and_print(trip, &terms, &loss, limit);
  return strcmp(printed, line) == 0;
}

static void test_plenty_of_memory(void) {
  CHECK(prints(&good_trip, 100 * MB, paid));
  CHECK(prints(&bad_trip, 100 * MB, refused));
}

static void test_trip_after_lack_of_memory(void) {
  CHECK(prints(&good_trip, MB, paid));
  CHECK(prints(&huge_trip, MB, out_of_memory));
  CHECK(prints(&good_trip, MB, paid));
}

int main(void) {
  for (int i = 0; i < MANY_LOTS; i++) {
    many_lots[i] = (crewshare_Lot){.id = i, .caught_on = 1, .weight = 1000, .price_per_kg = 500};
  }

  test_plenty_of_memory();
  test_trip_after_lack_of_memory();
  puts("The guarded office's tests passed.");
}
