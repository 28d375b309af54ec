// The trip that the C tests start from. Its sales are 5,000.00, so on the usual terms the owner
// gets 2,000.00, and each of its two hands 1,500.00.
#include "crewshare.h"

static crewshare_Lot plain_lot = {.id = 1, .caught_on = 1, .weight = 1000000, .price_per_kg = 500};
static crewshare_Stint plain_days = {.first = 1, .last = 4};
static crewshare_Member plain_crew[] = {{.id = 1, .shares = 1, .stints = {&plain_days, 1, 0}},
                                        {.id = 2, .shares = 1, .stints = {&plain_days, 1, 0}}};

static const crewshare_Trip plain_trip = {.lots = {&plain_lot, 1, 0}, .crew = {plain_crew, 2, 0}};
static const crewshare_Agreement usual = {.owner_percent = 4000, .recovery_percent = 10000};
