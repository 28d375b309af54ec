Days 1 to 3
  Catch
    day 2                         1400.00
  Common account
    income                        1400.00
    - expenses                    2000.00
    + advanced by the owner        600.00
    = left to divide                 0.00
  Crew account
    income                           0.00
    - expenses                     150.00
    + advanced by the owner        150.00
    = left to divide                 0.00
  Owner
    share                            0.00
    - guaranteed minimums          270.00
    - advanced                     750.00
    = to pay in                   1020.00
  Ingrid, 3 days aboard
    catch while aboard            1400.00
    share                            0.00
    = payout                         0.00
  Tomas, 3 days aboard
    catch while aboard            1400.00
    share                            0.00
    + guaranteed minimum           270.00
    = payout                       270.00
  Loss carried
    common                         600.00
    crew                           150.00
Days 10 to 14
  Catch
    day 11                        9000.00
    day 12                        6000.00
    day 14                        5000.00
  Common account
    income                       20000.00
    - expenses                    3400.00
    - earlier losses               600.00
    = left to divide             16000.00
  Crew account
    income                        9600.00
    - expenses                     450.00
    - earlier losses               150.00
    = left to divide              9000.00
  Owner
    share                         6400.00
    - own expenses                1250.00
    - skipper's bonus              300.00
    - guaranteed minimums           25.00
    + crew's personal charges      200.00
    = payout                      5025.00
    earlier losses repaid          750.00
  Ingrid, 5 days aboard
    catch while aboard           20000.00
    share                         5175.00
    + skipper's bonus              300.00
    = payout                      5475.00
  Tomas, 5 days aboard
    catch while aboard           20000.00
    share                         3450.00
    - personal charges             200.00
    = payout                      3250.00
  Marek, 2 days aboard
    catch while aboard            5000.00
    share                          375.00
    + guaranteed minimum            25.00
    = payout                       400.00
  Loss carried
    common                           0.00
    crew                             0.00
Days 20 to 23
  Catch
    day 20                        4500.00
    day 21                        3450.00
    day 23                        4050.00
  Common account
    income                       12000.00
    - expenses                    2000.00
    = left to divide             10000.00
  Crew account
    income                        6000.00
    = left to divide              6000.00
  Owner
    share                         4000.00
    = payout                      4000.00
  Ingrid, 4 days aboard
    catch while aboard           12000.00
    share                         3397.50
    = payout                      3397.50
  Tomas, 4 days aboard
    catch while aboard           12000.00
    share                         2265.00
    = payout                      2265.00
  Marek, 2 days aboard
    catch while aboard            4050.00
    share                          337.50
    = payout                       337.50
  Loss carried
    common                           0.00
    crew                             0.00
