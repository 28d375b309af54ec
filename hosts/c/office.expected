Days 10 to 14
  Common account
    income                       20000.00
    - expenses                    3400.00
    = left to divide             16600.00
  Crew account
    income                        9960.00
    - expenses                     450.00
    = left to divide              9510.00
  Owner
    share                         6640.00
    - own expenses                1250.00
    = payout                      5390.00
  Ingrid
    catch while aboard           20000.00
    share                         5468.25
    = payout                      5468.25
  Tomas
    catch while aboard           20000.00
    share                         3645.50
    = payout                      3645.50
  Marek
    catch while aboard            5000.00
    share                          396.25
    = payout                       396.25
