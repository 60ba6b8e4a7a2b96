Bill
  Hall                                               1,500.00
  Meals eaten                           92 x 65.00   5,980.00
  Meal shortfall                         9 x 65.00     585.00
  Upgrade: hundred-candle cake                         350.00
  Other food and drink                                 212.40
  Rooms on 2027-06-11                   7 x 129.00     903.00
  Room shortfall on 2027-06-11          2 x 129.00     258.00
  Rooms on 2027-06-12                  13 x 149.00   1,937.00
  Spending shortfall                                   698.60
  Tax on hall                   8.875% of 1,500.00     133.13
  Service on food                  22% of 7,127.40   1,568.03
  Tax on food                   8.875% of 8,695.43     771.72
  Tax on rooms                  14.75% of 3,098.00     456.96
  Total                                             15,353.84

Payments
  2027-01-15     2,000.00
  2027-05-20     3,000.00
  Paid           5,000.00
  Still to pay  10,353.84

Meals
  120 booked
  By 2027-04-12: 14 fewer in all, 14 released free (up to 18 allowed)
  By 2027-06-05: 25 fewer in all, 5 released free (up to 5 allowed)
  101 guaranteed, 92 used, 9 short

Rooms on 2027-06-11
  10 booked
  By 2027-05-12: 0 fewer in all, 0 released free (up to 2 allowed)
  10 guaranteed, 7 used, 1 resold, 2 short

Rooms on 2027-06-12
  20 booked
  By 2027-05-12: 6 fewer in all, 4 released free (up to 4 allowed)
  16 guaranteed, 13 used, 3 resold, 0 short

Spending
  Minimum                  13,000.00
  Charges that count       11,725.40
  Credit for resold rooms     576.00
  Shortfall                   698.60

Upgrades, each by itself
                      Price  Adds to the bill
  champagne toast    757.50            307.57
  prime rib        1,414.00          1,179.58
  late coffee bar    280.00             91.92
