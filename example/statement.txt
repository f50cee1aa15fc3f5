Supplemental settlement: The Tempest

                                    Signed     Revised     Change
Takings after allowed expenses   38,000.00   34,430.00  -3,570.00
Share at 70%                     26,600.00   24,101.00  -2,499.00
Surviving guarantee              25,000.00   30,000.00   5,000.00
Payment basis                        share   guarantee
Attendance                             895         902          7

Lantern Players
  Fee                            26,600.00   30,000.00   3,400.00
  Attendance bonuses                  0.00    1,000.00   1,000.00
  Company's payout               26,600.00   31,000.00   4,400.00

Harbor Arts Center
  Takings                        48,000.00   45,250.00  -2,750.00
  Allowed expenses              -10,000.00  -10,820.00    -820.00
  Expenses above their caps           0.00     -600.00    -600.00
  Late expenses                       0.00     -240.50    -240.50
  Company's payout              -26,600.00  -31,000.00  -4,400.00
  Venue's share                  11,400.00    2,589.50  -8,810.50

Revised expenses       Cap    Billed   Allowed  Above cap    Late
  stagehands      6,000.00  6,600.00  6,000.00     600.00    0.00
  marketing       4,000.00  3,740.50  3,500.00       0.00  240.50
  ticketing           none  1,320.00  1,320.00       0.00    0.00

Harbor Arts Center pays Lantern Players 4,400.00.
