Supplemental settlement: The Tempest

                                    Signed     Revised     Change
Takings after allowed expenses   38,000.00   34,430.00  -3,570.00
Share at 70%                     26,600.00   24,101.00  -2,499.00
Surviving guarantee              25,000.00   30,000.00   5,000.00
Payment basis                        share   guarantee
Attendance                             895         902          7

Lantern Players
  Fee                            26,600.00   30,000.00   3,400.00
  Attendance bonuses                  0.00    1,000.00   1,000.00
  Company's payout               26,600.00   31,000.00   4,400.00

Harbor Arts Center
  Takings                        48,000.00   45,250.00  -2,750.00
  Allowed expenses              -10,000.00  -10,820.00    -820.00
  Expenses above their caps           0.00     -600.00    -600.00
  Late expenses                       0.00     -240.50    -240.50
  Company's payout              -26,600.00  -31,000.00  -4,400.00
  Venue's share                  11,400.00    2,589.50  -8,810.50

Revised expenses       Cap    Billed   Allowed  Above cap    Late
  stagehands      6,000.00  6,600.00  6,000.00     600.00    0.00
  marketing       4,000.00  3,740.50  3,500.00       0.00  240.50
  ticketing           none  1,320.00  1,320.00       0.00    0.00

Revised performances      Sales    Refunds    Takings  Attendance  Cancellation
  fri                 20,000.00       0.00  20,000.00         402          none
  sat                 25,500.00     500.00  25,000.00         500          none
  sun                 15,000.00  14,750.00     250.00           0         venue

Revised bills    Category   Submitted    Billed   Allowed  Above cap    Late
  radio         marketing  2026-03-02  3,500.00  3,500.00       0.00    0.00
  crew         stagehands  2026-03-08  5,000.00  5,000.00       0.00    0.00
  fees          ticketing  2026-03-08  1,320.00  1,320.00       0.00    0.00
  overtime     stagehands  2026-03-20  1,600.00  1,000.00     600.00    0.00
  posters       marketing  2026-04-02    240.50      0.00       0.00  240.50

Corrections                                      Takings      Bills    Company      Venue      Basis
  As signed                                    48,000.00  10,000.00  26,600.00  11,400.00      share
  1. sun: refunds 12,000.00 to 14,750.00       -2,750.00       0.00  -1,600.00  -1,150.00  guarantee
  2. sun: cancellation force_majeure to venue       0.00       0.00   5,000.00  -5,000.00  guarantee
     guarantee 25,000.00 to 30,000.00
  3. fri: attendance 395 to 402                     0.00       0.00   1,000.00  -1,000.00  guarantee
     bonuses 0.00 to 1,000.00
  4. overtime: new bill 1,600.00                    0.00   1,600.00       0.00  -1,600.00  guarantee
     above cap 0.00 to 600.00
  5. posters: new bill 240.50                       0.00     240.50       0.00    -240.50  guarantee
     late 0.00 to 240.50
  6. fees: bill 1,500.00 to 1,320.00                0.00    -180.00       0.00     180.00  guarantee
  Revised                                      45,250.00  11,660.50  31,000.00   2,589.50  guarantee

Harbor Arts Center pays Lantern Players 4,400.00.
