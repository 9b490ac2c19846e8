Wall   Courses  Built height  Cuts
left        36      2,700 mm    26
back        36      2,700 mm    42
right       36      2,700 mm    18

The walls take 1,454 bricks and 432.3 liters of mortar.

  Bricks          1,564 with waste: 4 packs of 500 at 425.00      1,700.00
  Ready mix       933.8 kg with waste: 47 packs of 20 kg at 5.25    246.75
Materials                                                         1,946.75

  Laying          1,470 bricks at 650.00 per 1,000                  955.50
  Above 1,500 mm  680 bricks at 90.00 per 1,000                      61.20
  Above 2,400 mm  196 bricks at 120.00 per 1,000                     23.52
  Openings        3 at 40.00                                        120.00
  Corners         2 at 45.00                                         90.00
Labor                                                             1,250.22

Total                                                             3,196.97
