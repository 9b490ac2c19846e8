Wall   Courses  Built height  Cuts
left        36      2,700 mm    26
back        36      2,700 mm    42
right       36      2,700 mm    18

Inner leaf  Courses  Built height  Cuts
left             12      2,700 mm    23
back             12      2,700 mm    56
right            12      2,700 mm    18

The walls take 1,454 bricks, 221 blocks, 83 ties and 579.3 liters of mortar.

  Bricks          1,564 with waste: 4 packs of 500 at 425.00        1,700.00
  Blocks          233 with waste: 4 packs of 72 at 130.00             520.00
  Ties            92 with waste: 2 packs of 50 at 14.50                29.00
  Ready mix       1,251.3 kg with waste: 63 packs of 20 kg at 5.25    330.75
Materials                                                           2,579.75

  Laying          1,470 bricks at 650.00 per 1,000                    955.50
  Above 1,500 mm  680 bricks at 90.00 per 1,000                        61.20
  Above 2,400 mm  196 bricks at 120.00 per 1,000                       23.52
  Laying          224 blocks at 1,900.00 per 1,000                    425.60
  Above 1,500 mm  115 blocks at 300.00 per 1,000                       34.50
  Openings        3 at 40.00                                          120.00
  Corners         2 at 45.00                                           90.00
Labor                                                               1,710.32

Total                                                               4,290.07
