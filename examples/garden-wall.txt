Wall    Courses  Built height  Cuts
street       24      1,800 mm    62
side         14      1,050 mm    14

The walls take 1,664 bricks and 635.1 liters of mortar.

  Bricks          1,748 with waste: 5 packs of 400 at 310.00       1,550.00
  Cement          209.6 kg with waste: 9 packs of 25 kg at 6.50       58.50
  Sand            1,048 kg with waste: 2 packs of 850 kg at 55.00    110.00
Materials                                                          1,718.50

  Laying          1,668 bricks at 600.00 per 1,000                 1,000.80
  Above 1,500 mm  208 bricks at 100.00 per 1,000                      20.80
  Openings        2 at 25.00                                          50.00
  Corners         1 at 30.00                                          30.00
Labor                                                              1,101.60

Total                                                              2,820.10
