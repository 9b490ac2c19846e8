Wall    Courses  Built height  Cuts
street       24      1,800 mm    62
side         14      1,050 mm    14

The walls take 1,664 bricks and 635.1 liters of mortar.
