Wall    Courses  Built height
street       24      1,800 mm
side         14      1,050 mm

The walls take 1,664 bricks and 635.1 liters of mortar.
