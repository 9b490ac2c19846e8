Wall    Courses  Built height
street       24      1,800 mm
side         14      1,050 mm

The walls take 1,888 bricks and 720.6 liters of mortar.
