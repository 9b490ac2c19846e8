Wall    Courses  Built height
street       24      1,800 mm
side         14      1,050 mm

The walls take 1,692 bricks and 645.8 liters of mortar.
