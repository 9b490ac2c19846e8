Wall    Courses  Built height
street       24      1,800 mm
side         14      1,050 mm
