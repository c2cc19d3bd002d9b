grave,dug_depth_cm,tenure_start,tenure_end,burial_count
A1,240,1988-03-14,2063-03-13,1
A2,240,2015-04-17,2065-04-16,1
A3,210,1952-09-01,perpetual,2
A4,240,1970-06-01,2020-05-31,1
A5,210,2024-11-05,2074-11-04,0
B1,180,1979-02-12,2054-02-11,1
B2,,1995-08-30,2045-08-29,1
