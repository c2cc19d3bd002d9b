grave,kind,date,depth_cm
A1,coffin,1988-03-18,240
A2,coffin,2015-04-20,240
A3,coffin,1952-09-04,210
A3,coffin,1974-12-10,150
A4,coffin,1970-06-05,240
B1,coffin,1979-02-15,210
B2,ashes,1995,60
