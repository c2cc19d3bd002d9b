rule,value
coffin_height_cm,60
coffin_cover_cm,90
ashes_height_cm,30
ashes_cover_cm,45
rest_years,20
ashes_during_rest,yes
