name,cows,width_m,height_m,fan_m3_per_s,mist_l_per_h,soak_l_per_h
North,400,30,4.5,280,6000,4000
South,250,24,4,140,3000,0
Old shed,90,18,3.5,25,300,900
