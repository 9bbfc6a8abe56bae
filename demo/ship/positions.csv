bay,row,bottom_tier,forward_m,starboard_m,above_keel_m,length_m
02,00,82,105.0,0.0,23.5,11.985
02,01,82,105.0,2.5,23.5,11.985
02,02,82,105.0,-2.5,23.5,11.985
22,00,82,32.0,0.0,22.0,11.985
22,01,82,32.0,2.5,22.0,11.985
22,02,82,32.0,-2.5,22.0,11.985
22,03,82,32.0,5.0,22.0,11.985
22,04,82,32.0,-5.0,22.0,11.985
