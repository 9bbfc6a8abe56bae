bay,lashing,name,tier,casting,corner,anchor_starboard_m,anchor_up_m,stiffness_kn
02,deck,fore port lower,82,top,fore_port,1.2,0.0,68000
02,deck,fore port upper,84,bottom,fore_port,1.1,0.0,68000
02,deck,fore starboard lower,82,top,fore_starboard,-1.2,0.0,68000
02,deck,fore starboard upper,84,bottom,fore_starboard,-1.1,0.0,68000
02,deck,aft port lower,82,top,aft_port,1.2,0.0,68000
02,deck,aft port upper,84,bottom,aft_port,1.1,0.0,68000
02,deck,aft starboard lower,82,top,aft_starboard,-1.2,0.0,68000
02,deck,aft starboard upper,84,bottom,aft_starboard,-1.1,0.0,68000
22,deck,fore port lower,82,top,fore_port,1.2,0.0,68000
22,deck,fore port upper,84,bottom,fore_port,1.1,0.0,68000
22,deck,fore starboard lower,82,top,fore_starboard,-1.2,0.0,68000
22,deck,fore starboard upper,84,bottom,fore_starboard,-1.1,0.0,68000
22,deck,aft port lower,82,top,aft_port,1.2,0.0,68000
22,deck,aft port upper,84,bottom,aft_port,1.1,0.0,68000
22,deck,aft starboard lower,82,top,aft_starboard,-1.2,0.0,68000
22,deck,aft starboard upper,84,bottom,aft_starboard,-1.1,0.0,68000
22,bridge,fore port lower,84,top,fore_port,1.2,2.6,68000
22,bridge,fore port upper,86,bottom,fore_port,1.1,2.6,68000
22,bridge,fore starboard lower,84,top,fore_starboard,-1.2,2.6,68000
22,bridge,fore starboard upper,86,bottom,fore_starboard,-1.1,2.6,68000
22,bridge,aft port lower,84,top,aft_port,1.2,2.6,68000
22,bridge,aft port upper,86,bottom,aft_port,1.1,2.6,68000
22,bridge,aft starboard lower,84,top,aft_starboard,-1.2,2.6,68000
22,bridge,aft starboard upper,86,bottom,aft_starboard,-1.1,2.6,68000
