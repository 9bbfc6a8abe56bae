bay,tier,rod_kn,twistlock_kn,corner_post_kn,end_racking_kn,side_racking_kn,weight_kg
02,82,230,250,848,150,125,90000
02,84,230,250,848,150,125,70000
02,86,230,250,848,150,125,45000
02,88,230,250,848,150,125,20000
22,82,245,250,848,150,125,140000
22,84,245,250,848,150,125,115000
22,86,245,250,848,150,125,90000
22,88,245,250,848,150,125,60000
22,90,245,250,848,150,125,30500
