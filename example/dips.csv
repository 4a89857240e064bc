site,date,depth
Willow Swale,2024-05-01 03:00,8
Willow Swale,2024-05-01 15:00,11
Willow Swale,2024-05-02 03:00,9
Willow Swale,2024-05-02 15:00,13
Willow Swale,2024-05-03 03:00,10
Willow Swale,2024-05-03 15:00,14
