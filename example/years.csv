site,date,depth
Cattail Flat,2022-05-01,2
Cattail Flat,2022-05-02,4.5
Cattail Flat,2022-05-03,9
Cattail Flat,2022-05-04,14
Cattail Flat,2023-05-01,-1
Cattail Flat,2023-05-02,0
Cattail Flat,2023-05-03,3.5
Cattail Flat,2023-05-04,8
Cattail Flat,2024-05-01,10
Cattail Flat,2024-05-02,13
Cattail Flat,2024-05-03,11
Cattail Flat,2024-05-04,15.5
Sedge Meadow,2023-05-01,5
Sedge Meadow,2023-05-02,6.5
Sedge Meadow,2023-05-03,9
Sedge Meadow,2023-05-04,11
Sedge Meadow,2024-05-01,7
Sedge Meadow,2024-05-02,
Sedge Meadow,2024-05-03,10.5
Sedge Meadow,2024-05-04,16
