site,date,depth
Cattail Flat,2024-05-01,-2
Cattail Flat,2024-05-02,-1.5
Cattail Flat,2024-05-03,0
Cattail Flat,2024-05-04,3.5
Cattail Flat,2024-05-05,8
Cattail Flat,2024-05-06,12.5
Cattail Flat,2024-05-07,17
Cattail Flat,2024-05-08,21
Cattail Flat,2024-05-09,24.5
Cattail Flat,2024-05-10,28
Cattail Flat,2024-05-11,30
Cattail Flat,2024-05-12,33.5
Cattail Flat,2024-05-13,37
Cattail Flat,2024-05-14,41
Oak Rise,2024-05-01,24
Oak Rise,2024-05-02,27.5
Oak Rise,2024-05-03,31
Oak Rise,2024-05-04,36
Oak Rise,2024-05-05,
Oak Rise,2024-05-06,
Oak Rise,2024-05-07,44
Oak Rise,2024-05-08,29
Oak Rise,2024-05-09,35
Oak Rise,2024-05-10,48
Oak Rise,2024-05-11,dry
Oak Rise,2024-05-12,dry
Oak Rise,2024-05-13,dry
Oak Rise,2024-05-14,dry
Sedge Meadow,2024-05-01,35
Sedge Meadow,2024-05-02,
Sedge Meadow,2024-05-03,32
Sedge Meadow,2024-05-04,22
Sedge Meadow,2024-05-05,18.5
Sedge Meadow,2024-05-06,20
Sedge Meadow,2024-05-09,25
Sedge Meadow,2024-05-10,27
Sedge Meadow,2024-05-11,29.5
Sedge Meadow,2024-05-12,34
Sedge Meadow,2024-05-14,40
