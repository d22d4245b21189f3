The Americas
-168,65.6 -164,66.6 -161,66.3 -166.5,68.4 -162,70.2 -156.5,71.3 -151,70.4 -143,70.1 -136,68.9
-129,70.2 -122,69.8 -115,68.5 -114,67.7 -108,67.5 -106,68.7 -98,67.8 -94,69 -96.5,70.3 -94.5,72
-91,69.4 -87.5,67.5 -85.5,69.8 -82,69.3 -81.5,67 -86,66.2 -88,64.2 -93,62 -94.7,59 -92.5,57
-88,56.4 -85,55.3 -82.3,55.1 -82,52.8 -79.7,51.1 -78.7,52.6 -79.6,54.6 -76.6,56.4 -78.5,58.7
-77.5,60.2 -78,62.4 -73.8,62.4 -69.6,61 -69.3,59 -67.5,58.3 -64.6,60.3 -61.5,56.5 -57.4,54.6
-55.7,52.2 -60,50.3 -66.4,50.2 -70.5,47.3 -65.3,49.2 -64.3,48.5 -65,47 -63,45.8 -60.5,47 -59.9,45.9
-65.5,43.5 -66,44.5 -64.5,45.4 -70,43.7 -70,41.7 -74,40.6 -75.9,37.2 -75.6,35.3 -80.8,32 -81.4,30.4
-80,26.8 -80.6,25.1 -82.7,27.6 -82.8,29.1 -84,30.1 -89,30.3 -89.4,29 -94,29.7 -97.3,27.8 -97.8,22.5
-95.9,18.8 -94.4,18.1 -91,19 -90.3,21 -86.9,21.5 -88.7,15.9 -84,15.8 -83.2,14.8 -83.8,11 -81.5,8.8
-79.4,9.6 -76.8,8.2 -75,11 -71.6,12.4 -68,10.6 -62,10.7 -57.2,6 -53,5.5 -51.2,4.1 -50,0.2 -44.5,-2
-40,-2.8 -35.4,-5.2 -35,-9 -38.9,-13.2 -39.3,-17.8 -42,-23 -45,-23.6 -48.5,-26 -48.8,-28.6
-53.7,-34.3 -56,-34.9 -58.3,-34 -56.7,-36.9 -58,-38.4 -62.2,-39 -62.6,-41 -65,-41 -63.7,-42.6
-65.5,-45 -67.5,-46 -65.8,-47.5 -69.1,-51 -68,-53.5 -65.2,-54.8 -68,-55.7 -72,-54.4 -75,-52 -75.5,-47
-73.5,-44 -74,-41 -73.5,-37.2 -71.6,-33 -70.3,-23 -70.3,-18.4 -76,-14.5 -79.5,-7.5 -81.3,-5 -79.9,-2.8
-80.9,-2 -80,0.8 -77.2,3.8 -77.9,7.2 -79.3,8.9 -80.5,7.2 -83.5,8.4 -85.7,10 -87.5,13 -91.5,14
-94.5,16.2 -96.6,15.7 -103.5,18.3 -105.6,20.3 -105.6,22.3 -109.3,25.8 -112.2,29 -113.1,31.2
-114.8,31.7 -114.4,29.8 -111.6,26.6 -109.4,23.3 -110,22.9 -112.2,24.8 -112.3,26 -115,27.8
-114.2,28.6 -115.7,29.8 -117.4,33.2 -120.6,34.6 -124.3,40.3 -123.9,46 -124.7,48.4 -127.8,50.7
-130.6,54.7 -134.5,57.5 -139.8,59.6 -147,60.9 -151.7,59.2 -151,61 -154,58.6 -158.4,56 -164.8,54.4
-158.5,57.2 -157.3,58.7 -162,58.7 -162.4,60 -166,61.5 -164.5,63.1 -161,63.6 -161.3,64.8 -166,64.5

Eurasia and Africa
-5.6,36 -6.6,37 -8.9,37 -9.5,38.8 -8.7,41 -9.2,43 -7.8,43.7 -1.7,43.4 -1.2,46 -4.7,48.4 -1.6,48.7
-1.8,49.7 1,49.9 1.8,51 4,51.8 4.9,53.1 8.7,53.8 8.1,56.6 10.5,57.7 10.8,56.3 9.7,55 11,54 14.2,53.9
18,54.8 19.7,54.4 21.2,55.3 21.6,57.4 24,57.1 23.4,59.2 30,59.9 28,60.5 22.8,59.9 21.3,60.8 21.2,62.7
25.3,65 22.3,65.8 21.3,64.4 17.7,62.6 17.1,61 18.8,60 16.8,58.6 15.9,56.1 13,55.4 10.6,59.4 8.3,58.2
5.7,58.6 5,62 10.4,64.4 14.8,68 19,70 25.5,71.1 31,70.3 32,69.6 40.8,67.6 41,66.5 38.4,66 33,66.7
35,64.4 37.3,63.9 37,65.1 40,64.7 39.8,65.5 44,66.2 43.6,68.5 46.4,66.8 53.7,68.8 59.5,68.5 61,69.8
68.4,68.2 66.8,70.9 70,73 72.7,72.6 72.6,68.5 74,68.5 74.8,72.5 81,72 80.6,73.6 87,74.5 93,76 100,76.3
104,77.7 107,76.6 113.5,75.9 110,74 118,73.5 123,73 127,73.6 131,70.8 133,71.8 139.5,71.5 140.5,72.8
149.5,72.2 153,70.9 159,70.8 161,69.5 168,69.6 170.5,70.1 178.6,69.4 185,67.2 190.2,66.1 187.2,64.3
181.3,66 178,64.6 179.3,62.4 174,61.7 170.3,59.9 163.6,59.9 162,58 163.2,56.5 160,53.2 156.8,51
155.6,55.5 156.9,57.7 163.6,61 164.3,62.5 160.2,60.6 159.3,61.8 156.7,61.4 154.5,59.2 142.5,59.2
135.2,54.7 139.8,54.1 141.4,53 140.1,48.4 135,43.4 131.5,43 127.5,39.5 129.4,36.8 129,35.1 126.4,34.4
126.7,37.3 124.8,38.1 125.2,39.6 121.3,38.8 121.8,41 117.6,38.8 119.2,37.2 120.8,37.8 122.5,37
119.2,34.9 121.9,31.5 121.7,28.5 118.7,24.6 115.9,22.8 110.6,21.2 110,20.3 109,21.7 106.8,20.8
105.7,19 108.9,15.3 109.2,11.7 105,8.6 105,10 102.6,12.2 100.1,13.4 99.2,10 100.4,7.3 103.3,5
104.2,1.3 101.4,2.8 100.1,6.3 98.3,8 98.6,12 97.3,17 94.3,16 94.3,18.3 91.5,22.7 87,21.4 86.5,20.1
80.2,15.6 79.8,10.4 77.5,8 74.6,13.8 72.7,19.5 72.6,21.4 70.5,20.8 66.5,25.4 61.5,25.1 57.4,25.7
56.5,27.1 54.5,26.5 51.5,27.9 50,30.1 48,30 50.2,26.2 51.5,26 51.7,24 54,24.1 56.3,26.2 56.9,24.2
59.8,22.4 57.7,19 52.3,15.8 45,12.8 43.5,12.7 42.6,16.7 39.1,21.3 38.4,23.8 34.8,28.2 32.5,29.8
35.6,23.5 37,21.5 37.5,18.7 39.3,15.8 43.2,12.3 43,11.5 44.5,10.4 51.1,12 50.8,9.8 47.7,4.2 41.5,-1.7
38.8,-6 40.5,-10.7 40.6,-15 34.7,-20 35.5,-24 32.7,-25.7 32.4,-28.7 27.5,-33.3 20,-34.8 18.3,-34
18.1,-31.6 15.2,-27 14.3,-22.2 11.7,-17.8 13.7,-11.5 12.2,-6 8.8,-1 9.6,3.6 8.4,4.7 5.9,4.3 4.4,6.3
-2,4.7 -4.5,5.2 -7.7,4.4 -12.9,7.9 -16.6,12.2 -17.5,14.7 -16.1,18 -17,21.3 -14.4,26.2 -9.7,29.9
-9.3,32.5 -6.8,34.1 -5.9,35.7 -2.2,35.1 1.5,36.6 10,37.3 11,36.8 10.2,34 15.2,32.3 19,30.3 20.2,32.2
22,32.9 29,30.9 31,31.6 34.3,31.3 36,34.7 36,36.8 32.6,36.1 30.6,36.8 27.6,36.7 26.2,39.5 29,41.1
33.5,42 38.4,40.9 41.6,41.6 40,43.4 36.8,45.2 39,47.2 35,46.2 36.3,45.1 33.8,44.4 32.6,45.4 33.4,46
30.8,46.5 27.7,42.6 28.8,41.2 24,40.8 22.7,40.4 24,37.8 22.5,36.5 19.4,40.3 19.5,41.8 13.2,45.7
12.3,44.7 15,42 18.4,40.1 16.8,40.4 17.1,39 15.8,37.9 15.6,40 11,42.5 8.9,44.4 6.5,43.1 3.2,43.2 3,41.8
0.8,41 -0.3,39.4 0.1,38.7 -2.1,36.7

Antarctica
-180,-78 -165,-78.5 -157,-77.2 -147,-76 -136,-74.6 -120,-74 -105,-75 -102,-72.4 -90,-73 -78,-73
-74,-70.5 -68.5,-69.5 -67,-67 -63,-64.7 -57.2,-63.3 -62,-66.3 -62,-70 -60.7,-74 -60,-75.5 -48,-77.8
-36,-78 -27,-75.8 -17,-73.2 -10,-71 0,-70.3 14,-69.8 27,-70.3 33.5,-68.7 38.6,-69.8 46,-67.6 54,-65.9
60,-67.4 69,-67.9 72,-69.8 79,-68.2 87,-66.6 97,-66 103,-65.6 109,-66.7 113,-65.9 120,-67 135,-66
145,-67 153,-68.6 162,-70.6 170.5,-71.6 164,-75 165,-77.6 180,-78 180,-90 -180,-90

Australia
114,-21.8 121,-19.6 123,-16.5 126,-14 129.6,-15 131,-12.2 136.8,-12.2 135.5,-15 140.6,-17.6 141.7,-15
142.5,-10.7 143.8,-14.3 145.3,-15 146.4,-19 150.7,-22.5 153.1,-25.3 153.6,-28.7 152.5,-32.5 150,-37.5
146.3,-39 144.8,-38.2 143.5,-38.8 140.6,-38 138.2,-35.2 137.8,-32.8 135.7,-34.9 134,-32.5 131.2,-31.5
126,-32.2 123.6,-33.9 120,-34 118,-35.1 115,-34.2 115.7,-31.7 113.4,-26

Greenland
-43.5,59.9 -48.3,60.9 -51.7,64 -53.8,67 -51,69.5 -54.6,70.6 -55.5,72.6 -58.6,75.5 -68.5,76.1 -73,78.2
-65.5,79.5 -66.5,80.6 -60,82 -45,82.5 -33,83.6 -21,82.5 -12,81.4 -19.5,78.8 -18.6,76.7 -20.6,73.6
-22,70.4 -26.5,68.6 -32,68.1 -35,66.2 -40,65.2 -42.6,62.5

Baffin Island
-89.5,72.5 -85,73.7 -77,73 -68.5,70.4 -67,68.4 -61.7,66.8 -64,65 -67.8,66.3 -64.7,63.2 -66,61.9
-72,63.7 -78,64.4 -73.8,65.6 -72.8,67.6 -78.5,70.1 -88,70.4

Victoria and Banks Islands
-125.5,72 -124,74.3 -117.5,74.2 -114,73 -105.5,73 -101,69.7 -106,69.1 -113.4,68.6 -117.4,70 -119,71.6
-123,71.1

Ellesmere and Devon Islands
-92,74.8 -80,74.6 -78,77 -75,79 -62,82.3 -72,83.1 -87,82 -96,80.3 -89,77.5 -96,76.8

Melville Island
-122,76.2 -116,77.5 -108,76.5 -98,76.6 -98,75 -112,74.4

Southampton Island
-87,63.6 -85.6,65.8 -80.3,63.7

Newfoundland
-59.3,47.7 -56,51.6 -56.3,49.8 -53.5,49.2 -52.8,46.7

Cuba
-84.9,21.9 -82,23.2 -78,22.3 -74.2,20.2 -77.7,19.9 -78.7,21.5 -82,22.4

Hispaniola
-74.4,18.4 -72.8,19.9 -70,19.7 -68.3,18.5 -71.4,17.7

Iceland
-24.2,65.5 -22.8,66.4 -20.7,65.7 -16,66.5 -13.6,65.1 -18.7,63.4 -22.6,63.9

Great Britain
-5.6,50.1 1.3,51.1 1.7,52.7 0,53.6 -2.6,56 -1.9,57.6 -4,57.6 -3.1,58.6 -5.1,58.6 -6,56.5 -4.9,54.8
-3,54 -4.6,53.2 -4.2,52.4 -5.2,51.8 -3.2,51.4

Ireland
-10,51.7 -6.4,52.2 -5.6,54.6 -7.6,55.2 -10,54 -9.2,52.9

Svalbard
11,79.7 17,80 27,80.1 21.5,78.7 24,77.7 19,77.8 16.7,76.6

Novaya Zemlya
51.6,71.6 55.7,75 61,76.2 68.5,76.8 58.5,74.3 55.5,72.3 57.3,70.6

Severnaya Zemlya
91.5,80.2 96,81.2 105,78.7 99.5,78

New Siberian Islands
137,75.3 139,76.1 150.5,75.1 140,74.7

Sicily
12.5,38 15.5,38.2 15.1,36.7

Sardinia
8.2,41 9.7,41 9.6,39.2 8.5,39

Madagascar
49.3,-12 50.4,-15.6 47.1,-25 45.2,-25.6 43.3,-22.3 44.4,-19.8 44.3,-16.3 47.5,-14.7

Sri Lanka
80,9.8 81.8,7.5 81.3,6.2 80,6

Sumatra
95.3,5.6 97.6,5.2 103.7,0 106,-3.1 105.7,-5.8 102.3,-4 98.7,1.7

Java
105.4,-6.8 106.3,-5.9 112.6,-6.9 115.5,-8.4 110,-8.1

Borneo
109,1.5 113,3.1 116.9,7 119.2,5.3 117.4,3.3 118.8,0.9 117.5,0.4 116,-3.9 110.3,-2.9

Sulawesi
119.4,-5.5 118.8,-2.8 120.4,1 125.1,1.6 123.7,0.3 120.3,0 120.9,-1.4 123.3,-0.7 121.6,-1.9 123,-4.6
120.6,-2.8

Timor
123.5,-10.3 125,-8.7 127.3,-8.4

New Guinea
131,-1.3 134,-0.8 135.2,-3.3 138,-1.6 144.6,-3.9 147.8,-6.2 147.2,-7.3 150.7,-10.5 147.7,-10.1
144.4,-7.6 142.6,-9.3 137.7,-8.3 138,-5.5 133,-4

Luzon
120.7,18.5 122.3,18.4 121.7,14.7 124,12.8 120.7,13.8 119.9,16.2

Mindanao
122,7.1 125.5,9.7 126.5,7.2 125.4,5.6 123.7,7.7

Taiwan
120.1,23.4 121.6,25.3 121.9,24.5 120.8,22

Hainan
108.7,19.3 110.9,20 109.6,18.2

Honshu and Kyushu
129.6,33.2 132.7,35.5 135.8,35.6 136.9,37.3 139,37.9 140.2,41.2 141.4,41.3 142,39.3 140.9,37.8
140.6,35.3 137,34.6 135.7,33.5 132.2,33 131.2,31.3 130.2,31.3

Hokkaido
140,41.7 140.3,43.2 141.4,43.4 141.9,45.5 145.6,43.3 143.2,42

Sakhalin
142,46 141.8,52.5 142.7,54.3 144.4,49 142.9,48.8 143.4,46.3

Tasmania
144.7,-40.7 148.2,-40.9 147.9,-43.2 146,-43.5

North Island
172.7,-34.5 176,-37.5 178.5,-37.7 175.3,-41.6 175,-40 173.8,-39.4 174.7,-37.4

South Island
172.8,-40.5 174.2,-41.7 172.9,-43.8 171.3,-44.5 169.4,-46.6 166.5,-45.9 170.6,-43

New Caledonia
164,-20.1 167.1,-22.2 166.3,-22.3

Fiji
177.3,-17.5 178.6,-17.4 178.6,-18.2 177.3,-18.2

Hawaii
-155.9,20.2 -154.8,19.5 -155.8,18.9

Kerguelen
68.9,-48.7 70.5,-49.3 68.8,-49.7

Falkland Islands
-61.1,-51.8 -58.4,-51.2 -57.8,-51.7 -59.6,-52.3
