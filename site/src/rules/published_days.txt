1 | muggy | -11,-14 -48,52 -69,16 3,-91 76,-17 52,-71 36,64 81,32 0,111 -78,-28 | pumice_green 5/5/6 -11205,-16402 | gull_quay 7/3/9 5044,-21141 | great_kettle 8/6/5 12555,-12057 | saltmarsh 3/5/6 -23772,952 | windlass 9/3/5 20107,9813
2 | mild | -9,-12 7,63 -79,39 -70,-23 45,-91 -14,-101 64,79 98,-44 93,16 -56,106 | pumice_green 7/4/9 -15482,-16554 | gull_quay 8/5/5 3116,-20879 | saltmarsh 4/6/3 -19957,-166 | lantern_head 3/5/8 -18118,9514 | windlass 10/2/5 18135,7148
3 | crisp | -15,-4 -66,24 9,83 74,-40 -10,-80 53,-89 -45,-52 61,62 94,25 -43,72 | gull_quay 6/8/8 3310,-23364 | great_kettle 10/6/7 13687,-8161 | saltmarsh 2/3/8 -19975,-3716 | little_kettle 10/4/5 15447,-5967 | lantern_head 3/4/9 -18475,14221
4 | dry | -1,-12 46,-75 -76,-23 -52,77 83,-37 50,75 70,25 -2,104 -64,-88 -80,34 | pumice_green 4/6/4 -13098,-12642 | gull_quay 2/5/6 5056,-22664 | little_kettle 7/6/8 17080,-4832 | lantern_head 10/2/5 -16313,10580 | windlass 8/6/7 15596,10983
5 | parched | 12,-3 60,19 49,-66 -46,-63 -44,46 -80,-34 -6,89 -74,22 52,70 -2,-111 | pumice_green 10/5/5 -13334,-13271 | gull_quay 5/2/8 4514,-23040 | great_kettle 3/6/3 11620,-13787 | saltmarsh 8/4/2 -20141,-5498 | lantern_head 9/2/6 -18914,14376
6 | muggy | 4,12 -54,47 65,55 77,-1 -31,-80 56,-44 -77,-49 -112,2 30,-95 -22,99 | pumice_green 8/8/9 -11502,-14756 | gull_quay 7/2/4 3138,-21467 | great_kettle 6/4/4 14581,-9671 | little_kettle 6/6/6 15126,-8326 | windlass 4/3/5 13079,11167
7 | mild | -17,5 43,-64 -65,-24 -47,73 10,96 -41,-53 95,31 67,76 1,-91 109,-53 | gull_quay 2/3/9 3395,-21545 | great_kettle 10/7/1 12159,-9097 | saltmarsh 6/5/6 -21274,-3132 | little_kettle 10/6/9 21010,-7829 | lantern_head 5/2/5 -16580,8924
8 | crisp | 16,-10 41,-73 9,65 42,46 -73,40 -30,58 -80,-16 -22,-108 -56,-61 112,20 | pumice_green 9/8/3 -17132,-13642 | gull_quay 2/5/5 6269,-20729 | great_kettle 3/3/9 12715,-12515 | little_kettle 4/6/8 17774,-3626 | lantern_head 7/4/5 -14282,9187
9 | dry | -10,-14 -83,-24 -5,70 5,-62 52,-61 82,33 49,69 74,-14 -79,14 -62,81 | pumice_green 2/9/4 -13597,-12564 | gull_quay 6/4/9 4179,-20253 | great_kettle 8/8/5 15782,-8965 | saltmarsh 3/4/8 -22620,-1790 | little_kettle 8/6/3 16099,-8351
10 | parched | -18,-9 21,60 -65,47 13,-63 -81,5 -34,-74 80,-57 105,2 73,48 -25,96 | pumice_green 7/8/5 -13966,-18202 | gull_quay 8/4/1 2749,-19196 | saltmarsh 5/5/7 -25200,-453 | lantern_head 3/3/9 -16525,14260 | windlass 10/2/5 17696,11848
11 | muggy | -5,13 -57,-48 61,62 -82,38 23,84 92,12 73,-51 -13,-82 42,-82 -89,-1 | pumice_green 2/4/7 -14300,-14598 | gull_quay 10/3/4 2981,-21493 | great_kettle 9/7/8 16950,-13018 | windlass 7/4/7 15882,12172 | ashby 6/5/9 2390,23668
12 | mild | 14,-5 0,89 47,-73 76,22 -1,-99 -95,-25 -75,34 -48,74 -60,-67 65,68 | pumice_green 9/8/2 -15054,-12377 | gull_quay 6/5/7 5591,-22948 | great_kettle 5/8/3 11824,-14486 | saltmarsh 8/2/9 -24229,-1970 | little_kettle 4/4/5 19249,-2701
13 | crisp | 7,-17 64,6 -60,-63 -66,37 -26,56 59,60 75,-47 7,102 -117,-10 -13,-106 | pumice_green 4/3/9 -14287,-16576 | gull_quay 3/5/8 80,-22376 | great_kettle 2/4/7 11018,-10158 | saltmarsh 5/2/6 -18897,-3817 | lantern_head 9/3/6 -14699,15639
14 | dry | 4,-11 74,-3 45,43 -24,-90 -63,-2 -61,-42 -33,74 -65,50 67,-54 16,80 | pumice_green 9/1/5 -15691,-16221 | gull_quay 5/2/8 5596,-22278 | great_kettle 2/4/6 11162,-10483 | saltmarsh 8/4/6 -22903,-4690 | little_kettle 3/6/6 17262,-3518
15 | parched | 15,-13 14,-56 42,70 72,-8 -64,-28 -67,6 -37,-95 -67,60 -25,110 107,49 | pumice_green 8/6/7 -14917,-18767 | gull_quay 2/4/7 3070,-21162 | great_kettle 5/3/6 11981,-14597 | saltmarsh 9/5/6 -19803,-1227 | ashby 10/2/5 -537,21305
16 | muggy | -10,7 -17,-81 59,-32 -58,-11 -44,84 -49,-53 21,87 73,78 90,5 54,-100 | pumice_green 5/6/9 -15737,-16168 | gull_quay 3/5/5 2189,-24101 | great_kettle 10/6/6 13461,-11527 | saltmarsh 7/1/5 -23966,-2889 | windlass 9/2/5 17562,13221
17 | mild | 18,7 -16,79 24,61 -60,-28 53,-47 99,-18 6,-81 -52,-100 -82,11 -79,84 | pumice_green 10/6/5 -14028,-11051 | gull_quay 8/7/1 3459,-19514 | great_kettle 7/6/3 11654,-10800 | little_kettle 7/7/9 19147,-8994 | ashby 3/5/7 2228,18631
18 | crisp | -13,15 -60,17 -4,56 40,72 57,-59 97,-15 3,-96 -101,-37 -68,-95 89,46 | gull_quay 10/5/3 2603,-20524 | great_kettle 7/4/4 15096,-9945 | little_kettle 7/6/7 15531,-7413 | lantern_head 3/4/8 -18334,9891 | windlass 6/6/7 15066,7467
19 | dry | 4,14 -56,-35 -77,-4 -19,77 85,53 54,-40 100,-7 34,-94 -28,-101 -98,63 | pumice_green 2/3/8 -13664,-12459 | gull_quay 9/8/3 6500,-21194 | great_kettle 8/6/8 15688,-12659 | saltmarsh 4/6/3 -19697,-2052 | lantern_head 5/4/8 -15955,12359
20 | parched | 11,8 38,-76 -77,52 15,56 64,-2 -34,95 -105,-5 -24,-98 -61,-58 102,-55 | pumice_green 10/8/8 -13467,-17457 | gull_quay 2/3/6 6587,-20564 | saltmarsh 8/5/6 -19594,-3216 | lantern_head 7/5/8 -17460,14804 | ashby 6/2/7 1080,21107
21 | muggy | 11,-4 64,31 -6,62 60,-62 -51,-78 -73,-26 -98,32 -56,78 52,92 15,-95 | pumice_green 7/6/5 -14042,-13837 | gull_quay 6/6/8 439,-20434 | saltmarsh 8/7/7 -22109,-3416 | little_kettle 4/5/5 16988,-3757 | lantern_head 9/5/8 -17810,13622
22 | mild | -13,-15 -76,-12 35,-55 72,8 56,-26 55,58 14,74 -44,99 -94,40 -13,-106 | pumice_green 2/5/5 -16156,-12176 | gull_quay 4/4/7 331,-22003 | great_kettle 6/6/4 13423,-13746 | little_kettle 7/7/6 17106,-5050 | windlass 8/6/8 14069,11363
23 | crisp | 10,-6 60,60 18,-55 -76,-59 -12,-68 -68,46 -32,100 97,14 25,110 -116,-11 | gull_quay 4/2/9 626,-22251 | saltmarsh 7/3/5 -20192,-3797 | little_kettle 3/3/8 16388,-8019 | lantern_head 10/5/8 -18175,13803 | ashby 9/3/8 3452,23490
24 | dry | -1,-15 -3,62 53,68 38,-55 64,-24 -68,-79 -98,-19 -84,26 -58,88 99,28 | pumice_green 8/6/8 -16626,-12794 | great_kettle 6/6/9 14263,-14075 | saltmarsh 9/7/3 -18840,-2168 | little_kettle 5/4/3 17451,-3434 | lantern_head 10/2/6 -13871,14761
25 | parched | -3,-18 46,-71 -30,56 -65,-66 -90,41 54,66 108,13 70,-28 9,87 -101,-20 | pumice_green 5/7/3 -17795,-14610 | gull_quay 2/5/6 4712,-23024 | great_kettle 8/4/7 13628,-10081 | saltmarsh 6/1/8 -24278,-4042 | windlass 9/3/5 16969,8028
26 | muggy | 5,12 -48,36 68,42 60,-7 28,-90 -49,-87 -67,-47 -18,82 -93,5 76,-60 | pumice_green 9/7/7 -17214,-15527 | gull_quay 6/4/1 4020,-19368 | great_kettle 5/3/4 15275,-9549 | little_kettle 5/5/8 18416,-8139 | windlass 4/3/7 14071,8538
27 | mild | -17,0 -46,-29 14,-60 77,-48 -73,57 -36,87 61,52 37,86 90,-7 -22,-85 | pumice_green 2/4/8 -15500,-13945 | gull_quay 4/6/2 356,-21974 | saltmarsh 6/1/8 -23732,-3640 | windlass 9/4/5 15540,14093 | ashby 8/3/6 1178,20277
28 | crisp | 9,-14 -71,-25 3,76 63,22 86,-35 -5,-65 -48,-60 57,81 -65,85 -108,48 | pumice_green 2/4/8 -15165,-16065 | gull_quay 7/6/3 1562,-19531 | great_kettle 8/3/8 16972,-11873 | little_kettle 5/2/6 16024,-3375 | lantern_head 10/4/9 -18772,14854
29 | dry | 16,5 54,71 35,-60 -8,-73 -55,-51 -68,26 -74,-13 2,106 94,-39 -61,88 | pumice_green 7/7/1 -11318,-15939 | gull_quay 5/6/3 2576,-20272 | saltmarsh 8/2/8 -26048,-2800 | little_kettle 3/4/8 18965,-4455 | lantern_head 10/2/5 -17904,12782
30 | parched | 11,-11 62,36 13,-66 -42,-66 -77,14 -78,-40 33,61 -10,81 96,-27 -77,90 | pumice_green 7/4/4 -13790,-18226 | gull_quay 4/5/6 5178,-25294 | great_kettle 3/6/6 11424,-14422 | saltmarsh 8/2/7 -21913,-2864 | lantern_head 10/3/5 -15239,9224
31 | muggy | -6,-13 -72,-43 -13,68 31,73 78,-12 -68,8 14,-93 83,-77 92,47 -77,77 | pumice_green 2/5/6 -15628,-17460 | gull_quay 8/5/5 3872,-20926 | great_kettle 9/7/6 14543,-13057 | saltmarsh 3/2/9 -24514,-5271 | lantern_head 4/3/9 -16513,10561
32 | mild | -12,13 -32,-59 -51,15 -5,57 34,60 63,-18 82,37 7,-112 -108,-38 67,-73 | pumice_green 3/3/2 -14453,-11871 | great_kettle 8/3/5 13481,-10696 | saltmarsh 4/4/8 -22816,-3121 | lantern_head 5/2/7 -16373,10542 | windlass 7/2/4 15000,11576
33 | crisp | -13,12 -73,-29 -56,4 49,-44 37,83 -7,75 76,31 104,-18 20,-115 -54,-98 | pumice_green 4/6/2 -11986,-13814 | great_kettle 9/5/3 15190,-9059 | little_kettle 9/5/8 19055,-7609 | lantern_head 6/3/9 -17460,13967 | ashby 7/2/9 1099,24261
34 | dry | -2,-20 -55,-58 -64,-5 48,43 -33,56 22,92 92,11 56,-91 81,-41 -86,48 | pumice_green 4/4/3 -11958,-13119 | great_kettle 9/7/6 14816,-9776 | saltmarsh 5/2/7 -25058,-4361 | little_kettle 8/1/6 21648,-4793 | lantern_head 6/3/5 -16674,10917
35 | parched | -13,-14 67,-36 -13,-74 -83,50 -89,-21 87,9 -40,98 8,79 55,-100 66,71 | pumice_green 5/8/1 -12718,-15410 | gull_quay 3/6/3 2297,-22448 | saltmarsh 7/1/9 -25319,-795 | lantern_head 8/3/4 -14524,9468 | windlass 10/2/5 15305,9984
36 | muggy | 2,-15 -28,-45 -54,-24 -67,14 40,86 75,-14 51,-59 68,39 -6,81 -65,75 | pumice_green 4/5/2 -18443,-15546 | gull_quay 7/2/6 3416,-20148 | great_kettle 8/4/4 11134,-10597 | saltmarsh 5/2/7 -25089,-4265 | windlass 9/2/5 17428,9496
37 | mild | 19,3 10,61 50,45 48,-31 -25,-88 -77,-62 -84,-10 -68,42 -38,75 32,-84 | pumice_green 10/6/1 -15748,-13021 | gull_quay 6/3/8 3177,-22412 | great_kettle 5/3/5 14759,-9918 | saltmarsh 9/7/5 -21849,-3316 | little_kettle 5/6/7 15294,-8350
38 | crisp | 4,11 -74,-11 -52,35 35,-77 62,53 -26,70 88,7 93,-65 -75,-54 -22,-86 | pumice_green 4/5/6 -17137,-14613 | gull_quay 10/6/9 1516,-25993 | saltmarsh 3/5/7 -24546,-1715 | little_kettle 8/4/7 20147,-3891 | lantern_head 6/2/7 -13259,9948
39 | dry | 8,14 74,39 -11,71 -60,6 -87,-51 -54,50 -43,-65 9,-89 71,-81 107,-21 | pumice_green 9/9/4 -12576,-16935 | gull_quay 10/6/1 830,-21915 | saltmarsh 7/6/4 -23857,721 | lantern_head 5/6/9 -15432,8941 | ashby 4/3/7 -3,17805
40 | parched | 7,-11 -62,-7 -15,-71 12,60 77,-33 83,14 -51,86 58,65 -71,41 -70,-74 | pumice_green 4/2/7 -14777,-14099 | gull_quay 5/2/7 1855,-21227 | great_kettle 6/3/4 14466,-15359 | windlass 8/4/6 15699,9383 | ashby 9/3/5 3039,19657
41 | muggy | 1,-12 -60,-31 -59,61 60,-69 70,-15 -55,-84 68,34 35,64 -9,99 -97,19 | pumice_green 2/9/6 -11286,-14467 | gull_quay 7/3/2 2400,-23511 | great_kettle 8/1/5 16855,-14218 | saltmarsh 3/5/6 -22084,-5268 | lantern_head 10/2/5 -17811,14361
42 | mild | 12,-12 -73,-49 78,-11 70,32 33,62 -69,72 -88,6 -29,-84 -32,106 30,-109 | pumice_green 2/5/5 -11797,-17369 | gull_quay 3/3/9 1080,-24565 | great_kettle 4/2/6 14927,-15795 | little_kettle 5/5/8 19599,-4932 | lantern_head 9/5/5 -16690,9637
43 | crisp | -11,-13 -57,-25 32,51 -58,12 5,75 57,-78 8,-85 84,-26 101,27 -53,66 | pumice_green 2/5/4 -11906,-13270 | gull_quay 8/6/8 5237,-22071 | great_kettle 9/8/2 11781,-13593 | little_kettle 10/3/9 20661,-5630 | lantern_head 5/2/3 -16309,8751
44 | dry | 14,-12 -22,-65 73,2 33,90 14,-63 -85,-48 -65,51 -98,1 -21,100 79,58 | pumice_green 8/6/2 -17142,-12378 | gull_quay 6/6/6 2481,-22852 | great_kettle 5/5/5 14210,-15458 | saltmarsh 9/7/6 -22215,-2148 | little_kettle 4/4/7 15759,-5744
45 | parched | -4,20 -31,-61 45,78 78,-17 -74,61 -75,12 -76,-42 61,-61 23,-111 75,44 | pumice_green 8/2/4 -16559,-12925 | gull_quay 10/4/2 2975,-19715 | saltmarsh 7/6/4 -19493,-1472 | little_kettle 4/2/8 17345,-3481 | lantern_head 6/2/8 -16927,13211
46 | muggy | -3,12 -41,29 54,49 -80,3 -17,-80 19,-63 75,4 -68,-47 92,-53 39,107 | pumice_green 6/5/8 -15532,-15758 | gull_quay 9/6/3 1142,-24657 | great_kettle 10/3/7 13661,-13502 | saltmarsh 5/3/8 -20834,-4811 | lantern_head 4/3/9 -18245,13181
47 | mild | -12,15 -26,-42 -77,19 -1,70 96,31 100,-24 32,61 50,-70 9,-85 -109,-47 | pumice_green 2/2/9 -11732,-14489 | gull_quay 10/4/1 2942,-20749 | great_kettle 9/7/4 16785,-10349 | little_kettle 9/8/8 21135,-9044 | windlass 7/4/3 13189,9618
48 | crisp | 19,-3 -30,-58 41,77 -57,-29 47,-45 73,48 -15,82 -78,71 -106,8 29,-97 | gull_quay 5/2/7 1890,-20508 | saltmarsh 10/2/5 -22895,-1617 | little_kettle 6/1/5 19326,-9155 | lantern_head 9/7/4 -14356,9115 | windlass 7/1/8 18138,13938
49 | dry | 5,19 44,39 68,-6 58,-43 -72,-54 -29,-93 -88,59 -30,99 -97,4 33,-81 | pumice_green 10/7/5 -14266,-15126 | gull_quay 6/7/1 3395,-19746 | great_kettle 5/6/7 15916,-14600 | saltmarsh 9/5/8 -24507,-3984 | little_kettle 4/6/3 17796,-6836
50 | parched | -6,-16 -9,49 -42,34 -67,-40 62,-59 9,-66 93,-11 44,88 71,40 -100,15 | pumice_green 5/4/6 -13388,-13202 | gull_quay 7/6/6 2200,-23653 | great_kettle 8/3/9 15579,-11950 | saltmarsh 4/5/8 -26099,-2514 | little_kettle 9/6/6 18503,-5429
51 | muggy | -7,12 8,73 -86,30 -8,-86 42,-76 -45,-52 84,23 83,-38 72,68 -79,-22 | pumice_green 5/6/8 -12478,-14732 | gull_quay 8/7/6 5577,-22913 | great_kettle 9/7/6 15009,-14005 | saltmarsh 4/4/6 -18592,-2605 | lantern_head 3/5/8 -18856,14662
52 | mild | 16,2 44,34 -31,75 27,-61 73,-42 -23,-65 -75,-53 -85,2 -100,55 25,77 | pumice_green 9/8/4 -17917,-13555 | gull_quay 7/6/8 4650,-25144 | great_kettle 6/8/5 11569,-14191 | saltmarsh 10/5/4 -20179,-3601 | little_kettle 5/5/7 20223,-5848
53 | crisp | -17,5 -58,68 -2,89 85,-18 60,30 63,-76 6,-102 -91,-39 -57,-90 43,70 | gull_quay 10/2/5 2226,-23848 | little_kettle 7/6/9 21411,-4478 | lantern_head 3/6/4 -12694,13216 | windlass 6/7/7 16724,9666 | ashby 4/3/8 -1350,22732
54 | dry | -15,-9 -56,7 -22,77 -22,-60 12,-68 60,-47 95,-7 83,48 -75,75 48,110 | pumice_green 5/6/3 -14536,-13963 | gull_quay 7/6/8 3629,-25846 | great_kettle 8/6/3 12857,-14558 | saltmarsh 4/5/8 -24986,-4886 | windlass 10/5/8 14290,13156
55 | parched | -11,-15 -75,27 -30,52 54,21 44,-63 2,-93 68,-28 58,79 4,115 -84,-19 | gull_quay 7/6/4 3432,-20061 | great_kettle 8/5/7 14355,-11030 | saltmarsh 2/2/9 -23345,-5141 | lantern_head 4/2/9 -17639,12358 | windlass 9/4/6 16475,9346
56 | muggy | 4,-18 50,-1 -78,-47 66,-44 76,49 19,68 -20,79 -88,3 -66,55 -25,-94 | gull_quay 4/5/5 3842,-24523 | great_kettle 5/3/1 11826,-14463 | saltmarsh 10/2/5 -23731,-979 | little_kettle 6/6/4 14895,-7612 | windlass 7/2/5 19487,11214
57 | mild | -3,-12 -54,37 -22,57 -63,-51 64,-35 33,-83 105,2 22,76 -99,-16 77,79 | gull_quay 7/6/8 5144,-21637 | great_kettle 8/3/8 14358,-9165 | saltmarsh 4/6/3 -18969,-4340 | little_kettle 8/2/5 17155,-8204 | windlass 10/2/5 14317,10106
58 | crisp | 14,-13 -71,-44 91,-13 29,56 86,47 -79,61 18,-96 -112,13 -45,-86 -27,95 | pumice_green 2/6/5 -10837,-16418 | gull_quay 3/4/7 3743,-21313 | great_kettle 7/2/6 15003,-9325 | saltmarsh 10/3/8 -24477,-3122 | little_kettle 5/7/7 20971,-3692
59 | dry | -14,2 -42,-68 -41,38 -9,83 37,64 80,-13 85,52 71,-80 -73,-33 20,-108 | pumice_green 3/6/4 -15250,-11768 | great_kettle 10/8/6 10803,-13703 | saltmarsh 4/7/8 -22016,954 | little_kettle 9/1/6 21563,-5448 | lantern_head 5/5/8 -16456,13473
60 | parched | -15,-5 48,-57 -73,22 -36,-57 -4,70 -51,54 50,67 108,-23 11,-87 98,30 | pumice_green 5/5/5 -14362,-12347 | gull_quay 2/3/9 5015,-22285 | saltmarsh 6/5/7 -25046,-4331 | little_kettle 10/5/6 18263,-6409 | lantern_head 7/2/5 -17060,12366
75 | parched | 12,9 -24,70 -46,-37 68,-39 17,76 97,14 -24,-98 31,-76 -105,-13 -84,44 | pumice_green 10/4/8 -14236,-16470 | gull_quay 9/5/9 3199,-23354 | great_kettle 7/3/3 12631,-10072 | little_kettle 7/4/9 17601,-7903 | windlass 6/6/8 18303,8910
100 | parched | 12,7 -20,73 68,-9 59,-44 -51,-38 -34,-83 -65,55 24,-84 -108,3 38,105 | pumice_green 7/2/2 -10556,-14664 | gull_quay 6/5/6 3408,-22165 | great_kettle 5/2/8 12782,-10468 | saltmarsh 10/2/5 -21299,-4140 | little_kettle 4/3/4 16063,-3903
101 | muggy | -19,6 55,70 -92,-16 -41,56 -51,-64 46,-88 -8,-80 71,23 98,-42 2,113 | pumice_green 6/5/4 -16292,-12636 | gull_quay 9/7/7 3231,-26056 | saltmarsh 5/6/3 -19508,-1814 | little_kettle 10/2/5 18001,-6621 | lantern_head 4/6/5 -16294,8782
256 | muggy | 4,19 -60,37 -44,-42 34,-78 84,-46 -67,-4 78,73 107,21 -39,99 -17,-99 | pumice_green 4/6/7 -14282,-18243 | gull_quay 5/3/3 780,-24141 | great_kettle 8/8/9 16550,-12715 | saltmarsh 3/4/8 -22804,-4867 | windlass 9/3/5 15378,9238
365 | parched | 18,3 33,-69 48,40 13,73 -66,34 -35,65 76,-35 -96,-6 -70,-55 -12,-80 | pumice_green 10/5/6 -15800,-12727 | great_kettle 3/5/6 14012,-12516 | saltmarsh 9/2/6 -24827,-1080 | windlass 7/5/7 13103,10718 | ashby 6/3/9 821,23756
1000 | parched | 4,14 -18,51 49,-27 48,46 63,8 -26,-77 25,-81 -75,-69 -94,56 -80,-9 | pumice_green 10/8/2 -11832,-15728 | gull_quay 8/7/2 4135,-20950 | great_kettle 7/8/2 10658,-13739 | little_kettle 6/4/8 21148,-4133 | windlass 4/3/7 13773,8739
1001 | muggy | -2,15 58,28 37,50 -84,20 -67,-27 -48,-68 47,-56 99,-30 -52,74 6,-108 | pumice_green 7/3/8 -14267,-15485 | gull_quay 8/3/6 6333,-21341 | saltmarsh 6/4/9 -23308,-2771 | lantern_head 5/2/7 -15150,10159 | windlass 3/4/7 15051,9580
10001 | muggy | 8,12 0,85 88,-17 -39,-56 -61,11 -49,53 -78,-36 8,-101 64,-89 99,32 | pumice_green 8/7/4 -16536,-12802 | gull_quay 10/6/4 3032,-20725 | saltmarsh 7/4/4 -21975,-522 | lantern_head 6/2/6 -14034,9917 | windlass 3/4/7 15508,7299
65537 | mild | -13,4 63,-9 -32,-68 -70,-33 -59,66 -9,65 55,86 97,39 56,-66 2,-89 | pumice_green 5/7/2 -13119,-11841 | gull_quay 3/4/6 675,-20627 | great_kettle 10/4/3 12096,-10962 | saltmarsh 6/4/8 -25643,-4021 | lantern_head 7/4/7 -14315,11404
1000003 | crisp | 16,9 7,-65 39,68 83,-18 -61,59 -9,64 -87,-42 49,-62 -111,15 -43,-72 | pumice_green 10/7/9 -17433,-13089 | gull_quay 2/3/8 2509,-20004 | great_kettle 4/6/3 14276,-8725 | saltmarsh 9/2/7 -24233,-3159 | little_kettle 4/5/6 21187,-9118
4294967297 | mild | -16,3 74,33 -34,-72 5,-94 -83,-36 -65,79 -11,101 107,-25 36,78 69,-70 | pumice_green 6/7/3 -15150,-17563 | gull_quay 4/6/5 1787,-26321 | great_kettle 10/4/8 13703,-9758 | saltmarsh 7/3/4 -23805,-3972 | little_kettle 10/3/5 16651,-8353
9007199254740993 | crisp | -13,14 81,30 78,-15 -77,-38 -99,18 -13,84 -50,-78 47,-61 18,-89 44,75 | gull_quay 10/2/8 5620,-21945 | great_kettle 4/3/7 11335,-9561 | saltmarsh 7/3/6 -19897,-5415 | little_kettle 3/5/4 17466,-3940 | lantern_head 6/1/6 -14556,14650
