sample,workshop,Al,Fe,Ca,K,Ti,Mn,Cr,Ni,Rb,Cs
HB-01,Harbour,7.71,4.27,8.89,1.79,0.423,888,167,70.3,80.4,3.81
HB-02,Harbour,8.83,4.73,10.4,2.11,0.521,903,156,78.5,98.1,3.94
HB-03,Harbour,8.02,4.34,11,2.18,0.451,729,170,72.7,91.6,3.09
HB-04,Harbour,8.01,4.42,15.7,2.08,0.472,784,159,91.4,94.1,3.94
HB-05,Harbour,8.01,4.53,9.26,2.34,0.45,983,164,94.6,91.3,4.27
HB-06,Harbour,8.45,4.48,10.3,1.97,0.467,947,187,81.7,97.7,3.97
HB-07,Harbour,8.39,4.49,9.62,1.99,0.457,984,190,95.9,104,4.21
HB-08,Harbour,8.6,4.74,13.4,2.13,0.463,1172,173,98.2,105,3.43
HB-09,Harbour,10,5.11,13,2.43,0.51,1036,195,111,115,4.39
HB-10,Harbour,8.69,4.94,12.8,2.22,0.461,890,180,97.8,114,3.62
HB-11,Harbour,8.36,4.34,7.51,2.18,0.501,1012,150,82.1,96.2,5.08
HB-12,Harbour,8.54,4.91,10.5,2.41,0.461,893,180,102,103,4.05
HB-13,Harbour,7.2,3.8,8.55,1.93,0.404,886,147,74.1,85.6,3.55
HB-14,Harbour,8.51,4.55,9.02,2.41,0.509,936,164,79.6,101,4.06
HB-15,Harbour,9.42,4.8,8.48,2.58,0.524,865,188,83,138,4.91
HB-16,Harbour,8.44,4.07,10.4,1.96,0.484,741,155,100,110,3.38
HK-01,Hill Kilns,8.49,4.38,2.42,2.72,0.448,511,84.6,48.5,149,9.31
HK-02,Hill Kilns,8.98,4.36,2.95,2.85,0.468,686,112,50.8,170,8.18
HK-03,Hill Kilns,8.7,4.32,2.5,2.69,0.455,611,95.8,42.9,165,7.8
HK-04,Hill Kilns,9.73,4.57,2.42,3.36,0.508,764,105,53.7,171,6.43
HK-05,Hill Kilns,9.27,4.62,2.98,3.39,0.546,745,88.7,46.2,138,8.22
HK-06,Hill Kilns,9.18,4.83,3.22,3.42,0.506,604,95.5,58,175,8.14
HK-07,Hill Kilns,9.22,4.71,2.98,3.08,0.486,603,116,50.2,159,7.88
HK-08,Hill Kilns,9.19,4.47,3.11,3.16,0.492,588,90.5,42.3,167,6.03
HK-09,Hill Kilns,8.76,4.39,3.01,3.27,0.498,619,91.9,45.6,164,7.48
HK-10,Hill Kilns,8.15,4.06,2.35,3.1,0.478,581,105,41,154,8.19
HK-11,Hill Kilns,7.88,4,3.1,3.06,0.438,653,86.9,41.1,137,6.99
HK-12,Hill Kilns,7.89,3.88,2.88,3.16,0.505,552,75.8,40.4,131,9.07
HK-13,Hill Kilns,9.18,4.99,3.35,2.91,0.511,644,102,49.2,158,8.44
HK-14,Hill Kilns,8.52,4.79,3.05,3.08,0.457,605,103,39.8,163,7.35
RQ-01,Red Quarry,8.37,6.12,4,1.79,0.639,1040,240,140,77.5,2.6
RQ-02,Red Quarry,8.98,5.71,3.76,2.12,0.649,1138,255,131,79.4,2.71
RQ-03,Red Quarry,8.07,6.2,3.2,1.62,0.605,973,242,124,78.7,2.33
RQ-04,Red Quarry,8.63,5.65,3.23,1.89,0.595,1186,272,103,75.6,2.66
RQ-05,Red Quarry,8.78,6.23,3.33,1.85,0.599,1172,279,127,79.3,2.47
RQ-06,Red Quarry,9.1,6.63,3.98,2.01,0.626,1272,248,133,82.7,3.09
RQ-07,Red Quarry,7.89,5.82,3.84,1.65,0.545,1170,223,129,75.6,2.53
RQ-08,Red Quarry,7.51,5.16,2.66,1.82,0.541,1460,237,110,73.6,2.89
RQ-09,Red Quarry,8.3,6.05,2.96,1.8,0.574,964,275,136,81.8,2.38
RQ-10,Red Quarry,7.38,5.21,2.38,1.58,0.489,979,229,117,73.4,2.4
RQ-11,Red Quarry,7.57,5.38,3.02,1.7,0.561,1237,189,124,75.1,3.26
RQ-12,Red Quarry,8.25,6.37,3.3,2.01,0.594,1158,267,134,82.7,<2.3
RQ-13,Red Quarry,8.69,6.05,3,1.86,0.616,1116,262,151,77.5,2.55
RQ-14,Red Quarry,7.16,5.08,2.63,1.53,0.562,966,225,142,72.4,<2.3
RQ-15,Red Quarry,8.17,6.57,2.91,1.77,0.563,1146,239,130,81.3,2.53
RB-01,River Bend,8.49,4.2,7.35,2.52,0.465,972,100,50.7,123,5.21
RB-02,River Bend,7.31,4.01,7.36,2.33,0.384,682,92.8,43.3,106,5.27
RB-03,River Bend,8.45,4.25,7.95,2.75,0.461,952,94.7,53.1,141,5.78
RB-04,River Bend,8.49,4.34,8.1,2.55,0.455,981,114,60,142,6.55
RB-05,River Bend,8.23,4.16,9.43,2.65,0.438,732,99.9,58.6,123,5.26
RB-06,River Bend,8.01,3.87,7.81,2.49,0.431,766,110,43.1,131,5.51
RB-07,River Bend,8.22,3.85,9.86,2.64,0.409,731,103,50.2,101,5.29
RB-08,River Bend,7.46,4.29,7.47,2.45,0.424,640,90.9,51.7,123,5.23
RB-09,River Bend,7.44,4.04,7.04,2.56,0.417,663,100,45.7,144,5.56
RB-10,River Bend,7.6,4.27,9.31,2.58,0.409,665,104,49.1,111,4.85
RB-11,River Bend,7.45,3.66,7.47,2.87,0.445,601,97.2,49.9,115,6.08
RB-12,River Bend,7.57,3.81,7.55,2.69,0.439,597,92.9,46.9,126,5.66
F1 jug handle,,8.63,4.2,11.4,2.23,0.492,828,173,84.2,95.2,4.14
F2 bowl rim,,9.01,4.31,2.24,3.06,0.539,648,82.3,44,164,9.95
F3 lamp,,8.86,6.38,3.25,1.89,0.623,1119,275,133,88.9,<2.3
F4 cup base,,8.26,4.09,6.7,2.64,0.464,660,115,52.4,130,5.65
F5 amphora toe,,7.84,3.94,10.1,1.9,0.738,361,148,101,94,3.32
F6 lid,,9.2,6.76,3.16,1.58,0.511,655,104,47.8,150,11.2
F7 tile,,8.68,5.13,5.03,2.08,0.636,1166,129,57.2,84.2,5.6
F8 flask,,6.06,4.26,17.2,1.18,0.399,1209,576,436,52.4,<2.3
