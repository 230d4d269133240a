mainland
69.6,141 68.9,136.5 69.6,133 70.5,128 69.4,125 69.8,122 68.9,115.5 67.8,115 67.7,111 66.8,107.8
68.2,108.3 68.9,106 67.8,102 67.8,98.5 68.4,97 67.3,95.6 68.8,94 70,96.5 71.9,95 70,91.8 68.5,90
69,88.5 67.3,87.3 69.8,85.3 69.3,81.7 67,81.5 66.2,84 66.4,86.3 65.2,87 64,88.5 63.5,90.7
62.6,92.1 61,94.1 59,94.8 58.7,93.1 57,92.4 57.2,90.8 56.2,87.6 55.3,85 55.1,82.3 53,82.2
51.3,80.3 51.4,78.9 52.6,78.6 54.6,79.6 55.4,77.6 56.6,76.5 58,77.1 58.7,78.5 60,77.3 60.8,78.1
62.4,77.8 62.3,73.8 61.1,71.5 61,69.6 59,69.4 58.2,67.6 58.8,66 60.4,64.6 58.4,62.6 56.5,61.3
55.3,60 54.6,57.5 53.5,55.9 52.1,55.7 51.4,57.3 50.2,60 50.2,66.4 49.3,67.5 48.2,69.7 46.9,71.1
48.2,68.9 49.2,66 48.8,64.2 48,65.9 47.8,64.6 46.3,64.4 45.7,62 47,60.6 45.9,59.8 45.2,61.2
44.5,63.7 43.5,65.5 44.2,66.2 45.5,64.4 45.1,67.1 45.7,67.8 47.1,67.8 47.4,69.2 45.4,70.8 45,71.5
45,74.8 44.1,76.5 43.7,79.3 42.9,79 42.6,81.2 42,83.1 43.3,81.8 45.1,81.5 44.6,80 45.9,80.8
46.5,84.5 47.9,85 48.8,86.6 48.8,88.2 48,89.6 48.6,93.5 49,95.2 49,100 49,105 49,110 49,115
49,119 49,123 50.3,125 51,127.6 52.6,128.6 54.3,130.4 56,130 56.8,131.9 58.6,133.6 59.8,135.5
59,137.5 60.3,139.2 60.3,141 65,141;

newfoundland
51.6,55.6 49.9,56.6 49.5,55.6 49.7,54.6 49.3,53.5 48.5,53.1 47.6,52.7 46.7,53.2 47.5,54.2
46.9,55.7 47.6,55.4 47.6,59.2 48.6,58.7 50.7,57.3;

prince-edward
47,64 46.5,63.5 46.45,62 46,62.6 46.6,64.3;

anticosti
49.9,64.4 49.7,62.7 49.1,61.7 49.3,63.3;

vancouver
50.8,128.4 50.2,125.6 49.1,123.9 48.35,123.5 48.9,125.6 50,127.6;

haida-gwaii
54.2,133.1 54.1,131.7 53,131.7 52,131 53.1,132.6;

baffin
73.7,85.5 73.6,80.5 72.6,76 71.4,71.5 70.3,68 69.2,66.8 68.4,67.5 66.7,61.4 65,63.6 66.3,67.3
64.7,65.3 62.8,64.6 63.7,68.5 61.9,66.1 62.8,70.8 64.3,73.8 64.3,77.8 65.4,77.5 65.5,74
67.2,72.4 68.6,74.8 70,78.5 69.9,82.5 70.3,87 71.2,89.5 73,89;

victoria
73.2,114.5 72.6,111 73,107.5 73.6,105.5 71,104.5 69.8,101 68.9,102.5 69.3,106.5 68.6,110
68.6,113.3 69.9,117.2 70.3,112.5 70.9,118.3 71.8,119;

banks
74.4,124.5 74.2,118 73.5,115.6 72.2,120 71.1,122.8 72,125.7;

prince-of-wales
73.9,100.5 73.8,97.5 72,96.6 71.3,98.8 72.8,102.5;

somerset
74.1,95 73.9,90.4 72.8,92.3 72.1,95;

southampton
65.9,85.3 64.7,82 63.8,80.3 63.9,83.2 63.1,85.3 63.7,87 64.5,86.2
