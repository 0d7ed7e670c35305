0,-1.7,3.5,6
2000,3.6,1.4,6
4000,2.0,1.8,6
6000,-0.3,-0.3,6
8000,-4.4,-1.7,6
10000,-1.1,-4.2,6
12000,2.7,-2.9,6
14000,7.3,-7.9,6
16000,14.8,-0.3,6
18000,38.3,-1.1,6
20000,57.6,-3.5,6
22000,76.1,-0.1,6
24000,93.7,-7.5,6
26000,117.6,-7.1,6
28000,142.5,-9.4,6
30000,161.4,-10.5,6
32000,183.7,-12.0,6
34000,200.9,-5.0,6
36000,221.6,-3.6,6
38000,240.4,-5.0,6
40000,256.0,134.5,6
42000,282.4,135.2,6
44000,302.1,136.3,6
46000,323.2,2.5,6
48000,343.4,-2.1,6
50000,361.7,-4.8,6
52000,382.4,-2.7,6
54000,407.4,-3.1,6
56000,422.2,-1.3,6
58000,445.4,-2.7,6
60000,463.7,-4.7,6
62000,484.4,-4.6,6
64000,502.0,-4.9,6
66000,519.9,-5.9,6
68000,539.2,-3.7,6
70000,556.9,-6.8,6
72000,577.6,-5.6,6
74000,589.8,-3.6,6
76000,598.2,-3.5,6
78000,598.6,0.4,6
80000,601.2,-1.8,6
82000,601.6,-6.3,6
84000,601.6,-4.3,6
86000,602.1,-1.4,6
88000,600.0,-1.6,6
90000,601.0,-3.0,6
92000,607.1,-6.3,6
94000,601.2,-1.5,6
96000,598.6,-5.2,6
98000,599.7,-1.1,6
100000,379.1,-2.8,6
102000,604.2,-5.1,6
104000,605.0,-3.6,6
106000,600.8,-4.8,6
108000,598.1,-2.2,6
110000,596.0,1.9,6
112000,595.4,1.2,6
114000,603.3,2.0,6
116000,597.4,0.4,6
118000,600.8,5.8,6
120000,599.8,3.7,6
122000,600.9,4.3,6
124000,604.7,4.3,6
126000,600.4,6.1,6
128000,601.6,4.6,6
130000,601.6,1.9,6
132000,600.6,5.9,6
134000,603.4,-0.1,6
136000,598.2,2.9,6
138000,598.2,3.9,6
140000,599.7,3.8,6
142000,597.6,5.5,6
144000,597.6,14.4,6
146000,597.3,22.5,6
148000,599.8,39.1,6
150000,602.4,62.5,6
152000,602.0,82.4,6
154000,605.5,101.9,6
156000,601.5,119.4,6
158000,604.7,141.6,6
160000,604.2,159.6,6
162000,605.7,178.4,6
164000,601.8,198.3,6
204000,599.0,600.7,6
206000,598.6,617.3,6
208000,600.2,641.3,6
210000,600.9,658.7,6
212000,598.5,681.8,6
214000,598.2,698.7,6
216000,602.1,723.5,6
218000,601.3,739.8,6
220000,599.0,761.3,6
222000,598.3,777.6,6
224000,599.5,786.3,6
226000,598.7,791.4,6
228000,596.9,794.5,6
230000,599.2,798.4,6
232000,598.9,801.8,6
234000,597.8,796.5,6
236000,601.8,800.4,6
238000,598.9,795.7,6
240000,599.4,798.5,6
