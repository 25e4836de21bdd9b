parcel,owner
101,Okafor
102,Grid Company
103,Highfield Estate
104,Highfield Estate
105,Highfield Estate
106,Grid Company
107,Novak
108,Highfield Estate
109,Baptiste
110,Chen
111,Baptiste
112,Dahl
113,Eze
114,Farouk
115,Gill
116,Chen
117,Gill
118,Okafor
119,Riverside Farms
120,Novak
900,County Roads
