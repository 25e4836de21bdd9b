ncols 72
nrows 44
xllcorner 500000
yllcorner 4100000
cellsize 25
NODATA_value -9999
102 102 102 102 102 102 102 102 102 103 103 103 103 103 103 103 103 103 103 103 103 103 103 103 103 103 103 103 103 103 103 103 103 103 104 104 104 104 104 104 104 104 104 104 104 104 104 104 104 104 900 105 105 105 105 105 105 105 105 105 105 105 105 105 106 106 106 106 106 106 106 106
102 102 102 102 102 102 102 102 102 103 103 103 103 103 103 103 103 103 103 103 103 103 103 103 103 103 103 103 103 103 103 103 103 103 104 104 104 104 104 104 104 104 104 104 104 104 104 104 104 104 900 105 105 105 105 105 105 105 105 105 105 105 105 105 106 106 106 106 106 106 106 106
102 102 102 102 102 102 102 102 102 103 103 103 103 103 103 103 103 103 103 103 103 103 103 103 103 103 103 103 103 103 103 103 103 103 104 104 104 104 104 104 104 104 104 104 104 104 104 104 104 104 900 105 105 105 105 105 105 105 105 105 105 105 105 105 106 106 106 106 106 106 106 106
102 102 102 102 102 102 102 102 102 103 103 103 103 103 103 103 103 103 103 103 103 103 103 103 103 103 103 103 103 103 103 103 103 103 104 104 104 104 104 104 104 104 104 104 104 104 104 104 104 104 900 105 105 105 105 105 105 105 105 105 105 105 105 105 106 106 106 106 106 106 106 106
102 102 102 102 102 102 102 102 102 103 103 103 103 103 103 103 103 103 103 103 103 103 103 103 103 103 103 103 103 103 103 103 103 103 104 104 104 104 104 104 104 104 104 104 104 104 104 104 104 104 900 105 105 105 105 105 105 105 105 105 105 105 105 105 106 106 106 106 106 106 106 106
102 102 102 102 102 102 102 102 102 103 103 103 103 103 103 103 103 103 103 103 103 103 103 103 103 103 103 103 103 103 103 103 103 103 104 104 104 104 104 104 104 104 104 104 104 104 104 104 104 104 900 105 105 105 105 105 105 105 105 105 105 105 105 105 106 106 106 106 106 106 106 106
102 102 102 102 102 102 102 102 102 103 103 103 103 103 103 103 103 103 103 103 103 103 103 103 103 103 103 103 103 103 103 103 103 103 104 104 104 104 104 104 104 104 104 104 104 104 104 104 104 104 900 105 105 105 105 105 105 105 105 105 105 105 105 105 106 106 106 106 106 106 106 106
102 102 102 102 102 102 102 102 102 103 103 103 103 103 103 103 103 103 103 103 103 103 103 103 103 103 103 103 103 103 103 103 103 103 104 104 104 104 104 104 104 104 104 104 104 104 104 104 104 104 900 105 105 105 105 105 105 105 105 105 105 105 105 105 106 106 106 106 106 106 106 106
102 102 102 102 102 102 102 102 102 103 103 103 103 103 103 103 103 103 103 103 103 103 103 103 103 103 103 103 103 103 103 103 103 103 104 104 104 104 104 104 104 104 104 104 104 104 104 104 104 104 900 105 105 105 105 105 105 105 105 105 105 105 105 105 106 106 106 106 106 106 106 106
102 102 102 102 102 102 102 102 102 103 103 103 103 103 103 103 103 103 103 103 103 103 103 103 103 103 103 103 103 103 103 103 103 103 104 104 104 104 104 104 104 104 104 104 104 104 104 104 104 104 900 105 105 105 105 105 105 105 105 105 105 105 105 105 106 106 106 106 106 106 106 106
102 102 102 102 102 102 102 102 102 103 103 103 103 103 103 103 103 103 103 103 103 103 103 103 103 103 103 103 103 103 103 103 103 103 104 104 104 104 104 104 104 104 104 104 104 104 104 104 104 104 900 105 105 105 105 105 105 105 105 105 105 105 105 105 106 106 106 106 106 106 106 106
102 102 102 102 102 102 102 102 102 108 108 108 108 108 108 108 109 109 109 109 109 109 109 109 109 111 111 111 111 111 111 111 111 111 111 111 113 113 113 113 113 113 113 113 113 113 113 113 113 113 900 117 117 117 117 117 117 117 117 117 117 117 117 117 106 106 106 106 106 106 106 106
102 102 102 102 102 102 102 102 102 108 108 108 108 108 108 108 109 109 109 109 109 109 109 109 109 111 111 111 111 111 111 111 111 111 111 111 113 113 113 113 113 113 113 113 113 113 113 113 113 113 900 117 117 117 117 117 117 117 117 117 117 117 117 117 106 106 106 106 106 106 106 106
102 102 102 102 102 102 102 102 102 108 108 108 108 108 108 108 109 109 109 109 109 109 109 109 109 111 111 111 111 111 111 111 111 111 111 111 113 113 113 113 113 113 113 113 113 113 113 113 113 113 900 117 117 117 117 117 117 117 117 117 117 117 117 117 106 106 106 106 106 106 106 106
102 102 102 102 102 102 102 102 102 108 108 108 108 108 108 108 109 109 109 109 109 109 109 109 109 111 111 111 111 111 111 111 111 111 111 111 113 113 113 113 113 113 113 113 113 113 113 113 113 113 900 117 117 117 117 117 117 117 117 117 117 117 117 117 106 106 106 106 106 106 106 106
102 102 102 102 102 102 102 102 102 108 108 108 108 108 108 108 109 109 109 109 109 109 109 109 109 111 111 111 111 111 111 111 111 111 111 111 113 113 113 113 113 113 113 113 113 113 113 113 113 113 900 117 117 117 117 117 117 117 117 117 117 117 117 117 106 106 106 106 106 106 106 106
102 102 102 102 102 102 102 102 102 108 108 108 108 108 108 108 109 109 109 109 109 109 109 109 109 111 111 111 111 111 111 111 111 111 111 111 113 113 113 113 113 113 113 113 113 113 113 113 113 113 900 117 117 117 117 117 117 117 117 117 117 117 117 117 106 106 106 106 106 106 106 106
102 102 102 102 102 102 102 102 102 108 108 108 108 108 108 108 109 109 109 109 109 109 109 109 109 111 111 111 111 111 111 111 111 111 111 111 113 113 113 113 113 113 113 113 113 113 113 113 113 113 900 115 115 115 115 115 115 116 116 116 116 116 116 116 106 106 106 106 106 106 106 106
102 102 102 102 102 102 102 102 102 108 108 108 108 108 108 108 109 109 109 109 109 109 109 109 109 110 110 110 110 110 110 110 112 112 112 112 112 112 112 112 114 114 114 114 114 114 114 114 114 114 900 115 115 115 115 115 115 116 116 116 116 116 116 116 106 106 106 106 106 106 106 106
102 102 102 102 102 102 102 102 102 108 108 108 108 108 108 108 109 109 109 109 109 109 109 109 109 110 110 110 110 110 110 110 112 112 112 112 112 112 112 112 114 114 114 114 114 114 114 114 114 114 900 115 115 115 115 115 115 116 116 116 116 116 116 116 106 106 106 106 106 106 106 106
102 102 102 102 102 102 102 102 102 108 108 108 108 108 108 108 109 109 109 109 109 109 109 109 109 110 110 110 110 110 110 110 112 112 112 112 112 112 112 112 114 114 114 114 114 114 114 114 114 114 900 115 115 115 115 115 115 116 116 116 116 116 116 116 106 106 106 106 106 106 106 106
102 102 102 102 102 102 102 102 102 108 108 108 108 108 108 108 109 109 109 109 109 109 109 109 109 110 110 110 110 110 110 110 112 112 112 112 112 112 112 112 114 114 114 114 114 114 114 114 114 114 900 115 115 115 115 115 115 116 116 116 116 116 116 116 106 106 106 106 106 106 106 106
102 102 102 102 102 102 102 102 102 108 108 108 108 108 108 108 109 109 109 109 109 109 109 109 109 110 110 110 110 110 110 110 112 112 112 112 112 112 112 112 114 114 114 114 114 114 114 114 114 114 900 115 115 115 115 115 115 116 116 116 116 116 116 116 106 106 106 106 106 106 106 106
102 102 102 102 102 102 102 102 102 108 108 108 108 108 108 108 109 109 109 109 109 109 109 109 109 110 110 110 110 110 110 110 112 112 112 112 112 112 112 112 114 114 114 114 114 114 114 114 114 114 900 115 115 115 115 115 115 116 116 116 116 116 116 116 106 106 106 106 106 106 106 106
102 102 102 102 102 102 102 102 102 108 108 108 108 108 108 108 109 109 109 109 109 109 109 109 109 110 110 110 110 110 110 110 112 112 112 112 112 112 112 112 114 114 114 114 114 114 114 114 114 114 900 115 115 115 115 115 115 116 116 116 116 116 116 116 106 106 106 106 106 106 106 106
102 102 102 102 102 102 102 102 102 108 108 108 108 108 108 108 109 109 109 109 109 109 109 109 109 110 110 110 110 110 110 110 112 112 112 112 112 112 112 112 114 114 114 114 114 114 114 114 114 114 900 115 115 115 115 115 115 116 116 116 116 116 116 116 106 106 106 106 106 106 106 106
101 101 101 101 101 101 101 101 101 118 118 118 118 118 118 118 118 118 118 118 118 118 118 118 118 118 118 118 119 119 119 119 119 119 119 119 119 119 119 119 119 119 119 119 119 119 119 119 119 119 900 120 120 120 120 120 120 120 120 120 120 120 120 120 107 107 107 107 107 107 107 107
101 101 101 101 101 101 101 101 101 118 118 118 118 118 118 118 118 118 118 118 118 118 118 118 118 118 118 118 119 119 119 119 119 119 119 119 119 119 119 119 119 119 119 119 119 119 119 119 119 119 900 120 120 120 120 120 120 120 120 120 120 120 120 120 107 107 107 107 107 107 107 107
101 101 101 101 101 101 101 101 101 118 118 118 118 118 118 118 118 118 118 118 118 118 118 118 118 118 118 118 119 119 119 119 119 119 119 119 119 119 119 119 119 119 119 119 119 119 119 119 119 119 900 120 120 120 120 120 120 120 120 120 120 120 120 120 107 107 107 107 107 107 107 107
101 101 101 101 101 101 101 101 101 118 118 118 118 118 118 118 118 118 118 118 118 118 118 118 118 118 118 118 119 119 119 119 119 119 119 119 119 119 119 119 119 119 119 119 119 119 119 119 119 119 900 120 120 120 120 120 120 120 120 120 120 120 120 120 107 107 107 107 107 107 107 107
900 900 101 101 101 101 101 101 101 118 118 118 118 118 118 118 118 118 118 118 118 118 118 118 118 118 118 118 119 119 119 119 119 119 119 119 119 119 119 119 119 119 119 119 119 119 119 119 119 119 900 120 120 120 120 120 120 120 120 120 120 120 120 120 107 107 107 107 107 107 107 900
101 101 900 900 900 101 101 101 101 118 118 118 118 118 118 118 118 118 118 118 118 118 118 118 118 118 118 118 119 119 119 119 119 119 119 119 119 119 119 119 119 119 119 119 119 119 119 119 119 119 900 120 120 120 120 120 120 120 120 120 120 120 120 120 107 107 107 107 900 900 900 107
101 101 101 101 101 900 900 900 900 118 118 118 118 118 118 118 118 118 118 118 118 118 118 118 118 118 118 118 119 119 119 119 119 119 119 119 119 119 119 119 119 119 119 119 119 119 119 119 119 119 900 120 120 120 120 120 120 120 120 120 120 120 120 120 900 900 900 900 107 107 107 107
101 101 101 101 101 101 101 101 101 900 900 900 900 118 118 118 118 118 118 118 118 118 118 118 118 118 118 118 119 119 119 119 119 119 119 119 119 119 119 119 119 119 119 119 119 119 119 119 119 119 900 120 120 120 120 120 120 120 120 120 120 900 900 900 107 107 107 107 107 107 107 107
101 101 101 101 101 101 101 101 101 118 118 118 118 900 900 900 900 118 118 118 118 118 118 118 118 118 118 118 119 119 119 119 119 119 119 119 119 119 119 119 119 119 119 119 119 119 119 119 119 119 900 120 120 120 120 120 900 900 900 900 900 120 120 120 107 107 107 107 107 107 107 107
101 101 101 101 101 101 101 101 101 118 118 118 118 118 118 118 118 900 900 900 900 118 118 118 118 118 118 118 119 119 119 119 119 119 119 119 119 119 119 119 119 119 119 119 119 119 119 119 119 119 900 120 900 900 900 900 120 120 120 120 120 120 120 120 107 107 107 107 107 107 107 107
101 101 101 101 101 101 101 101 101 118 118 118 118 118 118 118 118 118 118 118 118 900 900 900 900 900 900 900 119 119 119 119 119 119 119 119 119 119 119 119 119 119 119 119 119 900 900 900 900 900 900 900 120 120 120 120 120 120 120 120 120 120 120 120 107 107 107 107 107 107 107 107
101 101 101 101 101 101 101 101 101 118 118 118 118 118 118 118 118 118 118 118 118 118 118 118 118 118 118 118 900 900 900 900 900 900 900 900 900 900 900 900 900 900 900 900 900 119 119 119 119 119 900 120 120 120 120 120 120 120 120 120 120 120 120 120 107 107 107 107 107 107 107 107
101 101 101 101 101 101 101 101 101 118 118 118 118 118 118 118 118 118 118 118 118 118 118 118 118 118 118 118 119 119 119 119 119 119 119 119 119 119 119 119 119 119 119 119 119 119 119 119 119 119 900 120 120 120 120 120 120 120 120 120 120 120 120 120 107 107 107 107 107 107 107 107
101 101 101 101 101 101 101 101 101 118 118 118 118 118 118 118 118 118 118 118 118 118 118 118 118 118 118 118 119 119 119 119 119 119 119 119 119 119 119 119 119 119 119 119 119 119 119 119 119 119 900 120 120 120 120 120 120 120 120 120 120 120 120 120 107 107 107 107 107 107 107 107
101 101 101 101 101 101 101 101 101 118 118 118 118 118 118 118 118 118 118 118 118 118 118 118 118 118 118 118 119 119 119 119 119 119 119 119 119 119 119 119 119 119 119 119 119 119 119 119 119 119 900 120 120 120 120 120 120 120 120 120 120 120 120 120 107 107 107 107 107 107 107 107
101 101 101 101 101 101 101 101 101 118 118 118 118 118 118 118 118 118 118 118 118 118 118 118 118 118 118 118 119 119 119 119 119 119 119 119 119 119 119 119 119 119 119 119 119 119 119 119 119 119 900 120 120 120 120 120 120 120 120 120 120 120 120 120 107 107 107 107 107 107 107 107
101 101 101 101 101 101 101 101 101 118 118 118 118 118 118 118 118 118 118 118 118 118 118 118 118 118 118 118 119 119 119 119 119 119 119 119 119 119 119 119 119 119 119 119 119 119 119 119 119 119 900 120 120 120 120 120 120 120 120 120 120 120 120 120 107 107 107 107 107 107 107 107
101 101 101 101 101 101 101 101 101 118 118 118 118 118 118 118 118 118 118 118 118 118 118 118 118 118 118 118 119 119 119 119 119 119 119 119 119 119 119 119 119 119 119 119 119 119 119 119 119 119 900 120 120 120 120 120 120 120 120 120 120 120 120 120 107 107 107 107 107 107 107 107
