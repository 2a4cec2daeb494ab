# A made-up whale skull in millimeters, which has been bent, twisted and sheared.
v 45.9 -431.6 83.8
v 80.0 -418.0 82.6
v 103.1 -408.7 67.8
v 109.2 -406.3 43.3
v 96.4 -411.4 15.7
v 68.3 -422.7 -7.5
v 32.4 -437.0 -20.3
v -1.7 -450.7 -19.1
v -24.8 -459.9 -4.3
v -30.8 -462.3 20.2
v -18.1 -457.2 47.8
v 10.0 -446.0 71.0
v 44.4 -382.2 143.3
v 117.7 -352.9 142.2
v 168.0 -332.8 112.3
v 181.8 -327.3 61.5
v 155.4 -337.8 3.5
v 95.9 -361.6 -46.2
v 19.2 -392.3 -74.2
v -54.1 -421.6 -73.2
v -104.4 -441.8 -43.2
v -118.2 -447.3 7.5
v -91.8 -436.7 65.5
v -32.3 -412.9 115.2
v 34.5 -316.2 160.3
v 135.3 -275.9 163.7
v 205.8 -247.7 131.7
v 227.1 -239.2 72.8
v 193.4 -252.6 3.0
v 113.9 -284.5 -59.2
v 9.7 -326.1 -97.1
v -91.1 -366.5 -100.4
v -161.6 -394.7 -68.4
v -182.9 -403.2 -9.6
v -149.3 -389.7 60.3
v -69.7 -357.9 122.5
v 20.6 -241.8 131.2
v 117.0 -203.2 138.1
v 185.4 -175.9 112.9
v 207.4 -167.1 62.6
v 177.1 -179.2 0.5
v 102.7 -208.9 -56.8
v 4.1 -248.3 -93.8
v -92.3 -286.9 -100.6
v -160.6 -314.2 -75.5
v -182.6 -323.1 -25.2
v -152.4 -310.9 37.0
v -78.0 -281.2 94.2
v 10.3 -165.9 103.1
v 69.7 -142.1 105.8
v 111.9 -125.2 83.3
v 125.7 -119.7 41.6
v 107.3 -127.1 -8.1
v 61.7 -145.3 -52.5
v 1.1 -169.6 -79.7
v -58.3 -193.3 -82.4
v -100.5 -210.2 -59.9
v -114.3 -215.7 -18.2
v -95.9 -208.4 31.5
v -50.3 -190.1 75.9
v 3.9 -88.4 91.2
v 61.1 -65.6 96.1
v 102.4 -49.0 78.0
v 116.7 -43.3 41.9
v 100.2 -49.9 -2.6
v 57.4 -67.1 -43.6
v -0.4 -90.2 -70.1
v -57.6 -113.1 -75.0
v -98.9 -129.6 -57.0
v -113.3 -135.3 -20.9
v -96.8 -128.7 23.7
v -53.9 -111.6 64.7
v 0.6 -19.8 80.2
v 93.0 17.2 98.0
v 160.6 44.2 92.2
v 185.1 54.1 64.4
v 160.1 44.1 22.1
v 92.3 16.9 -23.5
v -0.3 -20.1 -60.1
v -92.7 -57.1 -77.9
v -160.3 -84.1 -72.1
v -184.9 -93.9 -44.4
v -159.9 -83.9 -2.0
v -92.0 -56.8 43.6
v -0.6 49.8 66.8
v 74.6 79.8 82.2
v 129.8 101.9 76.9
v 150.4 110.2 52.4
v 130.7 102.3 15.2
v 76.2 80.5 -24.7
v 1.3 50.5 -56.6
v -73.8 20.5 -72.0
v -129.1 -1.6 -66.7
v -149.6 -9.9 -42.1
v -130.0 -2.0 -4.9
v -75.4 19.8 34.9
v 1.0 130.4 52.3
v 48.8 149.5 61.5
v 84.3 163.7 54.5
v 98.0 169.2 33.1
v 86.3 164.5 3.1
v 52.3 150.9 -27.5
v 5.1 132.0 -50.5
v -42.7 112.9 -59.7
v -78.2 98.7 -52.7
v -92.0 93.2 -31.3
v -80.2 97.9 -1.3
v -46.2 111.5 29.3
v 6.1 222.5 40.8
v 40.5 236.2 47.5
v 66.5 246.6 40.8
v 77.0 250.8 22.6
v 69.4 247.8 -2.3
v 45.6 238.2 -27.2
v 11.9 224.8 -45.4
v -22.4 211.0 -52.1
v -48.4 200.6 -45.4
v -59.0 196.4 -27.2
v -51.3 199.5 -2.3
v -27.5 209.0 22.6
v 14.6 315.8 33.4
v 42.1 326.8 39.2
v 63.1 335.2 33.8
v 72.0 338.8 18.6
v 66.5 336.6 -2.2
v 48.0 329.2 -23.1
v 21.5 318.6 -38.6
v -6.0 307.6 -44.3
v -27.0 299.2 -39.0
v -36.0 295.6 -23.8
v -30.4 297.8 -3.0
v -11.9 305.2 18.0
v 26.3 410.5 28.9
v 49.8 419.9 34.5
v 68.0 427.2 30.7
v 76.0 430.4 18.3
v 71.7 428.7 0.8
v 56.2 422.5 -17.2
v 33.7 413.5 -30.9
v 10.2 404.1 -36.5
v -8.0 396.8 -32.7
v -16.0 393.6 -20.3
v -11.7 395.3 -2.8
v 3.8 401.5 15.2
v 37.8 485.1 25.3
v 55.2 492.1 29.8
v 68.9 497.6 26.8
v 75.2 500.1 17.3
v 72.3 498.9 3.8
v 61.1 494.4 -10.1
v 44.6 487.8 -20.6
v 27.1 480.8 -25.1
v 13.4 475.4 -22.1
v 7.2 472.9 -12.6
v 10.0 474.0 0.9
v 21.2 478.5 14.8
v 45.1 518.1 12.5
v 51.3 520.5 14.1
v 56.2 522.5 12.9
v 58.5 523.4 9.4
v 57.6 523.0 4.3
v 53.7 521.5 -0.8
v 47.9 519.1 -4.6
v 41.7 516.7 -6.2
v 36.8 514.7 -5.0
v 34.5 513.8 -1.5
v 35.4 514.2 3.6
v 39.3 515.7 8.7
f 1 2 14
f 1 14 13
f 2 3 15
f 2 15 14
f 3 4 16
f 3 16 15
f 4 5 17
f 4 17 16
f 5 6 18
f 5 18 17
f 6 7 19
f 6 19 18
f 7 8 20
f 7 20 19
f 8 9 21
f 8 21 20
f 9 10 22
f 9 22 21
f 10 11 23
f 10 23 22
f 11 12 24
f 11 24 23
f 12 1 13
f 12 13 24
f 13 14 26
f 13 26 25
f 14 15 27
f 14 27 26
f 15 16 28
f 15 28 27
f 16 17 29
f 16 29 28
f 17 18 30
f 17 30 29
f 18 19 31
f 18 31 30
f 19 20 32
f 19 32 31
f 20 21 33
f 20 33 32
f 21 22 34
f 21 34 33
f 22 23 35
f 22 35 34
f 23 24 36
f 23 36 35
f 24 13 25
f 24 25 36
f 25 26 38
f 25 38 37
f 26 27 39
f 26 39 38
f 27 28 40
f 27 40 39
f 28 29 41
f 28 41 40
f 29 30 42
f 29 42 41
f 30 31 43
f 30 43 42
f 31 32 44
f 31 44 43
f 32 33 45
f 32 45 44
f 33 34 46
f 33 46 45
f 34 35 47
f 34 47 46
f 35 36 48
f 35 48 47
f 36 25 37
f 36 37 48
f 37 38 50
f 37 50 49
f 38 39 51
f 38 51 50
f 39 40 52
f 39 52 51
f 40 41 53
f 40 53 52
f 41 42 54
f 41 54 53
f 42 43 55
f 42 55 54
f 43 44 56
f 43 56 55
f 44 45 57
f 44 57 56
f 45 46 58
f 45 58 57
f 46 47 59
f 46 59 58
f 47 48 60
f 47 60 59
f 48 37 49
f 48 49 60
f 49 50 62
f 49 62 61
f 50 51 63
f 50 63 62
f 51 52 64
f 51 64 63
f 52 53 65
f 52 65 64
f 53 54 66
f 53 66 65
f 54 55 67
f 54 67 66
f 55 56 68
f 55 68 67
f 56 57 69
f 56 69 68
f 57 58 70
f 57 70 69
f 58 59 71
f 58 71 70
f 59 60 72
f 59 72 71
f 60 49 61
f 60 61 72
f 61 62 74
f 61 74 73
f 62 63 75
f 62 75 74
f 63 64 76
f 63 76 75
f 64 65 77
f 64 77 76
f 65 66 78
f 65 78 77
f 66 67 79
f 66 79 78
f 67 68 80
f 67 80 79
f 68 69 81
f 68 81 80
f 69 70 82
f 69 82 81
f 70 71 83
f 70 83 82
f 71 72 84
f 71 84 83
f 72 61 73
f 72 73 84
f 73 74 86
f 73 86 85
f 74 75 87
f 74 87 86
f 75 76 88
f 75 88 87
f 76 77 89
f 76 89 88
f 77 78 90
f 77 90 89
f 78 79 91
f 78 91 90
f 79 80 92
f 79 92 91
f 80 81 93
f 80 93 92
f 81 82 94
f 81 94 93
f 82 83 95
f 82 95 94
f 83 84 96
f 83 96 95
f 84 73 85
f 84 85 96
f 85 86 98
f 85 98 97
f 86 87 99
f 86 99 98
f 87 88 100
f 87 100 99
f 88 89 101
f 88 101 100
f 89 90 102
f 89 102 101
f 90 91 103
f 90 103 102
f 91 92 104
f 91 104 103
f 92 93 105
f 92 105 104
f 93 94 106
f 93 106 105
f 94 95 107
f 94 107 106
f 95 96 108
f 95 108 107
f 96 85 97
f 96 97 108
f 97 98 110
f 97 110 109
f 98 99 111
f 98 111 110
f 99 100 112
f 99 112 111
f 100 101 113
f 100 113 112
f 101 102 114
f 101 114 113
f 102 103 115
f 102 115 114
f 103 104 116
f 103 116 115
f 104 105 117
f 104 117 116
f 105 106 118
f 105 118 117
f 106 107 119
f 106 119 118
f 107 108 120
f 107 120 119
f 108 97 109
f 108 109 120
f 109 110 122
f 109 122 121
f 110 111 123
f 110 123 122
f 111 112 124
f 111 124 123
f 112 113 125
f 112 125 124
f 113 114 126
f 113 126 125
f 114 115 127
f 114 127 126
f 115 116 128
f 115 128 127
f 116 117 129
f 116 129 128
f 117 118 130
f 117 130 129
f 118 119 131
f 118 131 130
f 119 120 132
f 119 132 131
f 120 109 121
f 120 121 132
f 121 122 134
f 121 134 133
f 122 123 135
f 122 135 134
f 123 124 136
f 123 136 135
f 124 125 137
f 124 137 136
f 125 126 138
f 125 138 137
f 126 127 139
f 126 139 138
f 127 128 140
f 127 140 139
f 128 129 141
f 128 141 140
f 129 130 142
f 129 142 141
f 130 131 143
f 130 143 142
f 131 132 144
f 131 144 143
f 132 121 133
f 132 133 144
f 133 134 146
f 133 146 145
f 134 135 147
f 134 147 146
f 135 136 148
f 135 148 147
f 136 137 149
f 136 149 148
f 137 138 150
f 137 150 149
f 138 139 151
f 138 151 150
f 139 140 152
f 139 152 151
f 140 141 153
f 140 153 152
f 141 142 154
f 141 154 153
f 142 143 155
f 142 155 154
f 143 144 156
f 143 156 155
f 144 133 145
f 144 145 156
f 145 146 158
f 145 158 157
f 146 147 159
f 146 159 158
f 147 148 160
f 147 160 159
f 148 149 161
f 148 161 160
f 149 150 162
f 149 162 161
f 150 151 163
f 150 163 162
f 151 152 164
f 151 164 163
f 152 153 165
f 152 165 164
f 153 154 166
f 153 166 165
f 154 155 167
f 154 167 166
f 155 156 168
f 155 168 167
f 156 145 157
f 156 157 168
