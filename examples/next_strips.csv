sheet,ink,level,density
1,black,0,0.22
1,black,10,0.30
1,black,20,0.39
1,black,30,0.49
1,black,40,0.59
1,black,50,0.69
1,black,60,0.80
1,black,70,0.92
1,black,80,1.01
1,black,90,1.08
1,black,100,1.11
2,black,0,0.22
2,black,10,0.31
2,black,20,0.40
2,black,30,0.49
2,black,40,0.58
2,black,50,0.69
2,black,60,0.80
2,black,70,0.91
2,black,80,1.00
2,black,90,1.07
2,black,100,1.10
3,black,0,0.22
3,black,10,0.30
3,black,20,0.39
3,black,30,0.48
3,black,40,0.58
3,black,50,0.68
3,black,60,0.80
3,black,70,0.91
3,black,80,1.01
3,black,90,1.07
3,black,100,1.09
4,black,0,0.22
4,black,10,0.31
4,black,20,0.40
4,black,30,0.49
4,black,40,0.59
4,black,50,0.69
4,black,60,0.81
4,black,70,0.92
4,black,80,1.01
4,black,90,1.08
4,black,100,1.11
1,magenta,0,0.22
1,magenta,10,0.30
1,magenta,20,0.40
1,magenta,30,0.48
1,magenta,40,0.58
1,magenta,50,0.66
1,magenta,60,0.75
1,magenta,70,0.82
1,magenta,80,0.87
1,magenta,90,0.89
1,magenta,100,0.90
2,magenta,0,0.22
2,magenta,10,0.30
2,magenta,20,0.39
2,magenta,30,0.49
2,magenta,40,0.57
2,magenta,50,0.67
2,magenta,60,0.75
2,magenta,70,0.82
2,magenta,80,0.87
2,magenta,90,0.90
2,magenta,100,0.91
3,magenta,0,0.22
3,magenta,10,0.31
3,magenta,20,0.39
3,magenta,30,0.48
3,magenta,40,0.57
3,magenta,50,0.67
3,magenta,60,0.75
3,magenta,70,0.82
3,magenta,80,0.86
3,magenta,90,0.90
3,magenta,100,0.90
4,magenta,0,0.22
4,magenta,10,0.31
4,magenta,20,0.39
4,magenta,30,0.49
4,magenta,40,0.58
4,magenta,50,0.67
4,magenta,60,0.76
4,magenta,70,0.82
4,magenta,80,0.87
4,magenta,90,0.91
4,magenta,100,0.91
