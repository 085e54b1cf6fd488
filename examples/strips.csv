sheet,ink,level,density
1,black,0,0.22
1,black,10,0.32
1,black,20,0.42
1,black,30,0.53
1,black,40,0.64
1,black,50,0.75
1,black,60,0.87
1,black,70,0.97
1,black,80,1.04
1,black,90,1.08
1,black,100,1.10
2,black,0,0.22
2,black,10,0.32
2,black,20,0.42
2,black,30,0.52
2,black,40,0.64
2,black,50,0.76
2,black,60,0.88
2,black,70,0.98
2,black,80,1.06
2,black,90,1.10
2,black,100,1.11
3,black,0,0.22
3,black,10,0.32
3,black,20,0.42
3,black,30,0.72
3,black,40,0.63
3,black,50,0.75
3,black,60,0.86
3,black,70,0.96
3,black,80,1.04
3,black,90,1.08
3,black,100,1.09
4,black,0,0.23
4,black,10,0.31
4,black,20,0.42
4,black,30,0.52
4,black,40,0.64
4,black,50,0.76
4,black,60,0.86
4,black,70,0.97
4,black,80,1.05
4,black,90,1.08
4,black,100,1.10
1,magenta,0,0.22
1,magenta,10,0.31
1,magenta,20,0.39
1,magenta,30,0.48
1,magenta,40,0.57
1,magenta,50,0.65
1,magenta,60,0.74
1,magenta,70,0.81
1,magenta,80,0.87
1,magenta,90,0.89
1,magenta,100,0.90
2,magenta,0,0.22
2,magenta,10,0.30
2,magenta,20,0.38
2,magenta,30,0.47
2,magenta,40,0.56
2,magenta,50,0.65
2,magenta,60,0.72
2,magenta,70,0.80
2,magenta,80,0.86
2,magenta,90,0.89
2,magenta,100,0.89
3,magenta,0,0.23
3,magenta,10,0.30
3,magenta,20,0.39
3,magenta,30,0.48
3,magenta,40,0.57
3,magenta,50,0.65
3,magenta,60,0.74
3,magenta,70,0.81
3,magenta,80,0.87
3,magenta,90,0.90
3,magenta,100,0.91
4,magenta,0,0.22
4,magenta,10,0.30
4,magenta,20,0.41
4,magenta,30,0.50
4,magenta,40,0.61
4,magenta,50,0.70
4,magenta,60,0.81
4,magenta,70,0.91
4,magenta,80,0.98
4,magenta,90,1.03
4,magenta,100,1.04
