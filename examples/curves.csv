ink,level,plate
black,0,0
black,1,1
black,2,2
black,3,3
black,4,4
black,5,5
black,6,6
black,7,7
black,8,8
black,9,9
black,10,10
black,11,11
black,12,12
black,13,13
black,14,14
black,15,15
black,16,16
black,17,17
black,18,18
black,19,19
black,20,20
black,21,21
black,22,22
black,23,23
black,24,24
black,25,25
black,26,26
black,27,27
black,28,28
black,29,29
black,30,30
black,31,31
black,32,32
black,33,33
black,34,34
black,35,35
black,36,36
black,37,37
black,38,38
black,39,39
black,40,40
black,41,41
black,42,42
black,43,43
black,44,44
black,45,45
black,46,46
black,47,47
black,48,48
black,49,49
black,50,50
black,51,51
black,52,52
black,53,53
black,54,54
black,55,55
black,56,56
black,57,57
black,58,58
black,59,59
black,60,60
black,61,61
black,62,62
black,63,63
black,64,64
black,65,65
black,66,66
black,67,67
black,68,68
black,69,69
black,70,70
black,71,71
black,72,72
black,73,73
black,74,74
black,75,75
black,76,76
black,77,77
black,78,78
black,79,79
black,80,80
black,81,81
black,82,82
black,83,83
black,84,84
black,85,85
black,86,86
black,87,87
black,88,88
black,89,89
black,90,90
black,91,91
black,92,92
black,93,93
black,94,94
black,95,95
black,96,96
black,97,97
black,98,98
black,99,99
black,100,100
magenta,0,0
magenta,1,1
magenta,2,2
magenta,3,3
magenta,4,4
magenta,5,5
magenta,6,6
magenta,7,7
magenta,8,8
magenta,9,9
magenta,10,10
magenta,11,11
magenta,12,12
magenta,13,13
magenta,14,14
magenta,15,15
magenta,16,16
magenta,17,17
magenta,18,18
magenta,19,19
magenta,20,20
magenta,21,21
magenta,22,22
magenta,23,23
magenta,24,24
magenta,25,25
magenta,26,26
magenta,27,27
magenta,28,28
magenta,29,29
magenta,30,30
magenta,31,31
magenta,32,32
magenta,33,33
magenta,34,34
magenta,35,35
magenta,36,36
magenta,37,37
magenta,38,38
magenta,39,39
magenta,40,40
magenta,41,41
magenta,42,42
magenta,43,43
magenta,44,44
magenta,45,45
magenta,46,46
magenta,47,47
magenta,48,48
magenta,49,49
magenta,50,50
magenta,51,51
magenta,52,52
magenta,53,53
magenta,54,54
magenta,55,55
magenta,56,56
magenta,57,57
magenta,58,58
magenta,59,59
magenta,60,60
magenta,61,61
magenta,62,62
magenta,63,63
magenta,64,64
magenta,65,65
magenta,66,66
magenta,67,67
magenta,68,68
magenta,69,69
magenta,70,70
magenta,71,71
magenta,72,72
magenta,73,73
magenta,74,74
magenta,75,75
magenta,76,76
magenta,77,77
magenta,78,78
magenta,79,79
magenta,80,80
magenta,81,81
magenta,82,82
magenta,83,83
magenta,84,84
magenta,85,85
magenta,86,86
magenta,87,87
magenta,88,88
magenta,89,89
magenta,90,90
magenta,91,91
magenta,92,92
magenta,93,93
magenta,94,94
magenta,95,95
magenta,96,96
magenta,97,97
magenta,98,98
magenta,99,99
magenta,100,100
