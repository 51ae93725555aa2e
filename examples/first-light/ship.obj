# First Light: a first spaceship. It's in meters, with +y up and the nose toward -z.
o Hull
v 0.15 0 -6
v 0.106 0.106 -6
v 0 0.15 -6
v -0.106 0.106 -6
v -0.15 0 -6
v -0.106 -0.106 -6
v 0 -0.15 -6
v 0.106 -0.106 -6
v 1 0 -3
v 0.707 0.707 -3
v 0 1 -3
v -0.707 0.707 -3
v -1 0 -3
v -0.707 -0.707 -3
v 0 -1 -3
v 0.707 -0.707 -3
v 1 0 4
v 0.707 0.707 4
v 0 1 4
v -0.707 0.707 4
v -1 0 4
v -0.707 -0.707 4
v 0 -1 4
v 0.707 -0.707 4
f 8 7 6 5 4 3 2 1
f 1 2 10 9
f 2 3 11 10
f 3 4 12 11
f 4 5 13 12
f 5 6 14 13
f 6 7 15 14
f 7 8 16 15
f 8 1 9 16
f 9 10 18 17
f 10 11 19 18
f 11 12 20 19
f 12 13 21 20
f 13 14 22 21
f 14 15 23 22
f 15 16 24 23
f 16 9 17 24
f 17 18 19 20 21 22 23 24
o LeftWing
v -1 -0.12 -1
v -1 0.12 -1
v -1 0.12 3.5
v -1 -0.12 3.5
v -4.5 -0.05 2.5
v -4.5 0.05 2.5
v -4.5 0.05 4
v -4.5 -0.05 4
f 25 26 27 28
f 29 30 26 25
f 30 31 27 26
f 31 32 28 27
f 32 29 25 28
f 32 31 30 29
o RightWing
v 1 -0.12 -1
v 1 0.12 -1
v 1 0.12 3.5
v 1 -0.12 3.5
v 4.5 -0.05 2.5
v 4.5 0.05 2.5
v 4.5 0.05 4
v 4.5 -0.05 4
f 36 35 34 33
f 33 34 38 37
f 34 35 39 38
f 35 36 40 39
f 36 33 37 40
f 37 38 39 40
o Cannon
v 0.1 0 -2.5
v 0.05 0.087 -2.5
v -0.05 0.087 -2.5
v -0.1 0 -2.5
v -0.05 -0.087 -2.5
v 0.05 -0.087 -2.5
v 0.25 0 0
v 0.125 0.217 0
v -0.125 0.217 0
v -0.25 0 0
v -0.125 -0.217 0
v 0.125 -0.217 0
f 46 45 44 43 42 41
f 41 42 48 47
f 42 43 49 48
f 43 44 50 49
f 44 45 51 50
f 45 46 52 51
f 46 41 47 52
f 47 48 49 50 51 52
o Tank
v 0.5 0 -1.5
v 0.354 0.354 -1.5
v 0 0.5 -1.5
v -0.354 0.354 -1.5
v -0.5 0 -1.5
v -0.354 -0.354 -1.5
v 0 -0.5 -1.5
v 0.354 -0.354 -1.5
v 0.5 0 1.5
v 0.354 0.354 1.5
v 0 0.5 1.5
v -0.354 0.354 1.5
v -0.5 0 1.5
v -0.354 -0.354 1.5
v 0 -0.5 1.5
v 0.354 -0.354 1.5
f 60 59 58 57 56 55 54 53
f 53 54 62 61
f 54 55 63 62
f 55 56 64 63
f 56 57 65 64
f 57 58 66 65
f 58 59 67 66
f 59 60 68 67
f 60 53 61 68
f 61 62 63 64 65 66 67 68
