A 0,0 5,14 10,0 | 2,4 8,4
B 0,7 8,7,3.5 8,14,3.5 0,14 0,0 9,0,3.5 9,7,3.5 0,7
C 8.5,14 0,14,5 0,0,5 8.5,0
D 0,0 0,14 9,14,5 9,0,5 0,0
E 8,14 0,14 0,0 8,0 | 0,7 7,7
F 8,14 0,14 0,0 | 0,7 7,7
G 8,14 0,14,5 0,0,5 9,0 9,7 5,7
H 0,0 0,14 | 9,0 9,14 | 0,7 9,7
I 0,0 0,14
J 6,14 6,0,4 0,0
K 0,0 0,14 | 8,14 0,5 | 3,8 9,0
L 0,14 0,0 8,0
M 0,0 0,14 6,3 12,14 12,0
N 0,0 0,14 9,0 9,14
O 0,7 0,14,5 10,14,5 10,0,5 0,0,5 0,7
P 0,0 0,14 9,14,4 9,6,4 0,6
Q 0,7 0,14,5 10,14,5 10,0,5 0,0,5 0,7 | 6,4 11,-1
R 0,0 0,14 9,14,4 9,6,4 0,6 | 5,6 9,0
S 7.5,14 0,14,3.5 0,7,3.5 8.5,7,3.5 8.5,0,3.5 0.5,0
T 0,14 10,14 | 5,14 5,0
U 0,14 0,0,4.5 9,0,4.5 9,14
V 0,14 5,0 10,14
W 0,14 3.5,0 7.5,12 11.5,0 15,14
X 0,0 9,14 | 0,14 9,0
Y 0,14 5,6 10,14 | 5,6 5,0
Z 0,14 9,14 0,0 9,0
a 1,10 7,10,3 7,0 0,0,3 0,6,3 7,6
b 0,14 0,0 7,0,3.5 7,10,3.5 0,10
c 6,10 0,10,3.5 0,0,3.5 6,0
d 7,14 7,0 0,0,3.5 0,10,3.5 7,10
e 6,0 0,0,3.5 0,10,3.5 7,10,3.5 7,5 0,5
f 5,14 1.5,14,2.5 1.5,0 | 0,10 5,10
g 1,-4 7,-4,3 7,10 0,10,3.5 0,0,3.5 7,0
h 0,14 0,0 | 0,10 7,10,3.5 7,0
i 0,0 0,10 | 0,14
j 2,10 2,-4,2 0,-4 | 2,14
k 0,14 0,0 | 6.5,10 0,3.5 | 2.5,6 7,0
l 0,14 0,0,2 2,0
m 0,0 0,10 12,10,3.5 12,0 | 6,10 6,0
n 0,0 0,10 7,10,3.5 7,0
o 0,5 0,10,3.5 7,10,3.5 7,0,3.5 0,0,3.5 0,5
p 0,-4 0,10 7,10,3.5 7,0,3.5 0,0
q 7,-4 7,10 0,10,3.5 0,0,3.5 7,0
r 0,0 0,10,3.5 4.5,10 | 0,0 0,10
s 6,10 0,10,2.5 0,5,2.5 6.5,5,2.5 6.5,0,2.5 0,0
t 1.5,13 1.5,0,2.5 5,0 | 0,10 5,10
u 0,10 0,0,3.5 7,0 7,10
v 0,10 4,0 8,10
w 0,10 3,0 6,9 9,0 12,10
x 0,0 7,10 | 0,10 7,0
y 0,10 4,0 | 8,10 2.4,-4,2 0.5,-4
z 0,10 7,10 0,0 7,0
0 0,7 0,14,4 8,14,4 8,0,4 0,0,4 0,7
1 0,11 4,14 4,0
2 0.5,14 8,14,3.5 8,8,3.5 0,1 0,0 8,0
3 0.5,14 7.5,14,3.5 7.5,7,3.5 2.5,7 | 2.5,7 8,7,3.5 8,0,3.5 0,0
4 7,0 7,14 0,4 9,4
5 7,14 0,14 0,8 8,8,4 8,0,4 0,0
6 6.5,14 0,14,5 0,0,4 8,0,4 8,8,4 0,8
7 0,14 8,14 3,0
8 4,7 0.5,7,3.5 0.5,14,3.5 7.5,14,3.5 7.5,7,3.5 4,7 0,7,3.5 0,0,3.5 8,0,3.5 8,7,3.5 4,7
9 1.5,0 8,0,5 8,14,4 0,14,4 0,6,4 8,6
. 0,0
, 1,0.5 0,-3
: 0,0 | 0,9
; 1,0.5 0,-3 | 1,9
! 0,0 | 0,5 0,14
? 0,14 7,14,3 7,8,3 3,6,1 3,4 | 3,0
' 0,14 0,10
’ 1,14 0,10
` 0,14 2,11
" 0,14 0,10 | 3.5,14 3.5,10
- 0,6 5,6
– 0,6 8,6
— 0,6 14,6
_ 0,-2 8,-2
+ 0,7 8,7 | 4,3 4,11
= 0,4 8,4 | 0,9 8,9
* 3,14 3,8 | 0,12.5 6,9.5 | 0,9.5 6,12.5
/ 0,-1 6,15
\ 6,-1 0,15
| 0,-3 0,15
( 3,15 0,11,6 0,1,6 3,-3
) 0,15 3,11,6 3,1,6 0,-3
[ 3,15 0,15 0,-3 3,-3
] 0,15 3,15 3,-3 0,-3
{ 5,15 2,15,2 2,8 0,6 2,4 2,-3,2 5,-3
} 0,15 3,15,2 3,8 5,6 3,4 3,-3,2 0,-3
< 7,11 0,7 7,3
> 0,11 7,7 0,3
^ 0,10 3.5,14 7,10
~ 0,6 2,8,1.5 6,6,1.5 8,8
# 2,0 4,14 | 7,0 9,14 | 0,4 10,4 | 1,10 11,10
$ 7,13 0,13,3 0,7,3 8,7,3 8,1,3 1,1 | 4,15 4,-1
% 1,0 10,14 | 0,12 0,14,2 4,14,2 4,10,2 0,10,2 0,12 | 7,2 7,4,2 11,4,2 11,0,2 7,0,2 7,2
& 10,0 1.5,10,2 1.5,14,2.5 7,14,2.5 7,10,2 0,6,3 0,0,3.5 6.5,0,3 10,6
@ 9,-2 0,-2,5 0,13,5 13,13,5 13,2,2 9,2,1 9,9 4,9,2.5 4,2,2.5 9,2
· 0,6
ı 0,0 0,10
ß 0,0 0,14,3 6.5,14,3 6.5,8,3 3,8 8,8,4 8,0,4 3,0
ø 0,5 0,10,3.5 7,10,3.5 7,0,3.5 0,0,3.5 0,5 | 0,-1 7,11
Ø 0,7 0,14,5 10,14,5 10,0,5 0,0,5 0,7 | 0,-1 10,15
æ 1,10 6,10,3 6,0 0,0,3 0,5,3 12,5 12,10,3 6,10,3 6,0,3 11,0
Æ 0,0 7,14 14,14 | 7,14 7,0 14,0 | 7,7 13,7 | 2,4 7,4
œ 6,5 6,0,3 0,0,3 0,10,3 6,10,3 6,5 12,5 12,10,3 6,10,3 6,0,3 11,0
ł 2,14 2,0 | 0,6 4,9
Ł 2,14 2,0 9,0 | 0,5 5,9
đ 7,14 7,0 0,0,3.5 0,9,3.5 7,9 | 4,12 9,12
Đ 2,0 2,14 11,14,5 11,0,5 2,0 | 0,7 5,7
U+300 -1,5 1,3
U+301 -1,3 1,5
U+302 -2.5,3 0,5 2.5,3
U+303 -3,3.5 -1,5,1 1,3.5,1 3,5
U+304 -2.5,4 2.5,4
U+306 -2.5,5 -2.5,3,2 2.5,3,2 2.5,5
U+307 0,4
U+308 -2,4 | 2,4
U+30A -1.5,4 -1.5,5.5,1.5 1.5,5.5,1.5 1.5,2.5,1.5 -1.5,2.5,1.5 -1.5,4
U+30B -2,3 -0.5,5 | 1.5,3 3,5
U+30C -2.5,5 0,3 2.5,5
U+326 0.5,-2.5 -0.5,-4
U+327 0,0 1.5,-2.5 -1,-4
U+328 2.5,0 1,-4,1.5 3.5,-4
U+343 0.7,5.5 -0.5,4,1 -0.5,3
U+FFFD 0,0 0,14 8,14 8,0 0,0
