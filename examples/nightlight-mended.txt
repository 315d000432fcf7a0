; A night light, with a short and a break.

[parts]  ; seen from above
@...............@
.....A.......B...
.J...|.......|...
.|...A.......B...
.|...............
.|.......Q...D...
.|.......Q...D...
.|...S...Q.......
.J...|...........
.....S...........
@................

[copper]  ; seen from below
@...............@
...o-------o---+.
...............o.
...o.......o.....
...|.......|.....
...o.+-o...|.....
...o-+.o---+.....
.......o...o.....
.......|.......o.
.......+---o---+.
................@

[key]
J: BAT.+ BAT.-
A: R1.1 R1.2
B: R2.1 R2.2
S: LDR.1 LDR.2
Q: Q1.c Q1.b Q1.e
D: LED.a LED.k

[nets]
VCC: BAT.+ R1.1 R2.1
GND: BAT.- LDR.2 Q1.e
SENSE: R1.2 LDR.1 Q1.b
ANODE: R2.2 LED.a
CATHODE: LED.k Q1.c
