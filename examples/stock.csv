spool,wire,length_m,shelf
K1,2.5 black,250,A1
R1,0.5 red,1.8,A2
R2,0.5 red,42.5,A2
B1,0.35 blue,12,B4
R3,0.5 red,100,A3
