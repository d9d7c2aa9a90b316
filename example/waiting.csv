log,trail,wood,length_m,diameter_cm
P1,Pârâul Rece,spruce,4,29
P2,Pârâul Rece,spruce,4,21
P3,Pârâul Rece,fir,4,18
P4,Pârâul Rece,beech,4,42
P5,Pârâul Rece,beech,3,27
C1,Culmea,spruce,6,26
C2,Culmea,fir,4,24
C3,Culmea,spruce,4,19
C4,Culmea,oak,4,38
N1,Poiana,birch,3,22
