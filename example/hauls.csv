date,from,to,trail,ground,wood,length_m,diameter_cm
2027-01-05,08:05,08:10,Pârâul Rece,frozen,spruce,4,34
2027-01-05,08:20,08:25,Pârâul Rece,frozen,spruce,4,26
2027-01-05,08:20,08:25,Pârâul Rece,frozen,fir,4,22
2027-01-05,08:35,08:40,Pârâul Rece,frozen,beech,3,36
2027-01-05,09:00,09:07,Culmea,frozen,beech,4,34
2027-01-05,09:20,09:27,Culmea,frozen,spruce,6,31
2027-01-05,09:40,09:47,Culmea,frozen,fir,4.5,35
2027-01-06,08:10,08:15,Pârâul Rece,mud,spruce,4,28
2027-01-06,08:25,08:30,Pârâul Rece,mud,beech,3,29
2027-01-06,08:40,08:45,Pârâul Rece,mud,spruce,4,32
2027-01-06,08:55,09:00,Pârâul Rece,mud,fir,4,25
