trail,length_m,ground
Pârâul Rece,180,mud
Culmea,260,mud
Poiana,120,frozen
