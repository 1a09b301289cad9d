SWEA0151 EADD 02170225
(SNOWTAM 0151
EADD
02170055 09L 5/5/2 100/100/75 NR/NR/06 WET/WET/WET SNOW ON TOP OF ICE 35
02170135 09R 2/2/2 25/50/50 SLUSH/SLUSH/SLUSH

RWY 09L SNOW BANK R20 FM CL. TWY B POOR. APRON NORTH POOR. PLOWING UNTIL 0300.)
