(SNOWTAM 0411
EFHK
01060300 04L 5/5/5 100/100/100 NR/NR/NR WET/WET/WET
01060300 15 5/5/5 100/100/100 NR/NR/NR WET/WET/WET)
(SNOWTAM 0412
EFHK
01060512 04L 5/2/3 100/100/100 NR/06/06 WET/SLUSH/WET SNOW
APRON 1 POOR)
