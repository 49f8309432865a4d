Specimen,Bar 7
Grips,"2"" wedge
Load at break (kN),Extension at break (mm)
8.6,8.17

Time,Extension,Load,Strain 1
(s),(mm),(kN),(%)
"0","0","0","0"
"1","0.0501","0.8","0.0202"
"2","0.0999","1.6","0.0398"
"3","0.1501","2.4","0.0602"
"4","0.2","3.2","0.08"
"5","0.2499","4","0.0998"
"6","0.3001","4.8","0.1202"
"7","0.35","5.6","0.14"
"8","0.3999","6.4","0.1598"
"9","0.4501","7.2","0.1802"
"10","0.5","8","0.2"
"11","0.555","8.1","0.3"
"12","0.66","8.2","0.5"
"13","0.765","8.3","0.7"
"14","0.92","8.4","1"
"15","2.45","9","4"
"16","5.47","9.4","10"
"17","7.45","9","14"
"18","8.43","8.6","16"
"19","8.2","0","16.4"
