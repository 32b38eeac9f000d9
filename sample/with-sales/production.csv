week,made
2026-W02,9500
2026-W03,11100
2026-W04,10100
2026-W05,8600
2026-W06,10700
2026-W07,11400
2026-W08,10300
2026-W09,10400
2026-W10,11400
2026-W11,10700
2026-W12,9500
2026-W13,12000
2026-W14,8100
2026-W15,9500
2026-W16,8900
2026-W17,9800
2026-W18,9000
2026-W19,9300
2026-W20,11300
2026-W21,10800
2026-W22,12000
2026-W23,11000
2026-W24,10300
2026-W25,11300
