week,made
2026-W02,3470
2026-W03,3810
2026-W04,3580
2026-W05,3500
2026-W06,4050
2026-W07,4540
2026-W08,4360
2026-W09,4660
2026-W10,3820
2026-W11,3080
2026-W12,3980
2026-W13,3970
2026-W14,3570
2026-W15,3680
2026-W16,3660
2026-W17,3140
2026-W18,3760
2026-W19,4700
2026-W20,4360
2026-W21,4920
2026-W22,4850
2026-W23,3850
2026-W24,4550
2026-W25,4170
2026-W26,3850
2026-W27,3850
2026-W28,4930
2026-W29,4280
2026-W30,4880
2026-W31,3600
2026-W32,3630
2026-W33,4810
2026-W34,3830
2026-W35,3660
2026-W36,3230
2026-W37,3030
2026-W38,4390
2026-W39,3830
2026-W40,3360
2026-W41,4820
