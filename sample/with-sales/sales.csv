week,sold,units
2026-W02,2026-W02,1400
2026-W02,2026-W03,1200
2026-W02,2026-W04,1000
2026-W02,2026-W05,800
2026-W02,2026-W06,700
2026-W02,2026-W07,600
2026-W02,2026-W08,500
2026-W02,2026-W09,400
2026-W02,2026-W10,400
2026-W02,2026-W11,300
2026-W02,2026-W12,300
2026-W02,2026-W13,200
2026-W02,2026-W14,200
2026-W02,2026-W15,200
2026-W02,2026-W16,100
2026-W02,2026-W17,100
2026-W02,2026-W18,400
2026-W02,2026-W19,200
2026-W02,2026-W20,200
2026-W02,2026-W21,100
2026-W03,2026-W03,1600
2026-W03,2026-W04,1400
2026-W03,2026-W05,1200
2026-W03,2026-W06,1000
2026-W03,2026-W07,800
2026-W03,2026-W08,700
2026-W03,2026-W09,600
2026-W03,2026-W10,500
2026-W03,2026-W11,400
2026-W03,2026-W12,400
2026-W03,2026-W13,300
2026-W03,2026-W14,300
2026-W03,2026-W15,200
2026-W03,2026-W16,200
2026-W03,2026-W17,200
2026-W03,2026-W18,500
2026-W03,2026-W19,300
2026-W03,2026-W20,200
2026-W03,2026-W21,100
2026-W04,2026-W04,1500
2026-W04,2026-W05,1200
2026-W04,2026-W06,1100
2026-W04,2026-W07,900
2026-W04,2026-W08,800
2026-W04,2026-W09,600
2026-W04,2026-W10,600
2026-W04,2026-W11,500
2026-W04,2026-W12,400
2026-W04,2026-W13,300
2026-W04,2026-W14,300
2026-W04,2026-W15,200
2026-W04,2026-W16,200
2026-W04,2026-W17,200
2026-W04,2026-W18,500
2026-W04,2026-W19,300
2026-W04,2026-W20,200
2026-W04,2026-W21,100
2026-W05,2026-W05,1200
2026-W05,2026-W06,1100
2026-W05,2026-W07,900
2026-W05,2026-W08,800
2026-W05,2026-W09,600
2026-W05,2026-W10,600
2026-W05,2026-W11,500
2026-W05,2026-W12,400
2026-W05,2026-W13,300
2026-W05,2026-W14,300
2026-W05,2026-W15,200
2026-W05,2026-W16,200
2026-W05,2026-W17,200
2026-W05,2026-W18,500
2026-W05,2026-W19,300
2026-W05,2026-W20,200
2026-W05,2026-W21,100
2026-W06,2026-W06,1600
2026-W06,2026-W07,1300
2026-W06,2026-W08,1100
2026-W06,2026-W09,1000
2026-W06,2026-W10,800
2026-W06,2026-W11,700
2026-W06,2026-W12,600
2026-W06,2026-W13,500
2026-W06,2026-W14,400
2026-W06,2026-W15,400
2026-W06,2026-W16,300
2026-W06,2026-W17,300
2026-W06,2026-W18,600
2026-W06,2026-W19,400
2026-W06,2026-W20,200
2026-W06,2026-W21,200
2026-W06,2026-W22,100
2026-W07,2026-W07,1700
2026-W07,2026-W08,1400
2026-W07,2026-W09,1200
2026-W07,2026-W10,1000
2026-W07,2026-W11,900
2026-W07,2026-W12,700
2026-W07,2026-W13,600
2026-W07,2026-W14,500
2026-W07,2026-W15,500
2026-W07,2026-W16,400
2026-W07,2026-W17,300
2026-W07,2026-W18,800
2026-W07,2026-W19,500
2026-W07,2026-W20,300
2026-W07,2026-W21,200
2026-W07,2026-W22,100
2026-W07,2026-W23,100
2026-W08,2026-W08,1500
2026-W08,2026-W09,1300
2026-W08,2026-W10,1100
2026-W08,2026-W11,900
2026-W08,2026-W12,800
2026-W08,2026-W13,700
2026-W08,2026-W14,600
2026-W08,2026-W15,500
2026-W08,2026-W16,400
2026-W08,2026-W17,300
2026-W08,2026-W18,800
2026-W08,2026-W19,500
2026-W08,2026-W20,300
2026-W08,2026-W21,200
2026-W08,2026-W22,100
2026-W08,2026-W23,100
2026-W09,2026-W09,1500
2026-W09,2026-W10,1300
2026-W09,2026-W11,1100
2026-W09,2026-W12,900
2026-W09,2026-W13,800
2026-W09,2026-W14,700
2026-W09,2026-W15,600
2026-W09,2026-W16,500
2026-W09,2026-W17,400
2026-W09,2026-W18,1000
2026-W09,2026-W19,600
2026-W09,2026-W20,400
2026-W09,2026-W21,200
2026-W09,2026-W22,100
2026-W09,2026-W23,100
2026-W10,2026-W20,4500
2026-W10,2026-W21,2700
2026-W10,2026-W22,1600
2026-W10,2026-W23,1000
2026-W10,2026-W24,600
2026-W10,2026-W25,400
2026-W10,2026-W26,200
2026-W10,2026-W27,100
2026-W10,2026-W28,100
2026-W11,2026-W21,4200
2026-W11,2026-W22,2600
2026-W11,2026-W23,1500
2026-W11,2026-W24,900
2026-W11,2026-W25,600
2026-W11,2026-W26,300
2026-W11,2026-W27,200
2026-W11,2026-W28,100
2026-W11,2026-W29,100
2026-W12,2026-W22,3800
2026-W12,2026-W23,2200
2026-W12,2026-W24,1400
2026-W12,2026-W25,800
2026-W12,2026-W26,500
2026-W12,2026-W27,300
2026-W12,2026-W28,200
2026-W12,2026-W29,100
2026-W13,2026-W23,4800
2026-W13,2026-W24,2800
2026-W13,2026-W25,1700
2026-W13,2026-W26,1000
2026-W13,2026-W27,600
2026-W13,2026-W28,400
2026-W13,2026-W29,200
2026-W13,2026-W30,200
2026-W13,2026-W31,100
2026-W14,2026-W14,1200
2026-W14,2026-W15,1000
2026-W14,2026-W16,800
2026-W14,2026-W17,700
2026-W14,2026-W18,1700
2026-W14,2026-W19,1000
2026-W14,2026-W20,600
2026-W14,2026-W21,400
2026-W14,2026-W22,200
2026-W14,2026-W23,200
2026-W14,2026-W24,100
2026-W15,2026-W15,1400
2026-W15,2026-W16,1200
2026-W15,2026-W17,1000
2026-W15,2026-W18,2300
2026-W15,2026-W19,1400
2026-W15,2026-W20,800
2026-W15,2026-W21,500
2026-W15,2026-W22,300
2026-W15,2026-W23,200
2026-W15,2026-W24,100
2026-W15,2026-W25,100
2026-W16,2026-W16,1300
2026-W16,2026-W17,1100
2026-W16,2026-W18,2600
2026-W16,2026-W19,1500
2026-W16,2026-W20,900
2026-W16,2026-W21,600
2026-W16,2026-W22,300
2026-W16,2026-W23,200
2026-W16,2026-W24,100
2026-W16,2026-W25,100
2026-W17,2026-W17,1400
2026-W17,2026-W18,3300
2026-W17,2026-W19,2000
2026-W17,2026-W20,1200
2026-W17,2026-W21,700
2026-W17,2026-W22,400
2026-W17,2026-W23,300
2026-W17,2026-W24,200
2026-W17,2026-W25,100
2026-W18,2026-W18,3600
2026-W18,2026-W19,2100
2026-W18,2026-W20,1300
2026-W18,2026-W21,800
2026-W18,2026-W22,400
2026-W18,2026-W23,300
2026-W18,2026-W24,200
2026-W18,2026-W25,100
2026-W19,2026-W19,3700
2026-W19,2026-W20,2200
2026-W19,2026-W21,1300
2026-W19,2026-W22,800
2026-W19,2026-W23,500
2026-W19,2026-W24,300
2026-W19,2026-W25,200
2026-W19,2026-W26,100
2026-W20,2026-W20,4500
2026-W20,2026-W21,2700
2026-W20,2026-W22,1600
2026-W20,2026-W23,1000
2026-W20,2026-W24,600
2026-W20,2026-W25,300
2026-W20,2026-W26,200
2026-W20,2026-W27,100
2026-W20,2026-W28,100
2026-W21,2026-W21,4300
2026-W21,2026-W22,2600
2026-W21,2026-W23,1500
2026-W21,2026-W24,900
2026-W21,2026-W25,600
2026-W21,2026-W26,300
2026-W21,2026-W27,200
2026-W21,2026-W28,100
2026-W21,2026-W29,100
2026-W22,2026-W22,4800
2026-W22,2026-W23,2800
2026-W22,2026-W24,1700
2026-W22,2026-W25,1000
2026-W22,2026-W26,600
2026-W22,2026-W27,400
2026-W22,2026-W28,200
2026-W22,2026-W29,200
2026-W22,2026-W30,100
2026-W23,2026-W23,4400
2026-W23,2026-W24,2600
2026-W23,2026-W25,1600
2026-W23,2026-W26,900
2026-W23,2026-W27,600
2026-W23,2026-W28,300
2026-W23,2026-W29,200
2026-W23,2026-W30,100
2026-W23,2026-W31,100
