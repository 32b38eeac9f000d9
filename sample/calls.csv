serial,week,failed
K022954,2026-W02,2026-01-05
K020422,2026-W02,2026-01-10
K021961,2026-W02,2026-01-13
K021622,2026-W02,2026-01-15
K030477,2026-W03,2026-01-15
K032824,2026-W03,2026-01-18
K040884,2026-W04,2026-01-19
K043379,2026-W04,2026-01-19
K030775,2026-W03,2026-01-20
K040156,2026-W04,2026-01-20
K020634,2026-W02,2026-01-21
K040842,2026-W04,2026-01-21
K033082,2026-W03,2026-01-22
K033082,2026-W03,2026-01-22
K020634,2026-W02,2026-01-23
K033597,2026-W03,2026-01-24
K030608,2026-W03,2026-01-25
K051133,2026-W05,2026-01-26
K051204,2026-W05,2026-01-28
K050997,2026-W05,2026-01-29
K031327,2026-W03,2026-01-30
K051830,2026-W05,2026-01-30
K041276,2026-W04,2026-01-31
K043219,2026-W04,2026-01-31
K050269,2026-W05,2026-02-01
K030701,2026-W03,2026-02-02
K050781,2026-W05,2026-02-02
K052342,2026-W05,2026-02-02
K051133,2026-W05,2026-02-03
K062568,2026-W06,2026-02-03
K020369,2026-W02,2026-02-04
K052866,2026-W05,2026-02-05
K020272,2026-W02,2026-02-07
K032925,2026-W03,2026-02-07
K050343,2026-W05,2026-02-07
K032755,2026-W03,2026-02-08
K031315,2026-W03,2026-02-09
K022250,2026-W02,2026-02-10
K032755,2026-W03,2026-02-10
K061400,2026-W06,2026-02-11
K020081,2026-W02,2026-02-12
K021644,2026-W02,2026-02-14
K052808,2026-W05,2026-02-14
K071290,2026-W07,2026-02-14
K020272,2026-W02,2026-02-15
K033086,2026-W03,2026-02-15
K030807,2026-W03,2026-02-16
K033341,2026-W03,2026-02-16
K072386,2026-W07,2026-02-16
K080052,2026-W08,2026-02-16
K081648,2026-W08,2026-02-16
K084307,2026-W08,2026-02-16
K031545,2026-W03,2026-02-17
K061400,2026-W06,2026-02-18
K073456,2026-W07,2026-02-18
K073676,2026-W07,2026-02-18
K032183,2026-W03,2026-02-19
K041783,2026-W04,2026-02-19
K062529,2026-W06,2026-02-19
K020241,2026-W02,2026-02-20
K030807,2026-W03,2026-02-21
K072176,2026-W07,2026-02-21
K021185,2026-W02,2026-02-22
K023134,2026-W02,2026-02-22
K023278,2026-W02,2026-02-22
K020909,2026-W02,2026-02-23
K032136,2026-W03,2026-02-23
K043121,2026-W04,2026-02-23
K080040,2026-W08,2026-02-23
K092484,2026-W09,2026-02-23
K050419,2026-W05,2026-02-24
K080509,2026-W08,2026-02-24
K090885,2026-W09,2026-02-24
K092363,2026-W09,2026-02-24
K080030,2026-W08,2026-02-25
K051531,2026-W05,2026-02-26
K080010,2026-W08,2026-02-26
K082628,2026-W08,2026-02-27
K042659,2026-W04,2026-02-28
K052556,2026-W05,2026-02-28
K090685,2026-W09,2026-02-28
K092892,2026-W09,2026-02-28
K061516,2026-W06,2026-03-01
K061423,2026-W06,2026-03-02
K090407,2026-W09,2026-03-02
K091859,2026-W09,2026-03-02
K093500,2026-W09,2026-03-02
K100181,2026-W10,2026-03-02
K022198,2026-W02,2026-03-03
K061423,2026-W06,2026-03-03
K070748,2026-W07,2026-03-03
K100647,2026-W10,2026-03-03
K022131,2026-W02,2026-03-04
K041854,2026-W04,2026-03-04
K061947,2026-W06,2026-03-04
K070237,2026-W07,2026-03-04
K080509,2026-W08,2026-03-04
K092356,2026-W09,2026-03-04
K060928,2026-W06,2026-03-05
K082271,2026-W08,2026-03-05
K100617,2026-W10,2026-03-05
K101218,2026-W10,2026-03-05
K102097,2026-W10,2026-03-05
K032113,2026-W03,2026-03-06
K080308,2026-W08,2026-03-06
K093867,2026-W09,2026-03-06
K073937,2026-W07,2026-03-07
K080738,2026-W08,2026-03-07
K093915,2026-W09,2026-03-07
K101348,2026-W10,2026-03-07
K101960,2026-W10,2026-03-07
K072917,2026-W07,2026-03-08
K083656,2026-W08,2026-03-08
K084193,2026-W08,2026-03-08
K060180,2026-W06,2026-03-09
K091859,2026-W09,2026-03-09
K093915,2026-W09,2026-03-09
K112107,2026-W11,2026-03-09
K113033,2026-W11,2026-03-09
K033255,2026-W03,2026-03-10
K052349,2026-W05,2026-03-10
K073625,2026-W07,2026-03-10
K110866,2026-W11,2026-03-10
K111455,2026-W11,2026-03-10
K083802,2026-W08,2026-03-11
K092311,2026-W09,2026-03-11
K111572,2026-W11,2026-03-11
K021475,2026-W02,2026-03-12
K063992,2026-W06,2026-03-12
K080568,2026-W08,2026-03-12
K082684,2026-W08,2026-03-12
K093274,2026-W09,2026-03-12
K111322,2026-W11,2026-03-12
K033804,2026-W03,2026-03-13
K072014,2026-W07,2026-03-13
K084135,2026-W08,2026-03-13
K073678,2026-W07,2026-03-14
K042551,2026-W04,2026-03-15
K062789,2026-W06,2026-03-15
K060074,2026-W06,2026-03-16
K112415,2026-W11,2026-03-16
K093274,2026-W09,2026-03-17
K103541,2026-W10,2026-03-17
K112415,2026-W11,2026-03-17
K121097,2026-W12,2026-03-17
K123203,2026-W12,2026-03-17
K042199,2026-W04,2026-03-18
K051052,2026-W05,2026-03-18
K063874,2026-W06,2026-03-18
K090622,2026-W09,2026-03-18
K101355,2026-W10,2026-03-18
K102502,2026-W10,2026-03-18
K111641,2026-W11,2026-03-18
K071475,2026-W07,2026-03-19
K081951,2026-W08,2026-03-19
K083043,2026-W08,2026-03-19
K100474,2026-W10,2026-03-19
K122832,2026-W12,2026-03-19
K021133,2026-W02,2026-03-20
K103800,2026-W10,2026-03-20
K113057,2026-W11,2026-03-20
K121208,2026-W12,2026-03-20
K031773,2026-W03,2026-03-21
K042199,2026-W04,2026-03-21
K061948,2026-W06,2026-03-21
K102082,2026-W10,2026-03-21
K111688,2026-W11,2026-03-21
K111688,2026-W11,2026-03-21
K071950,2026-W07,2026-03-22
K102688,2026-W10,2026-03-22
K031962,2026-W03,2026-03-23
K042225,2026-W04,2026-03-23
K060074,2026-W06,2026-03-23
K133168,2026-W13,2026-03-23
K052174,2026-W05,2026-03-24
K092841,2026-W09,2026-03-24
K120445,2026-W12,2026-03-24
K121319,2026-W12,2026-03-24
K103786,2026-W10,2026-03-25
K023193,2026-W02,2026-03-26
K061948,2026-W06,2026-03-26
K100656,2026-W10,2026-03-26
K132770,2026-W13,2026-03-26
K082672,2026-W08,2026-03-27
K133168,2026-W13,2026-03-27
K031066,2026-W03,2026-03-28
K040012,2026-W04,2026-03-28
K041637,2026-W04,2026-03-28
K082851,2026-W08,2026-03-28
K093776,2026-W09,2026-03-28
K111563,2026-W11,2026-03-28
K060713,2026-W06,2026-03-29
K071079,2026-W07,2026-03-29
K083866,2026-W08,2026-03-30
K131631,2026-W13,2026-03-30
K020707,2026-W02,2026-03-31
K051161,2026-W05,2026-03-31
K082672,2026-W08,2026-03-31
K100584,2026-W10,2026-03-31
K073754,2026-W07,2026-04-01
K092841,2026-W09,2026-04-01
K021072,2026-W02,2026-04-02
K041485,2026-W04,2026-04-02
K060713,2026-W06,2026-04-02
K090167,2026-W09,2026-04-02
K093502,2026-W09,2026-04-02
K094303,2026-W09,2026-04-02
K120782,2026-W12,2026-04-02
K132988,2026-W13,2026-04-02
K020434,2026-W02,2026-04-03
K041076,2026-W04,2026-04-03
K063169,2026-W06,2026-04-03
K110216,2026-W11,2026-04-03
K053078,2026-W05,2026-04-04
K141733,2026-W14,2026-04-04
K023386,2026-W02,2026-04-05
K040113,2026-W04,2026-04-05
K120782,2026-W12,2026-04-05
K131358,2026-W13,2026-04-05
K140923,2026-W14,2026-04-05
K030504,2026-W03,2026-04-06
K033234,2026-W03,2026-04-06
K033285,2026-W03,2026-04-06
K123352,2026-W12,2026-04-06
K133131,2026-W13,2026-04-06
K151127,2026-W15,2026-04-06
K152965,2026-W15,2026-04-06
K152976,2026-W15,2026-04-06
K020105,2026-W02,2026-04-07
K020878,2026-W02,2026-04-07
K030840,2026-W03,2026-04-07
K150221,2026-W15,2026-04-07
K150332,2026-W15,2026-04-07
K151611,2026-W15,2026-04-07
K153169,2026-W15,2026-04-07
K032872,2026-W03,2026-04-08
K073598,2026-W07,2026-04-08
K090450,2026-W09,2026-04-08
K131911,2026-W13,2026-04-08
K142698,2026-W14,2026-04-08
K150273,2026-W15,2026-04-08
K151593,2026-W15,2026-04-08
K152298,2026-W15,2026-04-08
K152755,2026-W15,2026-04-08
K153203,2026-W15,2026-04-08
K051656,2026-W05,2026-04-09
K071569,2026-W07,2026-04-09
K150246,2026-W15,2026-04-09
K150686,2026-W15,2026-04-09
K150910,2026-W15,2026-04-09
K151179,2026-W15,2026-04-09
K151915,2026-W15,2026-04-09
K152289,2026-W15,2026-04-09
K041076,2026-W04,2026-04-10
K042661,2026-W04,2026-04-10
K152210,2026-W15,2026-04-10
K152582,2026-W15,2026-04-10
K140138,2026-W14,2026-04-11
K142336,2026-W14,2026-04-11
K151293,2026-W15,2026-04-11
K152362,2026-W15,2026-04-11
K153363,2026-W15,2026-04-11
K060082,2026-W06,2026-04-12
K060082,2026-W06,2026-04-12
K100190,2026-W10,2026-04-12
K150910,2026-W15,2026-04-12
K151464,2026-W15,2026-04-12
K151991,2026-W15,2026-04-12
K152575,2026-W15,2026-04-12
K022624,2026-W02,2026-04-13
K023395,2026-W02,2026-04-13
K063355,2026-W06,2026-04-13
K150843,2026-W15,2026-04-13
K151337,2026-W15,2026-04-13
K152565,2026-W15,2026-04-13
K152953,2026-W15,2026-04-13
K161221,2026-W16,2026-04-13
K162111,2026-W16,2026-04-13
K162215,2026-W16,2026-04-13
K163546,2026-W16,2026-04-13
K082776,2026-W08,2026-04-14
K120118,2026-W12,2026-04-14
K152897,2026-W15,2026-04-14
K160103,2026-W16,2026-04-14
K161703,2026-W16,2026-04-14
K033661,2026-W03,2026-04-15
K060637,2026-W06,2026-04-15
K063694,2026-W06,2026-04-15
K102407,2026-W10,2026-04-15
K131773,2026-W13,2026-04-15
K132040,2026-W13,2026-04-15
K142698,2026-W14,2026-04-15
K161206,2026-W16,2026-04-15
K162626,2026-W16,2026-04-15
K023395,2026-W02,2026-04-16
K063568,2026-W06,2026-04-16
K070437,2026-W07,2026-04-16
K100139,2026-W10,2026-04-16
K151853,2026-W15,2026-04-16
K152690,2026-W15,2026-04-16
K162625,2026-W16,2026-04-16
K163633,2026-W16,2026-04-16
K023304,2026-W02,2026-04-17
K030172,2026-W03,2026-04-17
K080516,2026-W08,2026-04-17
K102148,2026-W10,2026-04-17
K102272,2026-W10,2026-04-17
K120270,2026-W12,2026-04-17
K152183,2026-W15,2026-04-17
K153167,2026-W15,2026-04-17
K162604,2026-W16,2026-04-17
K163633,2026-W16,2026-04-17
K050404,2026-W05,2026-04-18
K101170,2026-W10,2026-04-18
K102452,2026-W10,2026-04-18
K161490,2026-W16,2026-04-18
K162772,2026-W16,2026-04-18
K030729,2026-W03,2026-04-19
K142827,2026-W14,2026-04-19
K161626,2026-W16,2026-04-19
K031283,2026-W03,2026-04-20
K061326,2026-W06,2026-04-20
K123669,2026-W12,2026-04-20
K133865,2026-W13,2026-04-20
K170605,2026-W17,2026-04-20
K172351,2026-W17,2026-04-20
K173089,2026-W17,2026-04-20
K033053,2026-W03,2026-04-21
K040706,2026-W04,2026-04-21
K050722,2026-W05,2026-04-21
K133865,2026-W13,2026-04-21
K140884,2026-W14,2026-04-21
K142827,2026-W14,2026-04-21
K160022,2026-W16,2026-04-21
K160338,2026-W16,2026-04-21
K170598,2026-W17,2026-04-21
K171493,2026-W17,2026-04-21
K082080,2026-W08,2026-04-22
K093639,2026-W09,2026-04-22
K123948,2026-W12,2026-04-22
K050104,2026-W05,2026-04-23
K080431,2026-W08,2026-04-23
K112747,2026-W11,2026-04-23
K152690,2026-W15,2026-04-23
K153518,2026-W15,2026-04-23
K163474,2026-W16,2026-04-23
K170189,2026-W17,2026-04-23
K051936,2026-W05,2026-04-24
K091983,2026-W09,2026-04-24
K122588,2026-W12,2026-04-24
K122660,2026-W12,2026-04-24
K150377,2026-W15,2026-04-24
K170530,2026-W17,2026-04-24
K171837,2026-W17,2026-04-24
K071624,2026-W07,2026-04-25
K084228,2026-W08,2026-04-25
K094489,2026-W09,2026-04-25
K162604,2026-W16,2026-04-25
K171658,2026-W17,2026-04-25
K171715,2026-W17,2026-04-25
K172073,2026-W17,2026-04-25
K172505,2026-W17,2026-04-25
K172802,2026-W17,2026-04-25
K172914,2026-W17,2026-04-25
K033240,2026-W03,2026-04-26
K111881,2026-W11,2026-04-26
K141450,2026-W14,2026-04-26
K160762,2026-W16,2026-04-26
K162136,2026-W16,2026-04-26
K172409,2026-W17,2026-04-26
K172793,2026-W17,2026-04-26
K042753,2026-W04,2026-04-27
K052358,2026-W05,2026-04-27
K121763,2026-W12,2026-04-27
K122322,2026-W12,2026-04-27
K141871,2026-W14,2026-04-27
K172119,2026-W17,2026-04-27
K180511,2026-W18,2026-04-27
K180998,2026-W18,2026-04-27
K181438,2026-W18,2026-04-27
K181650,2026-W18,2026-04-27
K183372,2026-W18,2026-04-27
K183597,2026-W18,2026-04-27
K041031,2026-W04,2026-04-28
K063875,2026-W06,2026-04-28
K070097,2026-W07,2026-04-28
K102817,2026-W10,2026-04-28
K141450,2026-W14,2026-04-28
K180501,2026-W18,2026-04-28
K181752,2026-W18,2026-04-28
K183111,2026-W18,2026-04-28
K183151,2026-W18,2026-04-28
K021066,2026-W02,2026-04-29
K040301,2026-W04,2026-04-29
K072024,2026-W07,2026-04-29
K073985,2026-W07,2026-04-29
K092902,2026-W09,2026-04-29
K112736,2026-W11,2026-04-29
K133442,2026-W13,2026-04-29
K143059,2026-W14,2026-04-29
K162318,2026-W16,2026-04-29
K170105,2026-W17,2026-04-29
K172328,2026-W17,2026-04-29
K181746,2026-W18,2026-04-29
K182247,2026-W18,2026-04-29
K182509,2026-W18,2026-04-29
K032819,2026-W03,2026-04-30
K041746,2026-W04,2026-04-30
K043207,2026-W04,2026-04-30
K051076,2026-W05,2026-04-30
K103206,2026-W10,2026-04-30
K133387,2026-W13,2026-04-30
K140860,2026-W14,2026-04-30
K160328,2026-W16,2026-04-30
K041031,2026-W04,2026-05-01
K120557,2026-W12,2026-05-01
K150001,2026-W15,2026-05-01
K150987,2026-W15,2026-05-01
K152290,2026-W15,2026-05-01
K152773,2026-W15,2026-05-01
K171727,2026-W17,2026-05-01
K181691,2026-W18,2026-05-01
K182722,2026-W18,2026-05-01
K070351,2026-W07,2026-05-02
K092250,2026-W09,2026-05-02
K122944,2026-W12,2026-05-02
K171650,2026-W17,2026-05-02
K171672,2026-W17,2026-05-02
K182514,2026-W18,2026-05-02
K183523,2026-W18,2026-05-02
K183589,2026-W18,2026-05-02
K032129,2026-W03,2026-05-03
K160828,2026-W16,2026-05-03
K180927,2026-W18,2026-05-03
K182511,2026-W18,2026-05-03
K183730,2026-W18,2026-05-03
K053012,2026-W05,2026-05-04
K070083,2026-W07,2026-05-04
K090602,2026-W09,2026-05-04
K090914,2026-W09,2026-05-04
K152655,2026-W15,2026-05-04
K160915,2026-W16,2026-05-04
K162318,2026-W16,2026-05-04
K163223,2026-W16,2026-05-04
K173038,2026-W17,2026-05-04
K181025,2026-W18,2026-05-04
K192248,2026-W19,2026-05-04
K152974,2026-W15,2026-05-05
K153303,2026-W15,2026-05-05
K160411,2026-W16,2026-05-05
K172801,2026-W17,2026-05-05
K180081,2026-W18,2026-05-05
K181898,2026-W18,2026-05-05
K192271,2026-W19,2026-05-05
K090914,2026-W09,2026-05-06
K094276,2026-W09,2026-05-06
K160068,2026-W16,2026-05-06
K171413,2026-W17,2026-05-06
K171485,2026-W17,2026-05-06
K171672,2026-W17,2026-05-06
K172772,2026-W17,2026-05-06
K182180,2026-W18,2026-05-06
K182651,2026-W18,2026-05-06
K192416,2026-W19,2026-05-06
K021113,2026-W02,2026-05-07
K093509,2026-W09,2026-05-07
K151354,2026-W15,2026-05-07
K180278,2026-W18,2026-05-07
K181719,2026-W18,2026-05-07
K193579,2026-W19,2026-05-07
K194516,2026-W19,2026-05-07
K020792,2026-W02,2026-05-08
K042524,2026-W04,2026-05-08
K042611,2026-W04,2026-05-08
K051867,2026-W05,2026-05-08
K052843,2026-W05,2026-05-08
K140763,2026-W14,2026-05-08
K180720,2026-W18,2026-05-08
K181691,2026-W18,2026-05-08
K181906,2026-W18,2026-05-08
K023458,2026-W02,2026-05-09
K032430,2026-W03,2026-05-09
K060555,2026-W06,2026-05-09
K061308,2026-W06,2026-05-09
K083740,2026-W08,2026-05-09
K120719,2026-W12,2026-05-09
K163588,2026-W16,2026-05-09
K194514,2026-W19,2026-05-09
K123475,2026-W12,2026-05-10
K160011,2026-W16,2026-05-10
K162070,2026-W16,2026-05-10
K182034,2026-W18,2026-05-10
K182569,2026-W18,2026-05-10
K021525,2026-W02,2026-05-11
K032129,2026-W03,2026-05-11
K153636,2026-W15,2026-05-11
K183546,2026-W18,2026-05-11
K192689,2026-W19,2026-05-11
K020675,2026-W02,2026-05-12
K022568,2026-W02,2026-05-12
K022997,2026-W02,2026-05-12
K053379,2026-W05,2026-05-12
K070294,2026-W07,2026-05-12
K141505,2026-W14,2026-05-12
K153014,2026-W15,2026-05-12
K172336,2026-W17,2026-05-12
K181832,2026-W18,2026-05-12
K021269,2026-W02,2026-05-13
K031195,2026-W03,2026-05-13
K062252,2026-W06,2026-05-13
K183452,2026-W18,2026-05-13
K191116,2026-W19,2026-05-13
K082150,2026-W08,2026-05-14
K083092,2026-W08,2026-05-14
K122424,2026-W12,2026-05-14
K130419,2026-W13,2026-05-14
K163531,2026-W16,2026-05-14
K171841,2026-W17,2026-05-14
K182583,2026-W18,2026-05-14
K202158,2026-W20,2026-05-14
K030186,2026-W03,2026-05-15
K120075,2026-W12,2026-05-15
K133796,2026-W13,2026-05-15
K161748,2026-W16,2026-05-15
K171975,2026-W17,2026-05-15
K194516,2026-W19,2026-05-15
K200773,2026-W20,2026-05-15
K063890,2026-W06,2026-05-16
K081006,2026-W08,2026-05-16
K101091,2026-W10,2026-05-16
K150028,2026-W15,2026-05-16
K163404,2026-W16,2026-05-16
K163642,2026-W16,2026-05-16
K170905,2026-W17,2026-05-16
K172764,2026-W17,2026-05-16
K181548,2026-W18,2026-05-16
K181745,2026-W18,2026-05-16
K182255,2026-W18,2026-05-16
K182751,2026-W18,2026-05-16
K192634,2026-W19,2026-05-16
K192764,2026-W19,2026-05-16
K202158,2026-W20,2026-05-16
K021186,2026-W02,2026-05-17
K102053,2026-W10,2026-05-17
K163522,2026-W16,2026-05-17
K171000,2026-W17,2026-05-17
K172336,2026-W17,2026-05-17
K182773,2026-W18,2026-05-17
K193872,2026-W19,2026-05-17
K022481,2026-W02,2026-05-18
K063866,2026-W06,2026-05-18
K102330,2026-W10,2026-05-18
K130285,2026-W13,2026-05-18
K151238,2026-W15,2026-05-18
K152553,2026-W15,2026-05-18
K161829,2026-W16,2026-05-18
K163522,2026-W16,2026-05-18
K170905,2026-W17,2026-05-18
K171323,2026-W17,2026-05-18
K172764,2026-W17,2026-05-18
K191794,2026-W19,2026-05-18
K193891,2026-W19,2026-05-18
K202303,2026-W20,2026-05-18
K021382,2026-W02,2026-05-19
K030865,2026-W03,2026-05-19
K131337,2026-W13,2026-05-19
K150580,2026-W15,2026-05-19
K152612,2026-W15,2026-05-19
K152627,2026-W15,2026-05-19
K161829,2026-W16,2026-05-19
K182255,2026-W18,2026-05-19
K053420,2026-W05,2026-05-20
K061899,2026-W06,2026-05-20
K063659,2026-W06,2026-05-20
K083191,2026-W08,2026-05-20
K100149,2026-W10,2026-05-20
K111748,2026-W11,2026-05-20
K160061,2026-W16,2026-05-20
K170709,2026-W17,2026-05-20
K170709,2026-W17,2026-05-20
K204185,2026-W20,2026-05-20
K020355,2026-W02,2026-05-21
K022751,2026-W02,2026-05-21
K062862,2026-W06,2026-05-21
K063237,2026-W06,2026-05-21
K141369,2026-W14,2026-05-21
K151200,2026-W15,2026-05-21
K170989,2026-W17,2026-05-21
K192696,2026-W19,2026-05-21
K210343,2026-W21,2026-05-21
K030865,2026-W03,2026-05-22
K070944,2026-W07,2026-05-22
K073519,2026-W07,2026-05-22
K142088,2026-W14,2026-05-22
K172087,2026-W17,2026-05-22
K181878,2026-W18,2026-05-22
K190375,2026-W19,2026-05-22
K031507,2026-W03,2026-05-23
K033128,2026-W03,2026-05-23
K053387,2026-W05,2026-05-23
K061059,2026-W06,2026-05-23
K083457,2026-W08,2026-05-23
K094078,2026-W09,2026-05-23
K131695,2026-W13,2026-05-23
K133581,2026-W13,2026-05-23
K191794,2026-W19,2026-05-23
K202846,2026-W20,2026-05-23
K210648,2026-W21,2026-05-23
K212707,2026-W21,2026-05-23
K032506,2026-W03,2026-05-24
K032923,2026-W03,2026-05-24
K130566,2026-W13,2026-05-24
K132760,2026-W13,2026-05-24
K031574,2026-W03,2026-05-25
K061059,2026-W06,2026-05-25
K072309,2026-W07,2026-05-25
K132033,2026-W13,2026-05-25
K133581,2026-W13,2026-05-25
K151311,2026-W15,2026-05-25
K171184,2026-W17,2026-05-25
K190168,2026-W19,2026-05-25
K193471,2026-W19,2026-05-25
K202846,2026-W20,2026-05-25
K020728,2026-W02,2026-05-26
K061126,2026-W06,2026-05-26
K083044,2026-W08,2026-05-26
K091831,2026-W09,2026-05-26
K121613,2026-W12,2026-05-26
K162962,2026-W16,2026-05-26
K170014,2026-W17,2026-05-26
K172723,2026-W17,2026-05-26
K182188,2026-W18,2026-05-26
K210144,2026-W21,2026-05-26
K224028,2026-W22,2026-05-26
K021019,2026-W02,2026-05-27
K030648,2026-W03,2026-05-27
K031507,2026-W03,2026-05-27
K042880,2026-W04,2026-05-27
K053387,2026-W05,2026-05-27
K070806,2026-W07,2026-05-27
K073653,2026-W07,2026-05-27
K172832,2026-W17,2026-05-27
K192693,2026-W19,2026-05-27
K200201,2026-W20,2026-05-27
K220943,2026-W22,2026-05-27
K223789,2026-W22,2026-05-27
K062887,2026-W06,2026-05-28
K073207,2026-W07,2026-05-28
K082657,2026-W08,2026-05-28
K150453,2026-W15,2026-05-28
K151200,2026-W15,2026-05-28
K204114,2026-W20,2026-05-28
K213985,2026-W21,2026-05-28
K214320,2026-W21,2026-05-28
K221383,2026-W22,2026-05-28
K222355,2026-W22,2026-05-28
K021588,2026-W02,2026-05-29
K033641,2026-W03,2026-05-29
K090311,2026-W09,2026-05-29
K101680,2026-W10,2026-05-29
K141836,2026-W14,2026-05-29
K160095,2026-W16,2026-05-29
K160317,2026-W16,2026-05-29
K183686,2026-W18,2026-05-29
K203080,2026-W20,2026-05-29
K210078,2026-W21,2026-05-29
K022072,2026-W02,2026-05-30
K031771,2026-W03,2026-05-30
K052666,2026-W05,2026-05-30
K073519,2026-W07,2026-05-30
K130821,2026-W13,2026-05-30
K150771,2026-W15,2026-05-30
K152130,2026-W15,2026-05-30
K152330,2026-W15,2026-05-30
K170449,2026-W17,2026-05-30
K191955,2026-W19,2026-05-30
K201948,2026-W20,2026-05-30
K220213,2026-W22,2026-05-30
K221809,2026-W22,2026-05-30
K222792,2026-W22,2026-05-30
K223901,2026-W22,2026-05-30
K032729,2026-W03,2026-05-31
K081960,2026-W08,2026-05-31
K153113,2026-W15,2026-05-31
K162595,2026-W16,2026-05-31
K170907,2026-W17,2026-05-31
K171548,2026-W17,2026-05-31
K190452,2026-W19,2026-05-31
K200103,2026-W20,2026-05-31
K210015,2026-W21,2026-05-31
K021939,2026-W02,2026-06-01
K033553,2026-W03,2026-06-01
K060562,2026-W06,2026-06-01
K072322,2026-W07,2026-06-01
K082657,2026-W08,2026-06-01
K101491,2026-W10,2026-06-01
K111171,2026-W11,2026-06-01
K151012,2026-W15,2026-06-01
K151317,2026-W15,2026-06-01
K160628,2026-W16,2026-06-01
K162796,2026-W16,2026-06-01
K170101,2026-W17,2026-06-01
K182453,2026-W18,2026-06-01
K194367,2026-W19,2026-06-01
K203120,2026-W20,2026-06-01
K224847,2026-W22,2026-06-01
K021939,2026-W02,2026-06-02
K031716,2026-W03,2026-06-02
K032660,2026-W03,2026-06-02
K033143,2026-W03,2026-06-02
K033550,2026-W03,2026-06-02
K102485,2026-W10,2026-06-02
K152330,2026-W15,2026-06-02
K153066,2026-W15,2026-06-02
K163561,2026-W16,2026-06-02
K172132,2026-W17,2026-06-02
K194650,2026-W19,2026-06-02
K221533,2026-W22,2026-06-02
K021013,2026-W02,2026-06-03
K033143,2026-W03,2026-06-03
K060956,2026-W06,2026-06-03
K093352,2026-W09,2026-06-03
K100004,2026-W10,2026-06-03
K162433,2026-W16,2026-06-03
K180905,2026-W18,2026-06-03
K030550,2026-W03,2026-06-04
K052990,2026-W05,2026-06-04
K070191,2026-W07,2026-06-04
K073207,2026-W07,2026-06-04
K080777,2026-W08,2026-06-04
K151239,2026-W15,2026-06-04
K183754,2026-W18,2026-06-04
K220465,2026-W22,2026-06-04
K232660,2026-W23,2026-06-04
K022072,2026-W02,2026-06-05
K031994,2026-W03,2026-06-05
K092924,2026-W09,2026-06-05
K093986,2026-W09,2026-06-05
K094273,2026-W09,2026-06-05
K180692,2026-W18,2026-06-05
K221234,2026-W22,2026-06-05
K224402,2026-W22,2026-06-05
K031157,2026-W03,2026-06-06
K032523,2026-W03,2026-06-06
K102954,2026-W10,2026-06-06
K110440,2026-W11,2026-06-06
K120254,2026-W12,2026-06-06
K152721,2026-W15,2026-06-06
K153317,2026-W15,2026-06-06
K181919,2026-W18,2026-06-06
K224420,2026-W22,2026-06-06
K041917,2026-W04,2026-06-07
K042397,2026-W04,2026-06-07
K072322,2026-W07,2026-06-07
K101512,2026-W10,2026-06-07
K141454,2026-W14,2026-06-07
K143243,2026-W14,2026-06-07
K150771,2026-W15,2026-06-07
K151616,2026-W15,2026-06-07
K152348,2026-W15,2026-06-07
K153262,2026-W15,2026-06-07
K182873,2026-W18,2026-06-07
K210241,2026-W21,2026-06-07
K233260,2026-W23,2026-06-07
K021146,2026-W02,2026-06-08
K074509,2026-W07,2026-06-08
K110372,2026-W11,2026-06-08
K112287,2026-W11,2026-06-08
K122203,2026-W12,2026-06-08
K123210,2026-W12,2026-06-08
K152620,2026-W15,2026-06-08
K183426,2026-W18,2026-06-08
K183754,2026-W18,2026-06-08
K224811,2026-W22,2026-06-08
K022243,2026-W02,2026-06-09
K040980,2026-W04,2026-06-09
K041350,2026-W04,2026-06-09
K070594,2026-W07,2026-06-09
K070925,2026-W07,2026-06-09
K093677,2026-W09,2026-06-09
K100991,2026-W10,2026-06-09
K102861,2026-W10,2026-06-09
K122203,2026-W12,2026-06-09
K162519,2026-W16,2026-06-09
K172122,2026-W17,2026-06-09
K023350,2026-W02,2026-06-10
K053414,2026-W05,2026-06-10
K060907,2026-W06,2026-06-10
K100991,2026-W10,2026-06-10
K103450,2026-W10,2026-06-10
K161188,2026-W16,2026-06-10
K162312,2026-W16,2026-06-10
K222963,2026-W22,2026-06-10
K230970,2026-W23,2026-06-10
K020365,2026-W02,2026-06-11
K051655,2026-W05,2026-06-11
K062054,2026-W06,2026-06-11
K133547,2026-W13,2026-06-11
K210827,2026-W21,2026-06-11
K214539,2026-W21,2026-06-11
K233057,2026-W23,2026-06-11
K042006,2026-W04,2026-06-12
K102002,2026-W10,2026-06-12
K133102,2026-W13,2026-06-12
K150662,2026-W15,2026-06-12
K163305,2026-W16,2026-06-12
K163570,2026-W16,2026-06-12
K210833,2026-W21,2026-06-12
K211499,2026-W21,2026-06-12
K240259,2026-W24,2026-06-12
K032683,2026-W03,2026-06-13
K040002,2026-W04,2026-06-13
K053414,2026-W05,2026-06-13
K062346,2026-W06,2026-06-13
K084320,2026-W08,2026-06-13
K092452,2026-W09,2026-06-13
K142077,2026-W14,2026-06-13
K150452,2026-W15,2026-06-13
K152432,2026-W15,2026-06-13
K152843,2026-W15,2026-06-13
K161495,2026-W16,2026-06-13
K162201,2026-W16,2026-06-13
K162550,2026-W16,2026-06-13
K172341,2026-W17,2026-06-13
K181534,2026-W18,2026-06-13
K183136,2026-W18,2026-06-13
K230993,2026-W23,2026-06-13
K041917,2026-W04,2026-06-14
K062054,2026-W06,2026-06-14
K063161,2026-W06,2026-06-14
K103166,2026-W10,2026-06-14
K133931,2026-W13,2026-06-14
K141571,2026-W14,2026-06-14
K150185,2026-W15,2026-06-14
K150852,2026-W15,2026-06-14
K151862,2026-W15,2026-06-14
K200314,2026-W20,2026-06-14
K213837,2026-W21,2026-06-14
K020365,2026-W02,2026-06-15
K042780,2026-W04,2026-06-15
K042967,2026-W04,2026-06-15
K150156,2026-W15,2026-06-15
K153143,2026-W15,2026-06-15
K182368,2026-W18,2026-06-15
K193954,2026-W19,2026-06-15
K200762,2026-W20,2026-06-15
K021229,2026-W02,2026-06-16
K031379,2026-W03,2026-06-16
K032683,2026-W03,2026-06-16
K053006,2026-W05,2026-06-16
K094338,2026-W09,2026-06-16
K150452,2026-W15,2026-06-16
K151591,2026-W15,2026-06-16
K153131,2026-W15,2026-06-16
K161188,2026-W16,2026-06-16
K190352,2026-W19,2026-06-16
K221312,2026-W22,2026-06-16
K242135,2026-W24,2026-06-16
K252139,2026-W25,2026-06-16
K020029,2026-W02,2026-06-17
K021195,2026-W02,2026-06-17
K031807,2026-W03,2026-06-17
K092236,2026-W09,2026-06-17
K092521,2026-W09,2026-06-17
K142122,2026-W14,2026-06-17
K152793,2026-W15,2026-06-17
K162505,2026-W16,2026-06-17
K170619,2026-W17,2026-06-17
K182327,2026-W18,2026-06-17
K183429,2026-W18,2026-06-17
K213895,2026-W21,2026-06-17
K243429,2026-W24,2026-06-17
K243568,2026-W24,2026-06-17
K250502,2026-W25,2026-06-17
K022344,2026-W02,2026-06-18
K043062,2026-W04,2026-06-18
K050972,2026-W05,2026-06-18
K072914,2026-W07,2026-06-18
K081825,2026-W08,2026-06-18
K121970,2026-W12,2026-06-18
K182074,2026-W18,2026-06-18
K221263,2026-W22,2026-06-18
K230088,2026-W23,2026-06-18
K241015,2026-W24,2026-06-18
K022887,2026-W02,2026-06-19
K111035,2026-W11,2026-06-19
K141553,2026-W14,2026-06-19
K163344,2026-W16,2026-06-19
K182441,2026-W18,2026-06-19
K230922,2026-W23,2026-06-19
K251550,2026-W25,2026-06-19
K252580,2026-W25,2026-06-19
K033049,2026-W03,2026-06-20
K071370,2026-W07,2026-06-20
K082251,2026-W08,2026-06-20
K100674,2026-W10,2026-06-20
K101710,2026-W10,2026-06-20
K102421,2026-W10,2026-06-20
K123130,2026-W12,2026-06-20
K151966,2026-W15,2026-06-20
K161495,2026-W16,2026-06-20
K162505,2026-W16,2026-06-20
K172020,2026-W17,2026-06-20
K183271,2026-W18,2026-06-20
K243497,2026-W24,2026-06-20
K032765,2026-W03,2026-06-21
K043519,2026-W04,2026-06-21
K051826,2026-W05,2026-06-21
K060155,2026-W06,2026-06-21
K070938,2026-W07,2026-06-21
K072914,2026-W07,2026-06-21
K120868,2026-W12,2026-06-21
K162680,2026-W16,2026-06-21
K163030,2026-W16,2026-06-21
K170641,2026-W17,2026-06-21
K180119,2026-W18,2026-06-21
K180534,2026-W18,2026-06-21
K183270,2026-W18,2026-06-21
K191574,2026-W19,2026-06-21
K202655,2026-W20,2026-06-21
K224812,2026-W22,2026-06-21
K252548,2026-W25,2026-06-21
K023457,2026-W02,2026-06-22
K040630,2026-W04,2026-06-22
K042967,2026-W04,2026-06-22
K050457,2026-W05,2026-06-22
K053314,2026-W05,2026-06-22
K103172,2026-W10,2026-06-22
K121970,2026-W12,2026-06-22
K171080,2026-W17,2026-06-22
K201959,2026-W20,2026-06-22
K222935,2026-W22,2026-06-22
K031401,2026-W03,2026-06-23
K060852,2026-W06,2026-06-23
K070513,2026-W07,2026-06-23
K083295,2026-W08,2026-06-23
K100350,2026-W10,2026-06-23
K121212,2026-W12,2026-06-23
K141795,2026-W14,2026-06-23
K143380,2026-W14,2026-06-23
K162680,2026-W16,2026-06-23
K172533,2026-W17,2026-06-23
K221312,2026-W22,2026-06-23
K030343,2026-W03,2026-06-24
K040095,2026-W04,2026-06-24
K042998,2026-W04,2026-06-24
K051425,2026-W05,2026-06-24
K052823,2026-W05,2026-06-24
K063456,2026-W06,2026-06-24
K083295,2026-W08,2026-06-24
K170154,2026-W17,2026-06-24
K172020,2026-W17,2026-06-24
K183124,2026-W18,2026-06-24
K220758,2026-W22,2026-06-24
K230041,2026-W23,2026-06-24
K232559,2026-W23,2026-06-24
K261362,2026-W26,2026-06-24
K020799,2026-W02,2026-06-25
K021276,2026-W02,2026-06-25
K052071,2026-W05,2026-06-25
K063637,2026-W06,2026-06-25
K084004,2026-W08,2026-06-25
K141594,2026-W14,2026-06-25
K172349,2026-W17,2026-06-25
K181669,2026-W18,2026-06-25
K183145,2026-W18,2026-06-25
K192566,2026-W19,2026-06-25
K251847,2026-W25,2026-06-25
K251847,2026-W25,2026-06-25
K033260,2026-W03,2026-06-26
K051365,2026-W05,2026-06-26
K060128,2026-W06,2026-06-26
K090355,2026-W09,2026-06-26
K101710,2026-W10,2026-06-26
K110267,2026-W11,2026-06-26
K123566,2026-W12,2026-06-26
K153003,2026-W15,2026-06-26
K180436,2026-W18,2026-06-26
K191242,2026-W19,2026-06-26
K231522,2026-W23,2026-06-26
K243900,2026-W24,2026-06-26
K030097,2026-W03,2026-06-27
K032123,2026-W03,2026-06-27
K070366,2026-W07,2026-06-27
K073837,2026-W07,2026-06-27
K103088,2026-W10,2026-06-27
K121009,2026-W12,2026-06-27
K121472,2026-W12,2026-06-27
K161974,2026-W16,2026-06-27
K200634,2026-W20,2026-06-27
K222935,2026-W22,2026-06-27
K230922,2026-W23,2026-06-27
K232107,2026-W23,2026-06-27
K250560,2026-W25,2026-06-27
K021695,2026-W02,2026-06-28
K021735,2026-W02,2026-06-28
K022082,2026-W02,2026-06-28
K063625,2026-W06,2026-06-28
K071199,2026-W07,2026-06-28
K071354,2026-W07,2026-06-28
K092677,2026-W09,2026-06-28
K151517,2026-W15,2026-06-28
K152960,2026-W15,2026-06-28
K153533,2026-W15,2026-06-28
K160941,2026-W16,2026-06-28
K163449,2026-W16,2026-06-28
K172762,2026-W17,2026-06-28
K191923,2026-W19,2026-06-28
K222472,2026-W22,2026-06-28
K224812,2026-W22,2026-06-28
K241407,2026-W24,2026-06-28
K252495,2026-W25,2026-06-28
K262255,2026-W26,2026-06-28
K021180,2026-W02,2026-06-29
K053014,2026-W05,2026-06-29
K083483,2026-W08,2026-06-29
K092915,2026-W09,2026-06-29
K152369,2026-W15,2026-06-29
K153665,2026-W15,2026-06-29
K163067,2026-W16,2026-06-29
K163283,2026-W16,2026-06-29
K190400,2026-W19,2026-06-29
K190933,2026-W19,2026-06-29
K191621,2026-W19,2026-06-29
K191719,2026-W19,2026-06-29
K211412,2026-W21,2026-06-29
K212210,2026-W21,2026-06-29
K253619,2026-W25,2026-06-29
K271516,2026-W27,2026-06-29
K021765,2026-W02,2026-06-30
K031459,2026-W03,2026-06-30
K062791,2026-W06,2026-06-30
K092717,2026-W09,2026-06-30
K092764,2026-W09,2026-06-30
K111335,2026-W11,2026-06-30
K111642,2026-W11,2026-06-30
K120367,2026-W12,2026-06-30
K121871,2026-W12,2026-06-30
K143528,2026-W14,2026-06-30
K150885,2026-W15,2026-06-30
K162254,2026-W16,2026-06-30
K163207,2026-W16,2026-06-30
K171269,2026-W17,2026-06-30
K183145,2026-W18,2026-06-30
K183204,2026-W18,2026-06-30
K183409,2026-W18,2026-06-30
K213815,2026-W21,2026-06-30
K244523,2026-W24,2026-06-30
K272332,2026-W27,2026-06-30
K022453,2026-W02,2026-07-01
K040122,2026-W04,2026-07-01
K040665,2026-W04,2026-07-01
K063637,2026-W06,2026-07-01
K094046,2026-W09,2026-07-01
K163427,2026-W16,2026-07-01
K170052,2026-W17,2026-07-01
K171148,2026-W17,2026-07-01
K180436,2026-W18,2026-07-01
K180643,2026-W18,2026-07-01
K190617,2026-W19,2026-07-01
K213948,2026-W21,2026-07-01
K262255,2026-W26,2026-07-01
K270470,2026-W27,2026-07-01
K271367,2026-W27,2026-07-01
K070611,2026-W07,2026-07-02
K072566,2026-W07,2026-07-02
K103196,2026-W10,2026-07-02
K103405,2026-W10,2026-07-02
K162599,2026-W16,2026-07-02
K163397,2026-W16,2026-07-02
K181033,2026-W18,2026-07-02
K181380,2026-W18,2026-07-02
K250071,2026-W25,2026-07-02
K253241,2026-W25,2026-07-02
K253241,2026-W25,2026-07-02
K021695,2026-W02,2026-07-03
K032162,2026-W03,2026-07-03
K040079,2026-W04,2026-07-03
K060048,2026-W06,2026-07-03
K061722,2026-W06,2026-07-03
K070849,2026-W07,2026-07-03
K072912,2026-W07,2026-07-03
K074390,2026-W07,2026-07-03
K082911,2026-W08,2026-07-03
K122869,2026-W12,2026-07-03
K153270,2026-W15,2026-07-03
K161927,2026-W16,2026-07-03
K200533,2026-W20,2026-07-03
K273718,2026-W27,2026-07-03
K021848,2026-W02,2026-07-04
K072649,2026-W07,2026-07-04
K074071,2026-W07,2026-07-04
K120367,2026-W12,2026-07-04
K152687,2026-W15,2026-07-04
K152982,2026-W15,2026-07-04
K163207,2026-W16,2026-07-04
K260187,2026-W26,2026-07-04
K030265,2026-W03,2026-07-05
K112617,2026-W11,2026-07-05
K150885,2026-W15,2026-07-05
K161779,2026-W16,2026-07-05
K221411,2026-W22,2026-07-05
K242747,2026-W24,2026-07-05
K250986,2026-W25,2026-07-05
K270246,2026-W27,2026-07-05
K270542,2026-W27,2026-07-05
K043387,2026-W04,2026-07-06
K062806,2026-W06,2026-07-06
K071885,2026-W07,2026-07-06
K072842,2026-W07,2026-07-06
K073845,2026-W07,2026-07-06
K093267,2026-W09,2026-07-06
K151472,2026-W15,2026-07-06
K171317,2026-W17,2026-07-06
K214174,2026-W21,2026-07-06
K250949,2026-W25,2026-07-06
K251125,2026-W25,2026-07-06
K272026,2026-W27,2026-07-06
K284088,2026-W28,2026-07-06
K021249,2026-W02,2026-07-07
K050734,2026-W05,2026-07-07
K061752,2026-W06,2026-07-07
K093304,2026-W09,2026-07-07
K100272,2026-W10,2026-07-07
K152242,2026-W15,2026-07-07
K153278,2026-W15,2026-07-07
K161136,2026-W16,2026-07-07
K161532,2026-W16,2026-07-07
K171425,2026-W17,2026-07-07
K183415,2026-W18,2026-07-07
K263811,2026-W26,2026-07-07
K273387,2026-W27,2026-07-07
K042645,2026-W04,2026-07-08
K052274,2026-W05,2026-07-08
K081731,2026-W08,2026-07-08
K150789,2026-W15,2026-07-08
K162911,2026-W16,2026-07-08
K172650,2026-W17,2026-07-08
K221892,2026-W22,2026-07-08
K040122,2026-W04,2026-07-09
K080150,2026-W08,2026-07-09
K111391,2026-W11,2026-07-09
K112768,2026-W11,2026-07-09
K161004,2026-W16,2026-07-09
K161462,2026-W16,2026-07-09
K162235,2026-W16,2026-07-09
K182152,2026-W18,2026-07-09
K192935,2026-W19,2026-07-09
K203362,2026-W20,2026-07-09
K232836,2026-W23,2026-07-09
K240995,2026-W24,2026-07-09
K260533,2026-W26,2026-07-09
K281998,2026-W28,2026-07-09
K282134,2026-W28,2026-07-09
K020660,2026-W02,2026-07-10
K020955,2026-W02,2026-07-10
K030232,2026-W03,2026-07-10
K031255,2026-W03,2026-07-10
K041752,2026-W04,2026-07-10
K041782,2026-W04,2026-07-10
K062141,2026-W06,2026-07-10
K062499,2026-W06,2026-07-10
K071453,2026-W07,2026-07-10
K074121,2026-W07,2026-07-10
K091027,2026-W09,2026-07-10
K150274,2026-W15,2026-07-10
K151683,2026-W15,2026-07-10
K181774,2026-W18,2026-07-10
K182727,2026-W18,2026-07-10
K183712,2026-W18,2026-07-10
K192596,2026-W19,2026-07-10
K203958,2026-W20,2026-07-10
K240574,2026-W24,2026-07-10
K272297,2026-W27,2026-07-10
K280602,2026-W28,2026-07-10
K282535,2026-W28,2026-07-10
K021063,2026-W02,2026-07-11
K041752,2026-W04,2026-07-11
K072842,2026-W07,2026-07-11
K081593,2026-W08,2026-07-11
K100713,2026-W10,2026-07-11
K150612,2026-W15,2026-07-11
K151971,2026-W15,2026-07-11
K152316,2026-W15,2026-07-11
K153019,2026-W15,2026-07-11
K170514,2026-W17,2026-07-11
K211892,2026-W21,2026-07-11
K232113,2026-W23,2026-07-11
K242109,2026-W24,2026-07-11
K254137,2026-W25,2026-07-11
K271969,2026-W27,2026-07-11
K272223,2026-W27,2026-07-11
K023328,2026-W02,2026-07-12
K030803,2026-W03,2026-07-12
K032026,2026-W03,2026-07-12
K032572,2026-W03,2026-07-12
K033628,2026-W03,2026-07-12
K050863,2026-W05,2026-07-12
K052268,2026-W05,2026-07-12
K061631,2026-W06,2026-07-12
K063025,2026-W06,2026-07-12
K082405,2026-W08,2026-07-12
K083918,2026-W08,2026-07-12
K093431,2026-W09,2026-07-12
K100753,2026-W10,2026-07-12
K153179,2026-W15,2026-07-12
K162032,2026-W16,2026-07-12
K162990,2026-W16,2026-07-12
K170995,2026-W17,2026-07-12
K171566,2026-W17,2026-07-12
K271921,2026-W27,2026-07-12
K273209,2026-W27,2026-07-12
K283054,2026-W28,2026-07-12
K020177,2026-W02,2026-07-13
K020801,2026-W02,2026-07-13
K020830,2026-W02,2026-07-13
K021148,2026-W02,2026-07-13
K021895,2026-W02,2026-07-13
K021930,2026-W02,2026-07-13
K022654,2026-W02,2026-07-13
K023059,2026-W02,2026-07-13
K030542,2026-W03,2026-07-13
K032972,2026-W03,2026-07-13
K041782,2026-W04,2026-07-13
K043316,2026-W04,2026-07-13
K043456,2026-W04,2026-07-13
K050704,2026-W05,2026-07-13
K050961,2026-W05,2026-07-13
K050973,2026-W05,2026-07-13
K051089,2026-W05,2026-07-13
K052268,2026-W05,2026-07-13
K052366,2026-W05,2026-07-13
K060859,2026-W06,2026-07-13
K061455,2026-W06,2026-07-13
K061518,2026-W06,2026-07-13
K062959,2026-W06,2026-07-13
K062973,2026-W06,2026-07-13
K063156,2026-W06,2026-07-13
K064025,2026-W06,2026-07-13
K070194,2026-W07,2026-07-13
K070712,2026-W07,2026-07-13
K071379,2026-W07,2026-07-13
K072122,2026-W07,2026-07-13
K072632,2026-W07,2026-07-13
K080638,2026-W08,2026-07-13
K081731,2026-W08,2026-07-13
K083901,2026-W08,2026-07-13
K091636,2026-W09,2026-07-13
K101128,2026-W10,2026-07-13
K103619,2026-W10,2026-07-13
K112472,2026-W11,2026-07-13
K120725,2026-W12,2026-07-13
K120986,2026-W12,2026-07-13
K123284,2026-W12,2026-07-13
K131480,2026-W13,2026-07-13
K141211,2026-W14,2026-07-13
K150155,2026-W15,2026-07-13
K151069,2026-W15,2026-07-13
K151286,2026-W15,2026-07-13
K152402,2026-W15,2026-07-13
K161138,2026-W16,2026-07-13
K162522,2026-W16,2026-07-13
K170226,2026-W17,2026-07-13
K170908,2026-W17,2026-07-13
K181202,2026-W18,2026-07-13
K181661,2026-W18,2026-07-13
K182051,2026-W18,2026-07-13
K182097,2026-W18,2026-07-13
K182130,2026-W18,2026-07-13
K182309,2026-W18,2026-07-13
K182309,2026-W18,2026-07-13
K183573,2026-W18,2026-07-13
K190646,2026-W19,2026-07-13
K192781,2026-W19,2026-07-13
K210361,2026-W21,2026-07-13
K222315,2026-W22,2026-07-13
K223389,2026-W22,2026-07-13
K223566,2026-W22,2026-07-13
K224769,2026-W22,2026-07-13
K233519,2026-W23,2026-07-13
K241556,2026-W24,2026-07-13
K241769,2026-W24,2026-07-13
K242481,2026-W24,2026-07-13
K250465,2026-W25,2026-07-13
K252122,2026-W25,2026-07-13
K253335,2026-W25,2026-07-13
K270497,2026-W27,2026-07-13
K271180,2026-W27,2026-07-13
K271429,2026-W27,2026-07-13
K280555,2026-W28,2026-07-13
K280943,2026-W28,2026-07-13
K282894,2026-W28,2026-07-13
K291093,2026-W29,2026-07-13
K292717,2026-W29,2026-07-13
K293357,2026-W29,2026-07-13
K293696,2026-W29,2026-07-13
K021785,2026-W02,2026-07-14
K022565,2026-W02,2026-07-14
K023266,2026-W02,2026-07-14
K030298,2026-W03,2026-07-14
K030542,2026-W03,2026-07-14
K030854,2026-W03,2026-07-14
K031608,2026-W03,2026-07-14
K031815,2026-W03,2026-07-14
K033284,2026-W03,2026-07-14
K033291,2026-W03,2026-07-14
K033310,2026-W03,2026-07-14
K033419,2026-W03,2026-07-14
K043095,2026-W04,2026-07-14
K043242,2026-W04,2026-07-14
K050566,2026-W05,2026-07-14
K052829,2026-W05,2026-07-14
K060488,2026-W06,2026-07-14
K061752,2026-W06,2026-07-14
K063348,2026-W06,2026-07-14
K063939,2026-W06,2026-07-14
K070046,2026-W07,2026-07-14
K072287,2026-W07,2026-07-14
K072894,2026-W07,2026-07-14
K073594,2026-W07,2026-07-14
K092110,2026-W09,2026-07-14
K093593,2026-W09,2026-07-14
K094106,2026-W09,2026-07-14
K110005,2026-W11,2026-07-14
K113042,2026-W11,2026-07-14
K122375,2026-W12,2026-07-14
K152377,2026-W15,2026-07-14
K153135,2026-W15,2026-07-14
K160807,2026-W16,2026-07-14
K162534,2026-W16,2026-07-14
K163451,2026-W16,2026-07-14
K172223,2026-W17,2026-07-14
K180150,2026-W18,2026-07-14
K180644,2026-W18,2026-07-14
K181022,2026-W18,2026-07-14
K181737,2026-W18,2026-07-14
K181788,2026-W18,2026-07-14
K183252,2026-W18,2026-07-14
K183738,2026-W18,2026-07-14
K190041,2026-W19,2026-07-14
K201818,2026-W20,2026-07-14
K202434,2026-W20,2026-07-14
K202536,2026-W20,2026-07-14
K203362,2026-W20,2026-07-14
K203551,2026-W20,2026-07-14
K210593,2026-W21,2026-07-14
K211820,2026-W21,2026-07-14
K214154,2026-W21,2026-07-14
K223528,2026-W22,2026-07-14
K230863,2026-W23,2026-07-14
K230909,2026-W23,2026-07-14
K231024,2026-W23,2026-07-14
K241070,2026-W24,2026-07-14
K250684,2026-W25,2026-07-14
K253091,2026-W25,2026-07-14
K260859,2026-W26,2026-07-14
K261554,2026-W26,2026-07-14
K273473,2026-W27,2026-07-14
K280249,2026-W28,2026-07-14
K284896,2026-W28,2026-07-14
K292243,2026-W29,2026-07-14
K293256,2026-W29,2026-07-14
K021131,2026-W02,2026-07-15
K021895,2026-W02,2026-07-15
K022287,2026-W02,2026-07-15
K030231,2026-W03,2026-07-15
K030857,2026-W03,2026-07-15
K032176,2026-W03,2026-07-15
K032320,2026-W03,2026-07-15
K032707,2026-W03,2026-07-15
K032750,2026-W03,2026-07-15
K033537,2026-W03,2026-07-15
K040405,2026-W04,2026-07-15
K041795,2026-W04,2026-07-15
K042670,2026-W04,2026-07-15
K042705,2026-W04,2026-07-15
K043358,2026-W04,2026-07-15
K043518,2026-W04,2026-07-15
K052322,2026-W05,2026-07-15
K060272,2026-W06,2026-07-15
K061473,2026-W06,2026-07-15
K061654,2026-W06,2026-07-15
K062414,2026-W06,2026-07-15
K063113,2026-W06,2026-07-15
K080354,2026-W08,2026-07-15
K081505,2026-W08,2026-07-15
K084319,2026-W08,2026-07-15
K101490,2026-W10,2026-07-15
K102341,2026-W10,2026-07-15
K102478,2026-W10,2026-07-15
K103115,2026-W10,2026-07-15
K112280,2026-W11,2026-07-15
K121536,2026-W12,2026-07-15
K121570,2026-W12,2026-07-15
K123617,2026-W12,2026-07-15
K140121,2026-W14,2026-07-15
K150594,2026-W15,2026-07-15
K150617,2026-W15,2026-07-15
K150814,2026-W15,2026-07-15
K151864,2026-W15,2026-07-15
K160903,2026-W16,2026-07-15
K161339,2026-W16,2026-07-15
K162168,2026-W16,2026-07-15
K162296,2026-W16,2026-07-15
K163133,2026-W16,2026-07-15
K163406,2026-W16,2026-07-15
K170125,2026-W17,2026-07-15
K170415,2026-W17,2026-07-15
K172340,2026-W17,2026-07-15
K180020,2026-W18,2026-07-15
K180398,2026-W18,2026-07-15
K182250,2026-W18,2026-07-15
K182458,2026-W18,2026-07-15
K192496,2026-W19,2026-07-15
K200413,2026-W20,2026-07-15
K201581,2026-W20,2026-07-15
K202589,2026-W20,2026-07-15
K210519,2026-W21,2026-07-15
K214034,2026-W21,2026-07-15
K221342,2026-W22,2026-07-15
K223690,2026-W22,2026-07-15
K223742,2026-W22,2026-07-15
K223811,2026-W22,2026-07-15
K231166,2026-W23,2026-07-15
K242420,2026-W24,2026-07-15
K242420,2026-W24,2026-07-15
K252291,2026-W25,2026-07-15
K252291,2026-W25,2026-07-15
K253208,2026-W25,2026-07-15
K253208,2026-W25,2026-07-15
K271725,2026-W27,2026-07-15
K273153,2026-W27,2026-07-15
K273778,2026-W27,2026-07-15
K280941,2026-W28,2026-07-15
K282814,2026-W28,2026-07-15
K284148,2026-W28,2026-07-15
K284685,2026-W28,2026-07-15
K290496,2026-W29,2026-07-15
K290512,2026-W29,2026-07-15
K290741,2026-W29,2026-07-15
K291541,2026-W29,2026-07-15
K020189,2026-W02,2026-07-16
K020594,2026-W02,2026-07-16
K020830,2026-W02,2026-07-16
K022189,2026-W02,2026-07-16
K022601,2026-W02,2026-07-16
K030491,2026-W03,2026-07-16
K030526,2026-W03,2026-07-16
K031387,2026-W03,2026-07-16
K032204,2026-W03,2026-07-16
K032254,2026-W03,2026-07-16
K032762,2026-W03,2026-07-16
K033227,2026-W03,2026-07-16
K033487,2026-W03,2026-07-16
K040925,2026-W04,2026-07-16
K041120,2026-W04,2026-07-16
K041859,2026-W04,2026-07-16
K043168,2026-W04,2026-07-16
K050941,2026-W05,2026-07-16
K051935,2026-W05,2026-07-16
K060468,2026-W06,2026-07-16
K063025,2026-W06,2026-07-16
K070046,2026-W07,2026-07-16
K070323,2026-W07,2026-07-16
K071068,2026-W07,2026-07-16
K082043,2026-W08,2026-07-16
K082342,2026-W08,2026-07-16
K084146,2026-W08,2026-07-16
K084146,2026-W08,2026-07-16
K090370,2026-W09,2026-07-16
K092135,2026-W09,2026-07-16
K093226,2026-W09,2026-07-16
K100839,2026-W10,2026-07-16
K101375,2026-W10,2026-07-16
K102024,2026-W10,2026-07-16
K120666,2026-W12,2026-07-16
K122246,2026-W12,2026-07-16
K123754,2026-W12,2026-07-16
K132396,2026-W13,2026-07-16
K132448,2026-W13,2026-07-16
K142036,2026-W14,2026-07-16
K150522,2026-W15,2026-07-16
K150844,2026-W15,2026-07-16
K151830,2026-W15,2026-07-16
K152007,2026-W15,2026-07-16
K152674,2026-W15,2026-07-16
K170726,2026-W17,2026-07-16
K171044,2026-W17,2026-07-16
K172063,2026-W17,2026-07-16
K172725,2026-W17,2026-07-16
K180051,2026-W18,2026-07-16
K181550,2026-W18,2026-07-16
K182096,2026-W18,2026-07-16
K182439,2026-W18,2026-07-16
K183199,2026-W18,2026-07-16
K191930,2026-W19,2026-07-16
K201182,2026-W20,2026-07-16
K203580,2026-W20,2026-07-16
K212629,2026-W21,2026-07-16
K213557,2026-W21,2026-07-16
K214811,2026-W21,2026-07-16
K220080,2026-W22,2026-07-16
K220080,2026-W22,2026-07-16
K220760,2026-W22,2026-07-16
K222644,2026-W22,2026-07-16
K232085,2026-W23,2026-07-16
K233216,2026-W23,2026-07-16
K233423,2026-W23,2026-07-16
K233587,2026-W23,2026-07-16
K233665,2026-W23,2026-07-16
K233747,2026-W23,2026-07-16
K252832,2026-W25,2026-07-16
K260032,2026-W26,2026-07-16
K262704,2026-W26,2026-07-16
K270304,2026-W27,2026-07-16
K270364,2026-W27,2026-07-16
K270702,2026-W27,2026-07-16
K280341,2026-W28,2026-07-16
K283170,2026-W28,2026-07-16
K283652,2026-W28,2026-07-16
K291655,2026-W29,2026-07-16
K292773,2026-W29,2026-07-16
K292896,2026-W29,2026-07-16
K020752,2026-W02,2026-07-17
K021313,2026-W02,2026-07-17
K021690,2026-W02,2026-07-17
K021806,2026-W02,2026-07-17
K022591,2026-W02,2026-07-17
K022759,2026-W02,2026-07-17
K030262,2026-W03,2026-07-17
K031779,2026-W03,2026-07-17
K032284,2026-W03,2026-07-17
K032750,2026-W03,2026-07-17
K033307,2026-W03,2026-07-17
K033599,2026-W03,2026-07-17
K042629,2026-W04,2026-07-17
K043352,2026-W04,2026-07-17
K050958,2026-W05,2026-07-17
K052885,2026-W05,2026-07-17
K053148,2026-W05,2026-07-17
K053441,2026-W05,2026-07-17
K060282,2026-W06,2026-07-17
K060332,2026-W06,2026-07-17
K060835,2026-W06,2026-07-17
K061687,2026-W06,2026-07-17
K061912,2026-W06,2026-07-17
K074207,2026-W07,2026-07-17
K080321,2026-W08,2026-07-17
K080638,2026-W08,2026-07-17
K082986,2026-W08,2026-07-17
K084113,2026-W08,2026-07-17
K090000,2026-W09,2026-07-17
K091314,2026-W09,2026-07-17
K092287,2026-W09,2026-07-17
K092629,2026-W09,2026-07-17
K103115,2026-W10,2026-07-17
K103678,2026-W10,2026-07-17
K110912,2026-W11,2026-07-17
K121861,2026-W12,2026-07-17
K122101,2026-W12,2026-07-17
K123161,2026-W12,2026-07-17
K141694,2026-W14,2026-07-17
K150258,2026-W15,2026-07-17
K150340,2026-W15,2026-07-17
K151197,2026-W15,2026-07-17
K152702,2026-W15,2026-07-17
K152996,2026-W15,2026-07-17
K153366,2026-W15,2026-07-17
K160184,2026-W16,2026-07-17
K162315,2026-W16,2026-07-17
K163023,2026-W16,2026-07-17
K171150,2026-W17,2026-07-17
K171507,2026-W17,2026-07-17
K172999,2026-W17,2026-07-17
K182006,2026-W18,2026-07-17
K183528,2026-W18,2026-07-17
K190984,2026-W19,2026-07-17
K192913,2026-W19,2026-07-17
K193291,2026-W19,2026-07-17
K200413,2026-W20,2026-07-17
K202004,2026-W20,2026-07-17
K202245,2026-W20,2026-07-17
K203144,2026-W20,2026-07-17
K203585,2026-W20,2026-07-17
K203803,2026-W20,2026-07-17
K221590,2026-W22,2026-07-17
K231614,2026-W23,2026-07-17
K241125,2026-W24,2026-07-17
K244483,2026-W24,2026-07-17
K253493,2026-W25,2026-07-17
K270168,2026-W27,2026-07-17
K280751,2026-W28,2026-07-17
K280861,2026-W28,2026-07-17
K283182,2026-W28,2026-07-17
K284508,2026-W28,2026-07-17
K290420,2026-W29,2026-07-17
K293820,2026-W29,2026-07-17
K293973,2026-W29,2026-07-17
K294113,2026-W29,2026-07-17
K294158,2026-W29,2026-07-17
K021404,2026-W02,2026-07-18
K022125,2026-W02,2026-07-18
K022598,2026-W02,2026-07-18
K022870,2026-W02,2026-07-18
K030560,2026-W03,2026-07-18
K032254,2026-W03,2026-07-18
K050700,2026-W05,2026-07-18
K050866,2026-W05,2026-07-18
K051878,2026-W05,2026-07-18
K052593,2026-W05,2026-07-18
K060060,2026-W06,2026-07-18
K060421,2026-W06,2026-07-18
K060859,2026-W06,2026-07-18
K061930,2026-W06,2026-07-18
K070803,2026-W07,2026-07-18
K070836,2026-W07,2026-07-18
K071293,2026-W07,2026-07-18
K073556,2026-W07,2026-07-18
K073838,2026-W07,2026-07-18
K081593,2026-W08,2026-07-18
K081958,2026-W08,2026-07-18
K082405,2026-W08,2026-07-18
K090170,2026-W09,2026-07-18
K090854,2026-W09,2026-07-18
K092782,2026-W09,2026-07-18
K093801,2026-W09,2026-07-18
K111297,2026-W11,2026-07-18
K112682,2026-W11,2026-07-18
K121007,2026-W12,2026-07-18
K122452,2026-W12,2026-07-18
K123684,2026-W12,2026-07-18
K131415,2026-W13,2026-07-18
K131454,2026-W13,2026-07-18
K131884,2026-W13,2026-07-18
K132018,2026-W13,2026-07-18
K140607,2026-W14,2026-07-18
K142049,2026-W14,2026-07-18
K142296,2026-W14,2026-07-18
K142677,2026-W14,2026-07-18
K150149,2026-W15,2026-07-18
K150718,2026-W15,2026-07-18
K152429,2026-W15,2026-07-18
K152460,2026-W15,2026-07-18
K160554,2026-W16,2026-07-18
K162785,2026-W16,2026-07-18
K163028,2026-W16,2026-07-18
K170471,2026-W17,2026-07-18
K170507,2026-W17,2026-07-18
K170564,2026-W17,2026-07-18
K171332,2026-W17,2026-07-18
K171638,2026-W17,2026-07-18
K172461,2026-W17,2026-07-18
K172913,2026-W17,2026-07-18
K182676,2026-W18,2026-07-18
K182802,2026-W18,2026-07-18
K182927,2026-W18,2026-07-18
K193671,2026-W19,2026-07-18
K211681,2026-W21,2026-07-18
K212824,2026-W21,2026-07-18
K214034,2026-W21,2026-07-18
K214401,2026-W21,2026-07-18
K221590,2026-W22,2026-07-18
K233070,2026-W23,2026-07-18
K252439,2026-W25,2026-07-18
K260069,2026-W26,2026-07-18
K260296,2026-W26,2026-07-18
K262411,2026-W26,2026-07-18
K262827,2026-W26,2026-07-18
K270660,2026-W27,2026-07-18
K271504,2026-W27,2026-07-18
K273106,2026-W27,2026-07-18
K280071,2026-W28,2026-07-18
K282395,2026-W28,2026-07-18
K282522,2026-W28,2026-07-18
K284245,2026-W28,2026-07-18
K284566,2026-W28,2026-07-18
K293389,2026-W29,2026-07-18
K020332,2026-W02,2026-07-19
K021457,2026-W02,2026-07-19
K022411,2026-W02,2026-07-19
K023463,2026-W02,2026-07-19
K030644,2026-W03,2026-07-19
K031842,2026-W03,2026-07-19
K032111,2026-W03,2026-07-19
K032232,2026-W03,2026-07-19
K032300,2026-W03,2026-07-19
K033428,2026-W03,2026-07-19
K033468,2026-W03,2026-07-19
K040765,2026-W04,2026-07-19
K041989,2026-W04,2026-07-19
K043019,2026-W04,2026-07-19
K043036,2026-W04,2026-07-19
K043335,2026-W04,2026-07-19
K043520,2026-W04,2026-07-19
K050350,2026-W05,2026-07-19
K050603,2026-W05,2026-07-19
K052497,2026-W05,2026-07-19
K053088,2026-W05,2026-07-19
K053482,2026-W05,2026-07-19
K060332,2026-W06,2026-07-19
K061798,2026-W06,2026-07-19
K062127,2026-W06,2026-07-19
K063767,2026-W06,2026-07-19
K063767,2026-W06,2026-07-19
K070194,2026-W07,2026-07-19
K070283,2026-W07,2026-07-19
K070882,2026-W07,2026-07-19
K071077,2026-W07,2026-07-19
K071949,2026-W07,2026-07-19
K072795,2026-W07,2026-07-19
K072845,2026-W07,2026-07-19
K073498,2026-W07,2026-07-19
K081163,2026-W08,2026-07-19
K090859,2026-W09,2026-07-19
K091559,2026-W09,2026-07-19
K091621,2026-W09,2026-07-19
K100467,2026-W10,2026-07-19
K100753,2026-W10,2026-07-19
K111785,2026-W11,2026-07-19
K112246,2026-W11,2026-07-19
K120199,2026-W12,2026-07-19
K120203,2026-W12,2026-07-19
K120499,2026-W12,2026-07-19
K122463,2026-W12,2026-07-19
K123835,2026-W12,2026-07-19
K131265,2026-W13,2026-07-19
K140963,2026-W14,2026-07-19
K141386,2026-W14,2026-07-19
K151336,2026-W15,2026-07-19
K153179,2026-W15,2026-07-19
K153667,2026-W15,2026-07-19
K161610,2026-W16,2026-07-19
K161665,2026-W16,2026-07-19
K162766,2026-W16,2026-07-19
K163000,2026-W16,2026-07-19
K163415,2026-W16,2026-07-19
K171458,2026-W17,2026-07-19
K180395,2026-W18,2026-07-19
K180587,2026-W18,2026-07-19
K181355,2026-W18,2026-07-19
K181565,2026-W18,2026-07-19
K182019,2026-W18,2026-07-19
K182054,2026-W18,2026-07-19
K202919,2026-W20,2026-07-19
K210405,2026-W21,2026-07-19
K211603,2026-W21,2026-07-19
K214069,2026-W21,2026-07-19
K220183,2026-W22,2026-07-19
K230406,2026-W23,2026-07-19
K230567,2026-W23,2026-07-19
K243408,2026-W24,2026-07-19
K253429,2026-W25,2026-07-19
K272778,2026-W27,2026-07-19
K273436,2026-W27,2026-07-19
K282511,2026-W28,2026-07-19
K282894,2026-W28,2026-07-19
K283256,2026-W28,2026-07-19
K284258,2026-W28,2026-07-19
K291396,2026-W29,2026-07-19
K293962,2026-W29,2026-07-19
K022900,2026-W02,2026-07-20
K023410,2026-W02,2026-07-20
K030763,2026-W03,2026-07-20
K033470,2026-W03,2026-07-20
K033760,2026-W03,2026-07-20
K041527,2026-W04,2026-07-20
K041953,2026-W04,2026-07-20
K041972,2026-W04,2026-07-20
K050813,2026-W05,2026-07-20
K051932,2026-W05,2026-07-20
K052460,2026-W05,2026-07-20
K060457,2026-W06,2026-07-20
K062973,2026-W06,2026-07-20
K070113,2026-W07,2026-07-20
K070821,2026-W07,2026-07-20
K074042,2026-W07,2026-07-20
K074079,2026-W07,2026-07-20
K081657,2026-W08,2026-07-20
K082866,2026-W08,2026-07-20
K091636,2026-W09,2026-07-20
K131160,2026-W13,2026-07-20
K132096,2026-W13,2026-07-20
K132926,2026-W13,2026-07-20
K133112,2026-W13,2026-07-20
K133484,2026-W13,2026-07-20
K133943,2026-W13,2026-07-20
K142592,2026-W14,2026-07-20
K151172,2026-W15,2026-07-20
K151935,2026-W15,2026-07-20
K153339,2026-W15,2026-07-20
K153396,2026-W15,2026-07-20
K162705,2026-W16,2026-07-20
K172242,2026-W17,2026-07-20
K172913,2026-W17,2026-07-20
K181383,2026-W18,2026-07-20
K182795,2026-W18,2026-07-20
K182966,2026-W18,2026-07-20
K222300,2026-W22,2026-07-20
K223008,2026-W22,2026-07-20
K230845,2026-W23,2026-07-20
K233469,2026-W23,2026-07-20
K270153,2026-W27,2026-07-20
K280093,2026-W28,2026-07-20
K283928,2026-W28,2026-07-20
K293636,2026-W29,2026-07-20
K294061,2026-W29,2026-07-20
K300805,2026-W30,2026-07-20
K302941,2026-W30,2026-07-20
K303420,2026-W30,2026-07-20
K304159,2026-W30,2026-07-20
K304430,2026-W30,2026-07-20
K020813,2026-W02,2026-07-21
K020937,2026-W02,2026-07-21
K021356,2026-W02,2026-07-21
K022520,2026-W02,2026-07-21
K033406,2026-W03,2026-07-21
K033720,2026-W03,2026-07-21
K040018,2026-W04,2026-07-21
K040307,2026-W04,2026-07-21
K043389,2026-W04,2026-07-21
K050047,2026-W05,2026-07-21
K052532,2026-W05,2026-07-21
K062737,2026-W06,2026-07-21
K071587,2026-W07,2026-07-21
K074066,2026-W07,2026-07-21
K074420,2026-W07,2026-07-21
K081097,2026-W08,2026-07-21
K081574,2026-W08,2026-07-21
K081618,2026-W08,2026-07-21
K083890,2026-W08,2026-07-21
K092654,2026-W09,2026-07-21
K093473,2026-W09,2026-07-21
K100466,2026-W10,2026-07-21
K101653,2026-W10,2026-07-21
K102288,2026-W10,2026-07-21
K103614,2026-W10,2026-07-21
K110234,2026-W11,2026-07-21
K111691,2026-W11,2026-07-21
K130607,2026-W13,2026-07-21
K140134,2026-W14,2026-07-21
K143444,2026-W14,2026-07-21
K151684,2026-W15,2026-07-21
K160952,2026-W16,2026-07-21
K163410,2026-W16,2026-07-21
K163469,2026-W16,2026-07-21
K170975,2026-W17,2026-07-21
K171298,2026-W17,2026-07-21
K180647,2026-W18,2026-07-21
K182054,2026-W18,2026-07-21
K182138,2026-W18,2026-07-21
K192217,2026-W19,2026-07-21
K202245,2026-W20,2026-07-21
K211302,2026-W21,2026-07-21
K220917,2026-W22,2026-07-21
K222090,2026-W22,2026-07-21
K222453,2026-W22,2026-07-21
K231971,2026-W23,2026-07-21
K251637,2026-W25,2026-07-21
K253045,2026-W25,2026-07-21
K272063,2026-W27,2026-07-21
K280578,2026-W28,2026-07-21
K281823,2026-W28,2026-07-21
K284925,2026-W28,2026-07-21
K290470,2026-W29,2026-07-21
K301670,2026-W30,2026-07-21
K303816,2026-W30,2026-07-21
K020727,2026-W02,2026-07-22
K021325,2026-W02,2026-07-22
K023444,2026-W02,2026-07-22
K030379,2026-W03,2026-07-22
K043477,2026-W04,2026-07-22
K050871,2026-W05,2026-07-22
K052117,2026-W05,2026-07-22
K053352,2026-W05,2026-07-22
K072409,2026-W07,2026-07-22
K073417,2026-W07,2026-07-22
K073616,2026-W07,2026-07-22
K074366,2026-W07,2026-07-22
K090831,2026-W09,2026-07-22
K092178,2026-W09,2026-07-22
K102790,2026-W10,2026-07-22
K131492,2026-W13,2026-07-22
K131991,2026-W13,2026-07-22
K133915,2026-W13,2026-07-22
K150864,2026-W15,2026-07-22
K150886,2026-W15,2026-07-22
K151038,2026-W15,2026-07-22
K151274,2026-W15,2026-07-22
K152243,2026-W15,2026-07-22
K161467,2026-W16,2026-07-22
K163348,2026-W16,2026-07-22
K170436,2026-W17,2026-07-22
K170702,2026-W17,2026-07-22
K171741,2026-W17,2026-07-22
K183153,2026-W18,2026-07-22
K190395,2026-W19,2026-07-22
K192435,2026-W19,2026-07-22
K192435,2026-W19,2026-07-22
K192481,2026-W19,2026-07-22
K201254,2026-W20,2026-07-22
K211133,2026-W21,2026-07-22
K212824,2026-W21,2026-07-22
K232916,2026-W23,2026-07-22
K252468,2026-W25,2026-07-22
K270413,2026-W27,2026-07-22
K282390,2026-W28,2026-07-22
K283182,2026-W28,2026-07-22
K284794,2026-W28,2026-07-22
K291247,2026-W29,2026-07-22
K293266,2026-W29,2026-07-22
K300096,2026-W30,2026-07-22
K301045,2026-W30,2026-07-22
K301416,2026-W30,2026-07-22
K304158,2026-W30,2026-07-22
K304727,2026-W30,2026-07-22
K020338,2026-W02,2026-07-23
K021136,2026-W02,2026-07-23
K022384,2026-W02,2026-07-23
K022856,2026-W02,2026-07-23
K030628,2026-W03,2026-07-23
K030965,2026-W03,2026-07-23
K031001,2026-W03,2026-07-23
K032401,2026-W03,2026-07-23
K032603,2026-W03,2026-07-23
K040471,2026-W04,2026-07-23
K042705,2026-W04,2026-07-23
K051583,2026-W05,2026-07-23
K052757,2026-W05,2026-07-23
K053423,2026-W05,2026-07-23
K070473,2026-W07,2026-07-23
K073566,2026-W07,2026-07-23
K073855,2026-W07,2026-07-23
K074419,2026-W07,2026-07-23
K080982,2026-W08,2026-07-23
K082434,2026-W08,2026-07-23
K090148,2026-W09,2026-07-23
K090598,2026-W09,2026-07-23
K093831,2026-W09,2026-07-23
K100032,2026-W10,2026-07-23
K111219,2026-W11,2026-07-23
K111446,2026-W11,2026-07-23
K111531,2026-W11,2026-07-23
K112799,2026-W11,2026-07-23
K121599,2026-W12,2026-07-23
K130154,2026-W13,2026-07-23
K142124,2026-W14,2026-07-23
K142720,2026-W14,2026-07-23
K150011,2026-W15,2026-07-23
K150143,2026-W15,2026-07-23
K150362,2026-W15,2026-07-23
K150782,2026-W15,2026-07-23
K152263,2026-W15,2026-07-23
K160836,2026-W16,2026-07-23
K161409,2026-W16,2026-07-23
K171546,2026-W17,2026-07-23
K172010,2026-W17,2026-07-23
K172942,2026-W17,2026-07-23
K180587,2026-W18,2026-07-23
K181221,2026-W18,2026-07-23
K183384,2026-W18,2026-07-23
K202825,2026-W20,2026-07-23
K211164,2026-W21,2026-07-23
K221224,2026-W22,2026-07-23
K231092,2026-W23,2026-07-23
K250209,2026-W25,2026-07-23
K251246,2026-W25,2026-07-23
K271370,2026-W27,2026-07-23
K283942,2026-W28,2026-07-23
K303395,2026-W30,2026-07-23
K021462,2026-W02,2026-07-24
K021880,2026-W02,2026-07-24
K030628,2026-W03,2026-07-24
K030938,2026-W03,2026-07-24
K031166,2026-W03,2026-07-24
K032603,2026-W03,2026-07-24
K041423,2026-W04,2026-07-24
K060242,2026-W06,2026-07-24
K063044,2026-W06,2026-07-24
K063899,2026-W06,2026-07-24
K073965,2026-W07,2026-07-24
K083484,2026-W08,2026-07-24
K084341,2026-W08,2026-07-24
K094052,2026-W09,2026-07-24
K103357,2026-W10,2026-07-24
K121476,2026-W12,2026-07-24
K123231,2026-W12,2026-07-24
K132943,2026-W13,2026-07-24
K151014,2026-W15,2026-07-24
K151095,2026-W15,2026-07-24
K152007,2026-W15,2026-07-24
K160047,2026-W16,2026-07-24
K160581,2026-W16,2026-07-24
K161961,2026-W16,2026-07-24
K162377,2026-W16,2026-07-24
K162490,2026-W16,2026-07-24
K163443,2026-W16,2026-07-24
K171198,2026-W17,2026-07-24
K181948,2026-W18,2026-07-24
K182927,2026-W18,2026-07-24
K240851,2026-W24,2026-07-24
K241456,2026-W24,2026-07-24
K242121,2026-W24,2026-07-24
K243390,2026-W24,2026-07-24
K270304,2026-W27,2026-07-24
K271792,2026-W27,2026-07-24
K282611,2026-W28,2026-07-24
K284794,2026-W28,2026-07-24
K290325,2026-W29,2026-07-24
K301234,2026-W30,2026-07-24
K302726,2026-W30,2026-07-24
K303746,2026-W30,2026-07-24
K304594,2026-W30,2026-07-24
K020252,2026-W02,2026-07-25
K020413,2026-W02,2026-07-25
K020500,2026-W02,2026-07-25
K020972,2026-W02,2026-07-25
K033084,2026-W03,2026-07-25
K033470,2026-W03,2026-07-25
K040646,2026-W04,2026-07-25
K041953,2026-W04,2026-07-25
K043018,2026-W04,2026-07-25
K043211,2026-W04,2026-07-25
K052316,2026-W05,2026-07-25
K052896,2026-W05,2026-07-25
K053275,2026-W05,2026-07-25
K053469,2026-W05,2026-07-25
K062471,2026-W06,2026-07-25
K062543,2026-W06,2026-07-25
K070010,2026-W07,2026-07-25
K071486,2026-W07,2026-07-25
K083340,2026-W08,2026-07-25
K084023,2026-W08,2026-07-25
K091278,2026-W09,2026-07-25
K091585,2026-W09,2026-07-25
K091682,2026-W09,2026-07-25
K092158,2026-W09,2026-07-25
K092642,2026-W09,2026-07-25
K093341,2026-W09,2026-07-25
K103512,2026-W10,2026-07-25
K110961,2026-W11,2026-07-25
K111311,2026-W11,2026-07-25
K111785,2026-W11,2026-07-25
K111963,2026-W11,2026-07-25
K112140,2026-W11,2026-07-25
K112283,2026-W11,2026-07-25
K121857,2026-W12,2026-07-25
K122227,2026-W12,2026-07-25
K123606,2026-W12,2026-07-25
K132472,2026-W13,2026-07-25
K160796,2026-W16,2026-07-25
K163470,2026-W16,2026-07-25
K170258,2026-W17,2026-07-25
K171270,2026-W17,2026-07-25
K171445,2026-W17,2026-07-25
K171535,2026-W17,2026-07-25
K171926,2026-W17,2026-07-25
K192770,2026-W19,2026-07-25
K193078,2026-W19,2026-07-25
K214401,2026-W21,2026-07-25
K222630,2026-W22,2026-07-25
K223222,2026-W22,2026-07-25
K230406,2026-W23,2026-07-25
K231771,2026-W23,2026-07-25
K263253,2026-W26,2026-07-25
K300672,2026-W30,2026-07-25
K302666,2026-W30,2026-07-25
K304864,2026-W30,2026-07-25
K020175,2026-W02,2026-07-26
K021191,2026-W02,2026-07-26
K031045,2026-W03,2026-07-26
K032924,2026-W03,2026-07-26
K040835,2026-W04,2026-07-26
K043415,2026-W04,2026-07-26
K051187,2026-W05,2026-07-26
K060242,2026-W06,2026-07-26
K061263,2026-W06,2026-07-26
K063017,2026-W06,2026-07-26
K070060,2026-W07,2026-07-26
K071274,2026-W07,2026-07-26
K071294,2026-W07,2026-07-26
K071328,2026-W07,2026-07-26
K071395,2026-W07,2026-07-26
K072695,2026-W07,2026-07-26
K074048,2026-W07,2026-07-26
K081253,2026-W08,2026-07-26
K082749,2026-W08,2026-07-26
K090859,2026-W09,2026-07-26
K092900,2026-W09,2026-07-26
K103223,2026-W10,2026-07-26
K120199,2026-W12,2026-07-26
K120769,2026-W12,2026-07-26
K122314,2026-W12,2026-07-26
K131267,2026-W13,2026-07-26
K131842,2026-W13,2026-07-26
K133069,2026-W13,2026-07-26
K150042,2026-W15,2026-07-26
K150362,2026-W15,2026-07-26
K150714,2026-W15,2026-07-26
K151219,2026-W15,2026-07-26
K152095,2026-W15,2026-07-26
K162552,2026-W16,2026-07-26
K162952,2026-W16,2026-07-26
K163348,2026-W16,2026-07-26
K170340,2026-W17,2026-07-26
K170720,2026-W17,2026-07-26
K170879,2026-W17,2026-07-26
K171357,2026-W17,2026-07-26
K172010,2026-W17,2026-07-26
K172110,2026-W17,2026-07-26
K181079,2026-W18,2026-07-26
K182386,2026-W18,2026-07-26
K182966,2026-W18,2026-07-26
K193808,2026-W19,2026-07-26
K202530,2026-W20,2026-07-26
K214069,2026-W21,2026-07-26
K220761,2026-W22,2026-07-26
K231823,2026-W23,2026-07-26
K240719,2026-W24,2026-07-26
K244464,2026-W24,2026-07-26
K254124,2026-W25,2026-07-26
K270367,2026-W27,2026-07-26
K290539,2026-W29,2026-07-26
K300096,2026-W30,2026-07-26
K300203,2026-W30,2026-07-26
K300353,2026-W30,2026-07-26
K021322,2026-W02,2026-07-27
K031166,2026-W03,2026-07-27
K032640,2026-W03,2026-07-27
K070070,2026-W07,2026-07-27
K074498,2026-W07,2026-07-27
K083931,2026-W08,2026-07-27
K092982,2026-W09,2026-07-27
K102293,2026-W10,2026-07-27
K102366,2026-W10,2026-07-27
K110239,2026-W11,2026-07-27
K111413,2026-W11,2026-07-27
K112121,2026-W11,2026-07-27
K112634,2026-W11,2026-07-27
K141593,2026-W14,2026-07-27
K151274,2026-W15,2026-07-27
K153490,2026-W15,2026-07-27
K171720,2026-W17,2026-07-27
K180583,2026-W18,2026-07-27
K180660,2026-W18,2026-07-27
K183549,2026-W18,2026-07-27
K191689,2026-W19,2026-07-27
K192477,2026-W19,2026-07-27
K194192,2026-W19,2026-07-27
K194324,2026-W19,2026-07-27
K221185,2026-W22,2026-07-27
K231823,2026-W23,2026-07-27
K242581,2026-W24,2026-07-27
K313075,2026-W31,2026-07-27
K021170,2026-W02,2026-07-28
K041857,2026-W04,2026-07-28
K042990,2026-W04,2026-07-28
K051932,2026-W05,2026-07-28
K060109,2026-W06,2026-07-28
K070245,2026-W07,2026-07-28
K071452,2026-W07,2026-07-28
K081552,2026-W08,2026-07-28
K093473,2026-W09,2026-07-28
K110675,2026-W11,2026-07-28
K121857,2026-W12,2026-07-28
K133964,2026-W13,2026-07-28
K150187,2026-W15,2026-07-28
K151210,2026-W15,2026-07-28
K152081,2026-W15,2026-07-28
K152417,2026-W15,2026-07-28
K163484,2026-W16,2026-07-28
K181400,2026-W18,2026-07-28
K183153,2026-W18,2026-07-28
K193808,2026-W19,2026-07-28
K194482,2026-W19,2026-07-28
K202530,2026-W20,2026-07-28
K240001,2026-W24,2026-07-28
K250653,2026-W25,2026-07-28
K261375,2026-W26,2026-07-28
K293907,2026-W29,2026-07-28
K301621,2026-W30,2026-07-28
K021339,2026-W02,2026-07-29
K022765,2026-W02,2026-07-29
K032401,2026-W03,2026-07-29
K032444,2026-W03,2026-07-29
K041217,2026-W04,2026-07-29
K041484,2026-W04,2026-07-29
K042866,2026-W04,2026-07-29
K052221,2026-W05,2026-07-29
K052767,2026-W05,2026-07-29
K061818,2026-W06,2026-07-29
K062176,2026-W06,2026-07-29
K063333,2026-W06,2026-07-29
K081029,2026-W08,2026-07-29
K091585,2026-W09,2026-07-29
K102293,2026-W10,2026-07-29
K111963,2026-W11,2026-07-29
K121599,2026-W12,2026-07-29
K131577,2026-W13,2026-07-29
K132730,2026-W13,2026-07-29
K140067,2026-W14,2026-07-29
K143494,2026-W14,2026-07-29
K151223,2026-W15,2026-07-29
K152511,2026-W15,2026-07-29
K153527,2026-W15,2026-07-29
K153628,2026-W15,2026-07-29
K161993,2026-W16,2026-07-29
K162066,2026-W16,2026-07-29
K162129,2026-W16,2026-07-29
K163238,2026-W16,2026-07-29
K172006,2026-W17,2026-07-29
K182576,2026-W18,2026-07-29
K191475,2026-W19,2026-07-29
K200567,2026-W20,2026-07-29
K200798,2026-W20,2026-07-29
K223252,2026-W22,2026-07-29
K254077,2026-W25,2026-07-29
K270880,2026-W27,2026-07-29
K271153,2026-W27,2026-07-29
K291235,2026-W29,2026-07-29
K302949,2026-W30,2026-07-29
K310896,2026-W31,2026-07-29
K020074,2026-W02,2026-07-30
K030181,2026-W03,2026-07-30
K031541,2026-W03,2026-07-30
K031846,2026-W03,2026-07-30
K033237,2026-W03,2026-07-30
K041744,2026-W04,2026-07-30
K050193,2026-W05,2026-07-30
K053008,2026-W05,2026-07-30
K070320,2026-W07,2026-07-30
K070631,2026-W07,2026-07-30
K073685,2026-W07,2026-07-30
K081866,2026-W08,2026-07-30
K090154,2026-W09,2026-07-30
K102604,2026-W10,2026-07-30
K112628,2026-W11,2026-07-30
K112716,2026-W11,2026-07-30
K133454,2026-W13,2026-07-30
K153387,2026-W15,2026-07-30
K153490,2026-W15,2026-07-30
K180250,2026-W18,2026-07-30
K191281,2026-W19,2026-07-30
K191631,2026-W19,2026-07-30
K193520,2026-W19,2026-07-30
K213459,2026-W21,2026-07-30
K223222,2026-W22,2026-07-30
K244431,2026-W24,2026-07-30
K300337,2026-W30,2026-07-30
K303969,2026-W30,2026-07-30
K023010,2026-W02,2026-07-31
K030010,2026-W03,2026-07-31
K031045,2026-W03,2026-07-31
K032876,2026-W03,2026-07-31
K033721,2026-W03,2026-07-31
K042874,2026-W04,2026-07-31
K060568,2026-W06,2026-07-31
K061651,2026-W06,2026-07-31
K062821,2026-W06,2026-07-31
K063019,2026-W06,2026-07-31
K080468,2026-W08,2026-07-31
K121331,2026-W12,2026-07-31
K141566,2026-W14,2026-07-31
K152814,2026-W15,2026-07-31
K153240,2026-W15,2026-07-31
K153358,2026-W15,2026-07-31
K163300,2026-W16,2026-07-31
K163602,2026-W16,2026-07-31
K171647,2026-W17,2026-07-31
K173130,2026-W17,2026-07-31
K190782,2026-W19,2026-07-31
K194324,2026-W19,2026-07-31
K222274,2026-W22,2026-07-31
K240134,2026-W24,2026-07-31
K252401,2026-W25,2026-07-31
K252810,2026-W25,2026-07-31
K301634,2026-W30,2026-07-31
K312510,2026-W31,2026-07-31
K020175,2026-W02,2026-08-01
K021170,2026-W02,2026-08-01
K030448,2026-W03,2026-08-01
K041761,2026-W04,2026-08-01
K042522,2026-W04,2026-08-01
K060026,2026-W06,2026-08-01
K060505,2026-W06,2026-08-01
K062543,2026-W06,2026-08-01
K072667,2026-W07,2026-08-01
K072846,2026-W07,2026-08-01
K073516,2026-W07,2026-08-01
K081494,2026-W08,2026-08-01
K081956,2026-W08,2026-08-01
K083300,2026-W08,2026-08-01
K090889,2026-W09,2026-08-01
K102608,2026-W10,2026-08-01
K103034,2026-W10,2026-08-01
K120691,2026-W12,2026-08-01
K150894,2026-W15,2026-08-01
K151371,2026-W15,2026-08-01
K152081,2026-W15,2026-08-01
K170139,2026-W17,2026-08-01
K170155,2026-W17,2026-08-01
K171983,2026-W17,2026-08-01
K172284,2026-W17,2026-08-01
K181365,2026-W18,2026-08-01
K181485,2026-W18,2026-08-01
K222630,2026-W22,2026-08-01
K251261,2026-W25,2026-08-01
K252401,2026-W25,2026-08-01
K260539,2026-W26,2026-08-01
K272145,2026-W27,2026-08-01
K272145,2026-W27,2026-08-01
K280466,2026-W28,2026-08-01
K282985,2026-W28,2026-08-01
K292174,2026-W29,2026-08-01
K310309,2026-W31,2026-08-01
K312428,2026-W31,2026-08-01
K312862,2026-W31,2026-08-01
K040015,2026-W04,2026-08-02
K040133,2026-W04,2026-08-02
K040223,2026-W04,2026-08-02
K040566,2026-W04,2026-08-02
K053404,2026-W05,2026-08-02
K074394,2026-W07,2026-08-02
K082152,2026-W08,2026-08-02
K082329,2026-W08,2026-08-02
K090331,2026-W09,2026-08-02
K100857,2026-W10,2026-08-02
K133182,2026-W13,2026-08-02
K153267,2026-W15,2026-08-02
K153267,2026-W15,2026-08-02
K153294,2026-W15,2026-08-02
K153527,2026-W15,2026-08-02
K161762,2026-W16,2026-08-02
K170305,2026-W17,2026-08-02
K171112,2026-W17,2026-08-02
K172495,2026-W17,2026-08-02
K180796,2026-W18,2026-08-02
K182243,2026-W18,2026-08-02
K191553,2026-W19,2026-08-02
K194290,2026-W19,2026-08-02
K202127,2026-W20,2026-08-02
K213477,2026-W21,2026-08-02
K221724,2026-W22,2026-08-02
K222359,2026-W22,2026-08-02
K223594,2026-W22,2026-08-02
K240869,2026-W24,2026-08-02
K241096,2026-W24,2026-08-02
K252448,2026-W25,2026-08-02
K262574,2026-W26,2026-08-02
K263822,2026-W26,2026-08-02
K271449,2026-W27,2026-08-02
K281660,2026-W28,2026-08-02
K291235,2026-W29,2026-08-02
K291854,2026-W29,2026-08-02
K302704,2026-W30,2026-08-02
K302771,2026-W30,2026-08-02
K310137,2026-W31,2026-08-02
K310530,2026-W31,2026-08-02
K311327,2026-W31,2026-08-02
K021183,2026-W02,2026-08-03
K021681,2026-W02,2026-08-03
K030620,2026-W03,2026-08-03
K031269,2026-W03,2026-08-03
K050424,2026-W05,2026-08-03
K082365,2026-W08,2026-08-03
K101033,2026-W10,2026-08-03
K110196,2026-W11,2026-08-03
K120900,2026-W12,2026-08-03
K123314,2026-W12,2026-08-03
K133642,2026-W13,2026-08-03
K152205,2026-W15,2026-08-03
K192296,2026-W19,2026-08-03
K193341,2026-W19,2026-08-03
K223483,2026-W22,2026-08-03
K310583,2026-W31,2026-08-03
K321647,2026-W32,2026-08-03
K021819,2026-W02,2026-08-04
K051384,2026-W05,2026-08-04
K090299,2026-W09,2026-08-04
K093792,2026-W09,2026-08-04
K102287,2026-W10,2026-08-04
K110713,2026-W11,2026-08-04
K120900,2026-W12,2026-08-04
K142321,2026-W14,2026-08-04
K151548,2026-W15,2026-08-04
K152401,2026-W15,2026-08-04
K170869,2026-W17,2026-08-04
K172068,2026-W17,2026-08-04
K183649,2026-W18,2026-08-04
K194213,2026-W19,2026-08-04
K202859,2026-W20,2026-08-04
K250362,2026-W25,2026-08-04
K250402,2026-W25,2026-08-04
K272621,2026-W27,2026-08-04
K311327,2026-W31,2026-08-04
K322018,2026-W32,2026-08-04
K022670,2026-W02,2026-08-05
K050617,2026-W05,2026-08-05
K061651,2026-W06,2026-08-05
K063528,2026-W06,2026-08-05
K081388,2026-W08,2026-08-05
K083836,2026-W08,2026-08-05
K084237,2026-W08,2026-08-05
K094151,2026-W09,2026-08-05
K100417,2026-W10,2026-08-05
K141223,2026-W14,2026-08-05
K161854,2026-W16,2026-08-05
K182918,2026-W18,2026-08-05
K193769,2026-W19,2026-08-05
K232090,2026-W23,2026-08-05
K251734,2026-W25,2026-08-05
K021201,2026-W02,2026-08-06
K022541,2026-W02,2026-08-06
K023175,2026-W02,2026-08-06
K031841,2026-W03,2026-08-06
K063619,2026-W06,2026-08-06
K070246,2026-W07,2026-08-06
K083300,2026-W08,2026-08-06
K092256,2026-W09,2026-08-06
K093945,2026-W09,2026-08-06
K103719,2026-W10,2026-08-06
K110129,2026-W11,2026-08-06
K152474,2026-W15,2026-08-06
K160136,2026-W16,2026-08-06
K161641,2026-W16,2026-08-06
K180554,2026-W18,2026-08-06
K201460,2026-W20,2026-08-06
K210586,2026-W21,2026-08-06
K213306,2026-W21,2026-08-06
K240446,2026-W24,2026-08-06
K293132,2026-W29,2026-08-06
K310718,2026-W31,2026-08-06
K320400,2026-W32,2026-08-06
K020626,2026-W02,2026-08-07
K021317,2026-W02,2026-08-07
K022530,2026-W02,2026-08-07
K031846,2026-W03,2026-08-07
K041131,2026-W04,2026-08-07
K052775,2026-W05,2026-08-07
K053008,2026-W05,2026-08-07
K083343,2026-W08,2026-08-07
K123323,2026-W12,2026-08-07
K132279,2026-W13,2026-08-07
K152836,2026-W15,2026-08-07
K161247,2026-W16,2026-08-07
K171207,2026-W17,2026-08-07
K172682,2026-W17,2026-08-07
K201695,2026-W20,2026-08-07
K202312,2026-W20,2026-08-07
K243974,2026-W24,2026-08-07
K244243,2026-W24,2026-08-07
K261309,2026-W26,2026-08-07
K273059,2026-W27,2026-08-07
K310065,2026-W31,2026-08-07
K312911,2026-W31,2026-08-07
K020318,2026-W02,2026-08-08
K020784,2026-W02,2026-08-08
K022785,2026-W02,2026-08-08
K061640,2026-W06,2026-08-08
K093103,2026-W09,2026-08-08
K093450,2026-W09,2026-08-08
K100915,2026-W10,2026-08-08
K110350,2026-W11,2026-08-08
K111938,2026-W11,2026-08-08
K130480,2026-W13,2026-08-08
K151371,2026-W15,2026-08-08
K160989,2026-W16,2026-08-08
K161762,2026-W16,2026-08-08
K161907,2026-W16,2026-08-08
K162818,2026-W16,2026-08-08
K181841,2026-W18,2026-08-08
K291367,2026-W29,2026-08-08
K293943,2026-W29,2026-08-08
K310408,2026-W31,2026-08-08
K312173,2026-W31,2026-08-08
K312282,2026-W31,2026-08-08
K321468,2026-W32,2026-08-08
K050103,2026-W05,2026-08-09
K063723,2026-W06,2026-08-09
K082305,2026-W08,2026-08-09
K083206,2026-W08,2026-08-09
K091262,2026-W09,2026-08-09
K094469,2026-W09,2026-08-09
K110079,2026-W11,2026-08-09
K111626,2026-W11,2026-08-09
K113041,2026-W11,2026-08-09
K130721,2026-W13,2026-08-09
K150328,2026-W15,2026-08-09
K150642,2026-W15,2026-08-09
K152405,2026-W15,2026-08-09
K152616,2026-W15,2026-08-09
K162300,2026-W16,2026-08-09
K172780,2026-W17,2026-08-09
K201258,2026-W20,2026-08-09
K213477,2026-W21,2026-08-09
K250779,2026-W25,2026-08-09
K261113,2026-W26,2026-08-09
K312336,2026-W31,2026-08-09
K021024,2026-W02,2026-08-10
K041014,2026-W04,2026-08-10
K052043,2026-W05,2026-08-10
K063166,2026-W06,2026-08-10
K063867,2026-W06,2026-08-10
K070246,2026-W07,2026-08-10
K074401,2026-W07,2026-08-10
K080399,2026-W08,2026-08-10
K080937,2026-W08,2026-08-10
K081900,2026-W08,2026-08-10
K084066,2026-W08,2026-08-10
K100915,2026-W10,2026-08-10
K121615,2026-W12,2026-08-10
K133474,2026-W13,2026-08-10
K160607,2026-W16,2026-08-10
K170400,2026-W17,2026-08-10
K172504,2026-W17,2026-08-10
K180227,2026-W18,2026-08-10
K182548,2026-W18,2026-08-10
K193843,2026-W19,2026-08-10
K210415,2026-W21,2026-08-10
K212718,2026-W21,2026-08-10
K230453,2026-W23,2026-08-10
K282000,2026-W28,2026-08-10
K302419,2026-W30,2026-08-10
K310137,2026-W31,2026-08-10
K311125,2026-W31,2026-08-10
K313331,2026-W31,2026-08-10
K331185,2026-W33,2026-08-10
K331536,2026-W33,2026-08-10
K030639,2026-W03,2026-08-11
K043089,2026-W04,2026-08-11
K051452,2026-W05,2026-08-11
K052610,2026-W05,2026-08-11
K053443,2026-W05,2026-08-11
K053448,2026-W05,2026-08-11
K062447,2026-W06,2026-08-11
K062814,2026-W06,2026-08-11
K070507,2026-W07,2026-08-11
K073368,2026-W07,2026-08-11
K073526,2026-W07,2026-08-11
K093175,2026-W09,2026-08-11
K102903,2026-W10,2026-08-11
K122116,2026-W12,2026-08-11
K150642,2026-W15,2026-08-11
K161453,2026-W16,2026-08-11
K161825,2026-W16,2026-08-11
K162739,2026-W16,2026-08-11
K172795,2026-W17,2026-08-11
K221729,2026-W22,2026-08-11
K230511,2026-W23,2026-08-11
K290231,2026-W29,2026-08-11
K303006,2026-W30,2026-08-11
K310673,2026-W31,2026-08-11
K311962,2026-W31,2026-08-11
K331234,2026-W33,2026-08-11
K334798,2026-W33,2026-08-11
K021357,2026-W02,2026-08-12
K031170,2026-W03,2026-08-12
K031825,2026-W03,2026-08-12
K053264,2026-W05,2026-08-12
K062657,2026-W06,2026-08-12
K071021,2026-W07,2026-08-12
K073159,2026-W07,2026-08-12
K100922,2026-W10,2026-08-12
K102131,2026-W10,2026-08-12
K123160,2026-W12,2026-08-12
K152551,2026-W15,2026-08-12
K152716,2026-W15,2026-08-12
K153638,2026-W15,2026-08-12
K161308,2026-W16,2026-08-12
K162993,2026-W16,2026-08-12
K172504,2026-W17,2026-08-12
K172583,2026-W17,2026-08-12
K193861,2026-W19,2026-08-12
K202904,2026-W20,2026-08-12
K224184,2026-W22,2026-08-12
K233751,2026-W23,2026-08-12
K332119,2026-W33,2026-08-12
K333601,2026-W33,2026-08-12
K020558,2026-W02,2026-08-13
K020650,2026-W02,2026-08-13
K021196,2026-W02,2026-08-13
K031404,2026-W03,2026-08-13
K050111,2026-W05,2026-08-13
K061261,2026-W06,2026-08-13
K090647,2026-W09,2026-08-13
K092996,2026-W09,2026-08-13
K100922,2026-W10,2026-08-13
K101989,2026-W10,2026-08-13
K103241,2026-W10,2026-08-13
K111626,2026-W11,2026-08-13
K113031,2026-W11,2026-08-13
K120095,2026-W12,2026-08-13
K152595,2026-W15,2026-08-13
K160888,2026-W16,2026-08-13
K161561,2026-W16,2026-08-13
K170923,2026-W17,2026-08-13
K192674,2026-W19,2026-08-13
K193861,2026-W19,2026-08-13
K202312,2026-W20,2026-08-13
K243417,2026-W24,2026-08-13
K322926,2026-W32,2026-08-13
K323489,2026-W32,2026-08-13
K030709,2026-W03,2026-08-14
K043233,2026-W04,2026-08-14
K053067,2026-W05,2026-08-14
K061670,2026-W06,2026-08-14
K080556,2026-W08,2026-08-14
K081622,2026-W08,2026-08-14
K122042,2026-W12,2026-08-14
K122309,2026-W12,2026-08-14
K153309,2026-W15,2026-08-14
K182505,2026-W18,2026-08-14
K182925,2026-W18,2026-08-14
K271302,2026-W27,2026-08-14
K291367,2026-W29,2026-08-14
K021024,2026-W02,2026-08-15
K052775,2026-W05,2026-08-15
K062721,2026-W06,2026-08-15
K063723,2026-W06,2026-08-15
K070720,2026-W07,2026-08-15
K073549,2026-W07,2026-08-15
K121281,2026-W12,2026-08-15
K151792,2026-W15,2026-08-15
K152595,2026-W15,2026-08-15
K161247,2026-W16,2026-08-15
K170839,2026-W17,2026-08-15
K172479,2026-W17,2026-08-15
K214098,2026-W21,2026-08-15
K263671,2026-W26,2026-08-15
K291646,2026-W29,2026-08-15
K322349,2026-W32,2026-08-15
K021563,2026-W02,2026-08-16
K022452,2026-W02,2026-08-16
K022785,2026-W02,2026-08-16
K031642,2026-W03,2026-08-16
K051244,2026-W05,2026-08-16
K053477,2026-W05,2026-08-16
K083159,2026-W08,2026-08-16
K110829,2026-W11,2026-08-16
K111622,2026-W11,2026-08-16
K123589,2026-W12,2026-08-16
K143230,2026-W14,2026-08-16
K143483,2026-W14,2026-08-16
K143483,2026-W14,2026-08-16
K151962,2026-W15,2026-08-16
K152591,2026-W15,2026-08-16
K162356,2026-W16,2026-08-16
K170229,2026-W17,2026-08-16
K170400,2026-W17,2026-08-16
K180688,2026-W18,2026-08-16
K182038,2026-W18,2026-08-16
K200263,2026-W20,2026-08-16
K230913,2026-W23,2026-08-16
K231230,2026-W23,2026-08-16
K240062,2026-W24,2026-08-16
K290631,2026-W29,2026-08-16
K020038,2026-W02,2026-08-17
K033600,2026-W03,2026-08-17
K033607,2026-W03,2026-08-17
K051296,2026-W05,2026-08-17
K051835,2026-W05,2026-08-17
K062311,2026-W06,2026-08-17
K063361,2026-W06,2026-08-17
K072805,2026-W07,2026-08-17
K073157,2026-W07,2026-08-17
K133472,2026-W13,2026-08-17
K142303,2026-W14,2026-08-17
K152828,2026-W15,2026-08-17
K162754,2026-W16,2026-08-17
K180122,2026-W18,2026-08-17
K182087,2026-W18,2026-08-17
K183529,2026-W18,2026-08-17
K270353,2026-W27,2026-08-17
K332452,2026-W33,2026-08-17
K343039,2026-W34,2026-08-17
K043324,2026-W04,2026-08-18
K051404,2026-W05,2026-08-18
K053448,2026-W05,2026-08-18
K080802,2026-W08,2026-08-18
K082325,2026-W08,2026-08-18
K082832,2026-W08,2026-08-18
K084104,2026-W08,2026-08-18
K162800,2026-W16,2026-08-18
K170118,2026-W17,2026-08-18
K180340,2026-W18,2026-08-18
K181491,2026-W18,2026-08-18
K252693,2026-W25,2026-08-18
K253050,2026-W25,2026-08-18
K260606,2026-W26,2026-08-18
K261264,2026-W26,2026-08-18
K270997,2026-W27,2026-08-18
K292437,2026-W29,2026-08-18
K304382,2026-W30,2026-08-18
K331929,2026-W33,2026-08-18
K020183,2026-W02,2026-08-19
K020694,2026-W02,2026-08-19
K033523,2026-W03,2026-08-19
K050299,2026-W05,2026-08-19
K053102,2026-W05,2026-08-19
K053145,2026-W05,2026-08-19
K061995,2026-W06,2026-08-19
K062192,2026-W06,2026-08-19
K062496,2026-W06,2026-08-19
K071508,2026-W07,2026-08-19
K090186,2026-W09,2026-08-19
K091484,2026-W09,2026-08-19
K092288,2026-W09,2026-08-19
K132268,2026-W13,2026-08-19
K160956,2026-W16,2026-08-19
K170367,2026-W17,2026-08-19
K180862,2026-W18,2026-08-19
K183723,2026-W18,2026-08-19
K240769,2026-W24,2026-08-19
K262042,2026-W26,2026-08-19
K341689,2026-W34,2026-08-19
K341990,2026-W34,2026-08-19
K031192,2026-W03,2026-08-20
K033432,2026-W03,2026-08-20
K040446,2026-W04,2026-08-20
K041042,2026-W04,2026-08-20
K042930,2026-W04,2026-08-20
K051399,2026-W05,2026-08-20
K062368,2026-W06,2026-08-20
K070428,2026-W07,2026-08-20
K070761,2026-W07,2026-08-20
K072973,2026-W07,2026-08-20
K094349,2026-W09,2026-08-20
K110338,2026-W11,2026-08-20
K121665,2026-W12,2026-08-20
K132837,2026-W13,2026-08-20
K140247,2026-W14,2026-08-20
K141146,2026-W14,2026-08-20
K151695,2026-W15,2026-08-20
K152977,2026-W15,2026-08-20
K161581,2026-W16,2026-08-20
K163623,2026-W16,2026-08-20
K180950,2026-W18,2026-08-20
K213538,2026-W21,2026-08-20
K290319,2026-W29,2026-08-20
K321026,2026-W32,2026-08-20
K332452,2026-W33,2026-08-20
K340674,2026-W34,2026-08-20
K022347,2026-W02,2026-08-21
K040859,2026-W04,2026-08-21
K041007,2026-W04,2026-08-21
K052603,2026-W05,2026-08-21
K053298,2026-W05,2026-08-21
K063607,2026-W06,2026-08-21
K072726,2026-W07,2026-08-21
K082856,2026-W08,2026-08-21
K084104,2026-W08,2026-08-21
K092495,2026-W09,2026-08-21
K112558,2026-W11,2026-08-21
K130498,2026-W13,2026-08-21
K150640,2026-W15,2026-08-21
K152501,2026-W15,2026-08-21
K161426,2026-W16,2026-08-21
K170668,2026-W17,2026-08-21
K180467,2026-W18,2026-08-21
K182155,2026-W18,2026-08-21
K253050,2026-W25,2026-08-21
K330250,2026-W33,2026-08-21
K331929,2026-W33,2026-08-21
K333500,2026-W33,2026-08-21
K030552,2026-W03,2026-08-22
K030913,2026-W03,2026-08-22
K053293,2026-W05,2026-08-22
K062633,2026-W06,2026-08-22
K063643,2026-W06,2026-08-22
K070732,2026-W07,2026-08-22
K072281,2026-W07,2026-08-22
K073752,2026-W07,2026-08-22
K080415,2026-W08,2026-08-22
K084338,2026-W08,2026-08-22
K100451,2026-W10,2026-08-22
K130427,2026-W13,2026-08-22
K150138,2026-W15,2026-08-22
K151497,2026-W15,2026-08-22
K170091,2026-W17,2026-08-22
K172051,2026-W17,2026-08-22
K182715,2026-W18,2026-08-22
K200394,2026-W20,2026-08-22
K200394,2026-W20,2026-08-22
K263799,2026-W26,2026-08-22
K270951,2026-W27,2026-08-22
K342037,2026-W34,2026-08-22
K021488,2026-W02,2026-08-23
K021862,2026-W02,2026-08-23
K033279,2026-W03,2026-08-23
K033326,2026-W03,2026-08-23
K040900,2026-W04,2026-08-23
K041926,2026-W04,2026-08-23
K042337,2026-W04,2026-08-23
K042646,2026-W04,2026-08-23
K053298,2026-W05,2026-08-23
K053437,2026-W05,2026-08-23
K071349,2026-W07,2026-08-23
K073922,2026-W07,2026-08-23
K074330,2026-W07,2026-08-23
K083587,2026-W08,2026-08-23
K083587,2026-W08,2026-08-23
K083917,2026-W08,2026-08-23
K090474,2026-W09,2026-08-23
K133937,2026-W13,2026-08-23
K172259,2026-W17,2026-08-23
K172670,2026-W17,2026-08-23
K180061,2026-W18,2026-08-23
K211472,2026-W21,2026-08-23
K240062,2026-W24,2026-08-23
K240249,2026-W24,2026-08-23
K240769,2026-W24,2026-08-23
K262208,2026-W26,2026-08-23
K290631,2026-W29,2026-08-23
K290757,2026-W29,2026-08-23
K021189,2026-W02,2026-08-24
K031910,2026-W03,2026-08-24
K042249,2026-W04,2026-08-24
K051698,2026-W05,2026-08-24
K052263,2026-W05,2026-08-24
K060027,2026-W06,2026-08-24
K062812,2026-W06,2026-08-24
K080741,2026-W08,2026-08-24
K094610,2026-W09,2026-08-24
K120936,2026-W12,2026-08-24
K132554,2026-W13,2026-08-24
K162800,2026-W16,2026-08-24
K162864,2026-W16,2026-08-24
K172744,2026-W17,2026-08-24
K181597,2026-W18,2026-08-24
K192385,2026-W19,2026-08-24
K211033,2026-W21,2026-08-24
K224584,2026-W22,2026-08-24
K230250,2026-W23,2026-08-24
K240575,2026-W24,2026-08-24
K313542,2026-W31,2026-08-24
K352571,2026-W35,2026-08-24
K042337,2026-W04,2026-08-25
K043163,2026-W04,2026-08-25
K051108,2026-W05,2026-08-25
K053293,2026-W05,2026-08-25
K064041,2026-W06,2026-08-25
K081013,2026-W08,2026-08-25
K081996,2026-W08,2026-08-25
K082351,2026-W08,2026-08-25
K130272,2026-W13,2026-08-25
K130306,2026-W13,2026-08-25
K130498,2026-W13,2026-08-25
K150352,2026-W15,2026-08-25
K151515,2026-W15,2026-08-25
K162464,2026-W16,2026-08-25
K162492,2026-W16,2026-08-25
K180256,2026-W18,2026-08-25
K193395,2026-W19,2026-08-25
K262487,2026-W26,2026-08-25
K300476,2026-W30,2026-08-25
K313208,2026-W31,2026-08-25
K341427,2026-W34,2026-08-25
K342037,2026-W34,2026-08-25
K021485,2026-W02,2026-08-26
K030393,2026-W03,2026-08-26
K032323,2026-W03,2026-08-26
K032984,2026-W03,2026-08-26
K040859,2026-W04,2026-08-26
K041572,2026-W04,2026-08-26
K042323,2026-W04,2026-08-26
K072246,2026-W07,2026-08-26
K073326,2026-W07,2026-08-26
K073917,2026-W07,2026-08-26
K081174,2026-W08,2026-08-26
K081174,2026-W08,2026-08-26
K090732,2026-W09,2026-08-26
K100638,2026-W10,2026-08-26
K101124,2026-W10,2026-08-26
K120316,2026-W12,2026-08-26
K130438,2026-W13,2026-08-26
K130974,2026-W13,2026-08-26
K152404,2026-W15,2026-08-26
K161282,2026-W16,2026-08-26
K161875,2026-W16,2026-08-26
K162145,2026-W16,2026-08-26
K221846,2026-W22,2026-08-26
K224837,2026-W22,2026-08-26
K230347,2026-W23,2026-08-26
K240575,2026-W24,2026-08-26
K302235,2026-W30,2026-08-26
K340016,2026-W34,2026-08-26
K352959,2026-W35,2026-08-26
K040123,2026-W04,2026-08-27
K070355,2026-W07,2026-08-27
K072173,2026-W07,2026-08-27
K092501,2026-W09,2026-08-27
K101547,2026-W10,2026-08-27
K102216,2026-W10,2026-08-27
K102642,2026-W10,2026-08-27
K121534,2026-W12,2026-08-27
K130880,2026-W13,2026-08-27
K141393,2026-W14,2026-08-27
K150008,2026-W15,2026-08-27
K151045,2026-W15,2026-08-27
K152571,2026-W15,2026-08-27
K160485,2026-W16,2026-08-27
K161142,2026-W16,2026-08-27
K163019,2026-W16,2026-08-27
K172796,2026-W17,2026-08-27
K190127,2026-W19,2026-08-27
K272585,2026-W27,2026-08-27
K312594,2026-W31,2026-08-27
K033384,2026-W03,2026-08-28
K050196,2026-W05,2026-08-28
K060606,2026-W06,2026-08-28
K061933,2026-W06,2026-08-28
K071425,2026-W07,2026-08-28
K072301,2026-W07,2026-08-28
K092425,2026-W09,2026-08-28
K101497,2026-W10,2026-08-28
K123150,2026-W12,2026-08-28
K140187,2026-W14,2026-08-28
K140791,2026-W14,2026-08-28
K161320,2026-W16,2026-08-28
K163418,2026-W16,2026-08-28
K191150,2026-W19,2026-08-28
K233136,2026-W23,2026-08-28
K341811,2026-W34,2026-08-28
K342449,2026-W34,2026-08-28
K343802,2026-W34,2026-08-28
K351688,2026-W35,2026-08-28
K021495,2026-W02,2026-08-29
K023294,2026-W02,2026-08-29
K042249,2026-W04,2026-08-29
K042857,2026-W04,2026-08-29
K051504,2026-W05,2026-08-29
K073867,2026-W07,2026-08-29
K081542,2026-W08,2026-08-29
K083723,2026-W08,2026-08-29
K091642,2026-W09,2026-08-29
K092700,2026-W09,2026-08-29
K100155,2026-W10,2026-08-29
K141199,2026-W14,2026-08-29
K151162,2026-W15,2026-08-29
K152961,2026-W15,2026-08-29
K161662,2026-W16,2026-08-29
K162277,2026-W16,2026-08-29
K162514,2026-W16,2026-08-29
K180320,2026-W18,2026-08-29
K181279,2026-W18,2026-08-29
K200528,2026-W20,2026-08-29
K220607,2026-W22,2026-08-29
K251951,2026-W25,2026-08-29
K251951,2026-W25,2026-08-29
K321617,2026-W32,2026-08-29
K334202,2026-W33,2026-08-29
K340175,2026-W34,2026-08-29
K351762,2026-W35,2026-08-29
K023210,2026-W02,2026-08-30
K042569,2026-W04,2026-08-30
K042901,2026-W04,2026-08-30
K051177,2026-W05,2026-08-30
K062829,2026-W06,2026-08-30
K091854,2026-W09,2026-08-30
K094245,2026-W09,2026-08-30
K100638,2026-W10,2026-08-30
K100670,2026-W10,2026-08-30
K130427,2026-W13,2026-08-30
K142919,2026-W14,2026-08-30
K162464,2026-W16,2026-08-30
K162676,2026-W16,2026-08-30
K163554,2026-W16,2026-08-30
K181384,2026-W18,2026-08-30
K220523,2026-W22,2026-08-30
K230347,2026-W23,2026-08-30
K232361,2026-W23,2026-08-30
K232980,2026-W23,2026-08-30
K262487,2026-W26,2026-08-30
K273311,2026-W27,2026-08-30
K312269,2026-W31,2026-08-30
K340016,2026-W34,2026-08-30
K350420,2026-W35,2026-08-30
K020851,2026-W02,2026-08-31
K033066,2026-W03,2026-08-31
K033729,2026-W03,2026-08-31
K052440,2026-W05,2026-08-31
K052837,2026-W05,2026-08-31
K072145,2026-W07,2026-08-31
K080357,2026-W08,2026-08-31
K112518,2026-W11,2026-08-31
K123892,2026-W12,2026-08-31
K123892,2026-W12,2026-08-31
K150800,2026-W15,2026-08-31
K162940,2026-W16,2026-08-31
K171466,2026-W17,2026-08-31
K172843,2026-W17,2026-08-31
K172928,2026-W17,2026-08-31
K183221,2026-W18,2026-08-31
K273311,2026-W27,2026-08-31
K293840,2026-W29,2026-08-31
K031870,2026-W03,2026-09-01
K042926,2026-W04,2026-09-01
K060642,2026-W06,2026-09-01
K063247,2026-W06,2026-09-01
K094570,2026-W09,2026-09-01
K100362,2026-W10,2026-09-01
K102701,2026-W10,2026-09-01
K112611,2026-W11,2026-09-01
K132929,2026-W13,2026-09-01
K153149,2026-W15,2026-09-01
K160864,2026-W16,2026-09-01
K162403,2026-W16,2026-09-01
K163019,2026-W16,2026-09-01
K171021,2026-W17,2026-09-01
K180487,2026-W18,2026-09-01
K182747,2026-W18,2026-09-01
K191694,2026-W19,2026-09-01
K203653,2026-W20,2026-09-01
K233397,2026-W23,2026-09-01
K270644,2026-W27,2026-09-01
K270644,2026-W27,2026-09-01
K271252,2026-W27,2026-09-01
K333104,2026-W33,2026-09-01
K334202,2026-W33,2026-09-01
K334654,2026-W33,2026-09-01
K341393,2026-W34,2026-09-01
K351688,2026-W35,2026-09-01
K020397,2026-W02,2026-09-02
K030063,2026-W03,2026-09-02
K042450,2026-W04,2026-09-02
K050196,2026-W05,2026-09-02
K050428,2026-W05,2026-09-02
K050804,2026-W05,2026-09-02
K073196,2026-W07,2026-09-02
K080357,2026-W08,2026-09-02
K083840,2026-W08,2026-09-02
K090121,2026-W09,2026-09-02
K091657,2026-W09,2026-09-02
K093059,2026-W09,2026-09-02
K101547,2026-W10,2026-09-02
K101812,2026-W10,2026-09-02
K103412,2026-W10,2026-09-02
K130151,2026-W13,2026-09-02
K130374,2026-W13,2026-09-02
K130374,2026-W13,2026-09-02
K160390,2026-W16,2026-09-02
K161383,2026-W16,2026-09-02
K172672,2026-W17,2026-09-02
K213428,2026-W21,2026-09-02
K222626,2026-W22,2026-09-02
K353035,2026-W35,2026-09-02
K361413,2026-W36,2026-09-02
K362529,2026-W36,2026-09-02
K020243,2026-W02,2026-09-03
K061875,2026-W06,2026-09-03
K082242,2026-W08,2026-09-03
K100219,2026-W10,2026-09-03
K100548,2026-W10,2026-09-03
K131158,2026-W13,2026-09-03
K142919,2026-W14,2026-09-03
K150210,2026-W15,2026-09-03
K161849,2026-W16,2026-09-03
K170633,2026-W17,2026-09-03
K171600,2026-W17,2026-09-03
K171959,2026-W17,2026-09-03
K241761,2026-W24,2026-09-03
K260467,2026-W26,2026-09-03
K294177,2026-W29,2026-09-03
K321233,2026-W32,2026-09-03
K363227,2026-W36,2026-09-03
K022340,2026-W02,2026-09-04
K023294,2026-W02,2026-09-04
K032627,2026-W03,2026-09-04
K041263,2026-W04,2026-09-04
K052480,2026-W05,2026-09-04
K061838,2026-W06,2026-09-04
K071726,2026-W07,2026-09-04
K074414,2026-W07,2026-09-04
K081846,2026-W08,2026-09-04
K091854,2026-W09,2026-09-04
K092977,2026-W09,2026-09-04
K093195,2026-W09,2026-09-04
K093996,2026-W09,2026-09-04
K103676,2026-W10,2026-09-04
K121534,2026-W12,2026-09-04
K140413,2026-W14,2026-09-04
K150210,2026-W15,2026-09-04
K151625,2026-W15,2026-09-04
K153298,2026-W15,2026-09-04
K161446,2026-W16,2026-09-04
K161478,2026-W16,2026-09-04
K161978,2026-W16,2026-09-04
K171055,2026-W17,2026-09-04
K171582,2026-W17,2026-09-04
K201158,2026-W20,2026-09-04
K211218,2026-W21,2026-09-04
K252053,2026-W25,2026-09-04
K283492,2026-W28,2026-09-04
K352271,2026-W35,2026-09-04
K020465,2026-W02,2026-09-05
K020848,2026-W02,2026-09-05
K061625,2026-W06,2026-09-05
K062102,2026-W06,2026-09-05
K063110,2026-W06,2026-09-05
K072434,2026-W07,2026-09-05
K073673,2026-W07,2026-09-05
K091916,2026-W09,2026-09-05
K092865,2026-W09,2026-09-05
K101606,2026-W10,2026-09-05
K120058,2026-W12,2026-09-05
K151941,2026-W15,2026-09-05
K170809,2026-W17,2026-09-05
K172098,2026-W17,2026-09-05
K181644,2026-W18,2026-09-05
K213397,2026-W21,2026-09-05
K232012,2026-W23,2026-09-05
K250765,2026-W25,2026-09-05
K310484,2026-W31,2026-09-05
K351528,2026-W35,2026-09-05
K021736,2026-W02,2026-09-06
K021799,2026-W02,2026-09-06
K031781,2026-W03,2026-09-06
K032077,2026-W03,2026-09-06
K052650,2026-W05,2026-09-06
K062052,2026-W06,2026-09-06
K070178,2026-W07,2026-09-06
K082253,2026-W08,2026-09-06
K082590,2026-W08,2026-09-06
K083543,2026-W08,2026-09-06
K102000,2026-W10,2026-09-06
K103124,2026-W10,2026-09-06
K103724,2026-W10,2026-09-06
K112730,2026-W11,2026-09-06
K123140,2026-W12,2026-09-06
K123452,2026-W12,2026-09-06
K162043,2026-W16,2026-09-06
K163537,2026-W16,2026-09-06
K170413,2026-W17,2026-09-06
K182593,2026-W18,2026-09-06
K182976,2026-W18,2026-09-06
K192966,2026-W19,2026-09-06
K211747,2026-W21,2026-09-06
K250886,2026-W25,2026-09-06
K322254,2026-W32,2026-09-06
K022772,2026-W02,2026-09-07
K041585,2026-W04,2026-09-07
K053167,2026-W05,2026-09-07
K061663,2026-W06,2026-09-07
K082063,2026-W08,2026-09-07
K103298,2026-W10,2026-09-07
K111997,2026-W11,2026-09-07
K112730,2026-W11,2026-09-07
K121588,2026-W12,2026-09-07
K122153,2026-W12,2026-09-07
K130854,2026-W13,2026-09-07
K132229,2026-W13,2026-09-07
K141921,2026-W14,2026-09-07
K150067,2026-W15,2026-09-07
K153321,2026-W15,2026-09-07
K160808,2026-W16,2026-09-07
K170929,2026-W17,2026-09-07
K181840,2026-W18,2026-09-07
K182663,2026-W18,2026-09-07
K182799,2026-W18,2026-09-07
K191700,2026-W19,2026-09-07
K192060,2026-W19,2026-09-07
K201007,2026-W20,2026-09-07
K244501,2026-W24,2026-09-07
K321129,2026-W32,2026-09-07
K340689,2026-W34,2026-09-07
K370250,2026-W37,2026-09-07
K372088,2026-W37,2026-09-07
K020226,2026-W02,2026-09-08
K063887,2026-W06,2026-09-08
K072145,2026-W07,2026-09-08
K080730,2026-W08,2026-09-08
K143376,2026-W14,2026-09-08
K153149,2026-W15,2026-09-08
K160427,2026-W16,2026-09-08
K170825,2026-W17,2026-09-08
K171701,2026-W17,2026-09-08
K183547,2026-W18,2026-09-08
K192369,2026-W19,2026-09-08
K201478,2026-W20,2026-09-08
K281733,2026-W28,2026-09-08
K310484,2026-W31,2026-09-08
K352418,2026-W35,2026-09-08
K020167,2026-W02,2026-09-09
K031409,2026-W03,2026-09-09
K031973,2026-W03,2026-09-09
K032989,2026-W03,2026-09-09
K041764,2026-W04,2026-09-09
K041764,2026-W04,2026-09-09
K060361,2026-W06,2026-09-09
K063189,2026-W06,2026-09-09
K071319,2026-W07,2026-09-09
K080856,2026-W08,2026-09-09
K152478,2026-W15,2026-09-09
K162041,2026-W16,2026-09-09
K162506,2026-W16,2026-09-09
K163630,2026-W16,2026-09-09
K170800,2026-W17,2026-09-09
K170809,2026-W17,2026-09-09
K171238,2026-W17,2026-09-09
K171407,2026-W17,2026-09-09
K181558,2026-W18,2026-09-09
K213079,2026-W21,2026-09-09
K213976,2026-W21,2026-09-09
K230367,2026-W23,2026-09-09
K250706,2026-W25,2026-09-09
K273157,2026-W27,2026-09-09
K284622,2026-W28,2026-09-09
K301002,2026-W30,2026-09-09
K312808,2026-W31,2026-09-09
K321233,2026-W32,2026-09-09
K322805,2026-W32,2026-09-09
K322976,2026-W32,2026-09-09
K340689,2026-W34,2026-09-09
K370975,2026-W37,2026-09-09
K022237,2026-W02,2026-09-10
K023019,2026-W02,2026-09-10
K043432,2026-W04,2026-09-10
K051114,2026-W05,2026-09-10
K052723,2026-W05,2026-09-10
K061800,2026-W06,2026-09-10
K072470,2026-W07,2026-09-10
K080715,2026-W08,2026-09-10
K101367,2026-W10,2026-09-10
K103458,2026-W10,2026-09-10
K111890,2026-W11,2026-09-10
K122148,2026-W12,2026-09-10
K130633,2026-W13,2026-09-10
K133506,2026-W13,2026-09-10
K140105,2026-W14,2026-09-10
K163486,2026-W16,2026-09-10
K170306,2026-W17,2026-09-10
K171055,2026-W17,2026-09-10
K201179,2026-W20,2026-09-10
K203806,2026-W20,2026-09-10
K220331,2026-W22,2026-09-10
K240387,2026-W24,2026-09-10
K241940,2026-W24,2026-09-10
K271112,2026-W27,2026-09-10
K284111,2026-W28,2026-09-10
K363006,2026-W36,2026-09-10
K020690,2026-W02,2026-09-11
K022484,2026-W02,2026-09-11
K031348,2026-W03,2026-09-11
K042177,2026-W04,2026-09-11
K060486,2026-W06,2026-09-11
K061128,2026-W06,2026-09-11
K061665,2026-W06,2026-09-11
K061875,2026-W06,2026-09-11
K083768,2026-W08,2026-09-11
K103767,2026-W10,2026-09-11
K112478,2026-W11,2026-09-11
K132229,2026-W13,2026-09-11
K150626,2026-W15,2026-09-11
K150680,2026-W15,2026-09-11
K181245,2026-W18,2026-09-11
K181558,2026-W18,2026-09-11
K212285,2026-W21,2026-09-11
K360302,2026-W36,2026-09-11
K370865,2026-W37,2026-09-11
K020254,2026-W02,2026-09-12
K020612,2026-W02,2026-09-12
K022386,2026-W02,2026-09-12
K030520,2026-W03,2026-09-12
K031728,2026-W03,2026-09-12
K032097,2026-W03,2026-09-12
K032431,2026-W03,2026-09-12
K040481,2026-W04,2026-09-12
K042662,2026-W04,2026-09-12
K062934,2026-W06,2026-09-12
K072526,2026-W07,2026-09-12
K073015,2026-W07,2026-09-12
K093415,2026-W09,2026-09-12
K122814,2026-W12,2026-09-12
K141597,2026-W14,2026-09-12
K142558,2026-W14,2026-09-12
K152282,2026-W15,2026-09-12
K161300,2026-W16,2026-09-12
K171821,2026-W17,2026-09-12
K172855,2026-W17,2026-09-12
K180809,2026-W18,2026-09-12
K181540,2026-W18,2026-09-12
K192369,2026-W19,2026-09-12
K240809,2026-W24,2026-09-12
K244388,2026-W24,2026-09-12
K322889,2026-W32,2026-09-12
K331758,2026-W33,2026-09-12
K362048,2026-W36,2026-09-12
K022009,2026-W02,2026-09-13
K022439,2026-W02,2026-09-13
K030618,2026-W03,2026-09-13
K042658,2026-W04,2026-09-13
K050791,2026-W05,2026-09-13
K063418,2026-W06,2026-09-13
K070217,2026-W07,2026-09-13
K080792,2026-W08,2026-09-13
K081876,2026-W08,2026-09-13
K091506,2026-W09,2026-09-13
K091531,2026-W09,2026-09-13
K092914,2026-W09,2026-09-13
K094653,2026-W09,2026-09-13
K102172,2026-W10,2026-09-13
K121199,2026-W12,2026-09-13
K132398,2026-W13,2026-09-13
K140839,2026-W14,2026-09-13
K152059,2026-W15,2026-09-13
K162112,2026-W16,2026-09-13
K180207,2026-W18,2026-09-13
K180516,2026-W18,2026-09-13
K183387,2026-W18,2026-09-13
K192160,2026-W19,2026-09-13
K260697,2026-W26,2026-09-13
K271456,2026-W27,2026-09-13
K311039,2026-W31,2026-09-13
K352763,2026-W35,2026-09-13
K371057,2026-W37,2026-09-13
K371593,2026-W37,2026-09-13
K021316,2026-W02,2026-09-14
K022167,2026-W02,2026-09-14
K031448,2026-W03,2026-09-14
K033149,2026-W03,2026-09-14
K040304,2026-W04,2026-09-14
K041573,2026-W04,2026-09-14
K041924,2026-W04,2026-09-14
K051109,2026-W05,2026-09-14
K060891,2026-W06,2026-09-14
K061934,2026-W06,2026-09-14
K072937,2026-W07,2026-09-14
K081269,2026-W08,2026-09-14
K082130,2026-W08,2026-09-14
K082474,2026-W08,2026-09-14
K082789,2026-W08,2026-09-14
K083280,2026-W08,2026-09-14
K093007,2026-W09,2026-09-14
K100175,2026-W10,2026-09-14
K110122,2026-W11,2026-09-14
K113054,2026-W11,2026-09-14
K133826,2026-W13,2026-09-14
K150067,2026-W15,2026-09-14
K162412,2026-W16,2026-09-14
K182318,2026-W18,2026-09-14
K182663,2026-W18,2026-09-14
K192227,2026-W19,2026-09-14
K193144,2026-W19,2026-09-14
K210030,2026-W21,2026-09-14
K253456,2026-W25,2026-09-14
K261218,2026-W26,2026-09-14
K342454,2026-W34,2026-09-14
K370737,2026-W37,2026-09-14
K372713,2026-W37,2026-09-14
K383634,2026-W38,2026-09-14
K042423,2026-W04,2026-09-15
K050030,2026-W05,2026-09-15
K051222,2026-W05,2026-09-15
K051574,2026-W05,2026-09-15
K052132,2026-W05,2026-09-15
K061758,2026-W06,2026-09-15
K063173,2026-W06,2026-09-15
K070784,2026-W07,2026-09-15
K081269,2026-W08,2026-09-15
K090827,2026-W09,2026-09-15
K100187,2026-W10,2026-09-15
K100261,2026-W10,2026-09-15
K100634,2026-W10,2026-09-15
K102172,2026-W10,2026-09-15
K111105,2026-W11,2026-09-15
K112286,2026-W11,2026-09-15
K140220,2026-W14,2026-09-15
K142215,2026-W14,2026-09-15
K151518,2026-W15,2026-09-15
K152339,2026-W15,2026-09-15
K152440,2026-W15,2026-09-15
K153351,2026-W15,2026-09-15
K153454,2026-W15,2026-09-15
K211386,2026-W21,2026-09-15
K280177,2026-W28,2026-09-15
K340475,2026-W34,2026-09-15
K360497,2026-W36,2026-09-15
K362995,2026-W36,2026-09-15
K370464,2026-W37,2026-09-15
K020145,2026-W02,2026-09-16
K023354,2026-W02,2026-09-16
K041873,2026-W04,2026-09-16
K060430,2026-W06,2026-09-16
K061758,2026-W06,2026-09-16
K063367,2026-W06,2026-09-16
K092863,2026-W09,2026-09-16
K093435,2026-W09,2026-09-16
K093935,2026-W09,2026-09-16
K123545,2026-W12,2026-09-16
K123552,2026-W12,2026-09-16
K150991,2026-W15,2026-09-16
K151480,2026-W15,2026-09-16
K152967,2026-W15,2026-09-16
K161055,2026-W16,2026-09-16
K161466,2026-W16,2026-09-16
K171138,2026-W17,2026-09-16
K172880,2026-W17,2026-09-16
K183547,2026-W18,2026-09-16
K231089,2026-W23,2026-09-16
K233457,2026-W23,2026-09-16
K240568,2026-W24,2026-09-16
K243108,2026-W24,2026-09-16
K250204,2026-W25,2026-09-16
K281733,2026-W28,2026-09-16
K291006,2026-W29,2026-09-16
K302782,2026-W30,2026-09-16
K353011,2026-W35,2026-09-16
K360497,2026-W36,2026-09-16
K370975,2026-W37,2026-09-16
K383272,2026-W38,2026-09-16
K383581,2026-W38,2026-09-16
K022386,2026-W02,2026-09-17
K031047,2026-W03,2026-09-17
K042868,2026-W04,2026-09-17
K060238,2026-W06,2026-09-17
K080975,2026-W08,2026-09-17
K081989,2026-W08,2026-09-17
K092929,2026-W09,2026-09-17
K101222,2026-W10,2026-09-17
K112015,2026-W11,2026-09-17
K122147,2026-W12,2026-09-17
K122585,2026-W12,2026-09-17
K123552,2026-W12,2026-09-17
K131317,2026-W13,2026-09-17
K140307,2026-W14,2026-09-17
K152694,2026-W15,2026-09-17
K153435,2026-W15,2026-09-17
K160392,2026-W16,2026-09-17
K161229,2026-W16,2026-09-17
K182145,2026-W18,2026-09-17
K182318,2026-W18,2026-09-17
K182425,2026-W18,2026-09-17
K183639,2026-W18,2026-09-17
K223042,2026-W22,2026-09-17
K244481,2026-W24,2026-09-17
K253456,2026-W25,2026-09-17
K253953,2026-W25,2026-09-17
K262773,2026-W26,2026-09-17
K272228,2026-W27,2026-09-17
K312149,2026-W31,2026-09-17
K361053,2026-W36,2026-09-17
K361450,2026-W36,2026-09-17
K031350,2026-W03,2026-09-18
K031351,2026-W03,2026-09-18
K040673,2026-W04,2026-09-18
K043193,2026-W04,2026-09-18
K043393,2026-W04,2026-09-18
K052992,2026-W05,2026-09-18
K062263,2026-W06,2026-09-18
K071263,2026-W07,2026-09-18
K073928,2026-W07,2026-09-18
K081471,2026-W08,2026-09-18
K083045,2026-W08,2026-09-18
K083998,2026-W08,2026-09-18
K090147,2026-W09,2026-09-18
K090793,2026-W09,2026-09-18
K090793,2026-W09,2026-09-18
K092809,2026-W09,2026-09-18
K093476,2026-W09,2026-09-18
K093558,2026-W09,2026-09-18
K101403,2026-W10,2026-09-18
K133013,2026-W13,2026-09-18
K140073,2026-W14,2026-09-18
K150680,2026-W15,2026-09-18
K151074,2026-W15,2026-09-18
K151705,2026-W15,2026-09-18
K153593,2026-W15,2026-09-18
K162058,2026-W16,2026-09-18
K170138,2026-W17,2026-09-18
K170951,2026-W17,2026-09-18
K170951,2026-W17,2026-09-18
K180424,2026-W18,2026-09-18
K214833,2026-W21,2026-09-18
K233840,2026-W23,2026-09-18
K260738,2026-W26,2026-09-18
K021020,2026-W02,2026-09-19
K031013,2026-W03,2026-09-19
K032999,2026-W03,2026-09-19
K033544,2026-W03,2026-09-19
K043073,2026-W04,2026-09-19
K062803,2026-W06,2026-09-19
K082489,2026-W08,2026-09-19
K083310,2026-W08,2026-09-19
K102654,2026-W10,2026-09-19
K110485,2026-W11,2026-09-19
K142558,2026-W14,2026-09-19
K151015,2026-W15,2026-09-19
K152967,2026-W15,2026-09-19
K160496,2026-W16,2026-09-19
K171165,2026-W17,2026-09-19
K172325,2026-W17,2026-09-19
K180120,2026-W18,2026-09-19
K252959,2026-W25,2026-09-19
K261378,2026-W26,2026-09-19
K273179,2026-W27,2026-09-19
K273809,2026-W27,2026-09-19
K380058,2026-W38,2026-09-19
K383814,2026-W38,2026-09-19
K030339,2026-W03,2026-09-20
K030935,2026-W03,2026-09-20
K032354,2026-W03,2026-09-20
K032943,2026-W03,2026-09-20
K050030,2026-W05,2026-09-20
K050572,2026-W05,2026-09-20
K051335,2026-W05,2026-09-20
K051353,2026-W05,2026-09-20
K061905,2026-W06,2026-09-20
K081567,2026-W08,2026-09-20
K081860,2026-W08,2026-09-20
K082266,2026-W08,2026-09-20
K091251,2026-W09,2026-09-20
K100050,2026-W10,2026-09-20
K101342,2026-W10,2026-09-20
K131895,2026-W13,2026-09-20
K140371,2026-W14,2026-09-20
K161466,2026-W16,2026-09-20
K162527,2026-W16,2026-09-20
K162726,2026-W16,2026-09-20
K172732,2026-W17,2026-09-20
K252315,2026-W25,2026-09-20
K253731,2026-W25,2026-09-20
K273809,2026-W27,2026-09-20
K280937,2026-W28,2026-09-20
K332211,2026-W33,2026-09-20
K350362,2026-W35,2026-09-20
K353011,2026-W35,2026-09-20
K360095,2026-W36,2026-09-20
K361913,2026-W36,2026-09-20
K372031,2026-W37,2026-09-20
K380494,2026-W38,2026-09-20
K382882,2026-W38,2026-09-20
K021676,2026-W02,2026-09-21
K030822,2026-W03,2026-09-21
K031025,2026-W03,2026-09-21
K043414,2026-W04,2026-09-21
K050245,2026-W05,2026-09-21
K080255,2026-W08,2026-09-21
K083753,2026-W08,2026-09-21
K094012,2026-W09,2026-09-21
K121749,2026-W12,2026-09-21
K122302,2026-W12,2026-09-21
K132406,2026-W13,2026-09-21
K152084,2026-W15,2026-09-21
K152544,2026-W15,2026-09-21
K152633,2026-W15,2026-09-21
K152693,2026-W15,2026-09-21
K160766,2026-W16,2026-09-21
K160776,2026-W16,2026-09-21
K161386,2026-W16,2026-09-21
K162112,2026-W16,2026-09-21
K171137,2026-W17,2026-09-21
K183060,2026-W18,2026-09-21
K192922,2026-W19,2026-09-21
K201437,2026-W20,2026-09-21
K214116,2026-W21,2026-09-21
K220605,2026-W22,2026-09-21
K220605,2026-W22,2026-09-21
K224046,2026-W22,2026-09-21
K300062,2026-W30,2026-09-21
K323084,2026-W32,2026-09-21
K361147,2026-W36,2026-09-21
K370101,2026-W37,2026-09-21
K371910,2026-W37,2026-09-21
K020883,2026-W02,2026-09-22
K021956,2026-W02,2026-09-22
K022042,2026-W02,2026-09-22
K031054,2026-W03,2026-09-22
K052992,2026-W05,2026-09-22
K060806,2026-W06,2026-09-22
K073536,2026-W07,2026-09-22
K073928,2026-W07,2026-09-22
K090367,2026-W09,2026-09-22
K092542,2026-W09,2026-09-22
K093819,2026-W09,2026-09-22
K093892,2026-W09,2026-09-22
K100187,2026-W10,2026-09-22
K110172,2026-W11,2026-09-22
K112451,2026-W11,2026-09-22
K120359,2026-W12,2026-09-22
K120979,2026-W12,2026-09-22
K131945,2026-W13,2026-09-22
K133070,2026-W13,2026-09-22
K151740,2026-W15,2026-09-22
K161533,2026-W16,2026-09-22
K161656,2026-W16,2026-09-22
K171189,2026-W17,2026-09-22
K173003,2026-W17,2026-09-22
K173062,2026-W17,2026-09-22
K180891,2026-W18,2026-09-22
K192791,2026-W19,2026-09-22
K194539,2026-W19,2026-09-22
K202619,2026-W20,2026-09-22
K214400,2026-W21,2026-09-22
K253953,2026-W25,2026-09-22
K271096,2026-W27,2026-09-22
K313152,2026-W31,2026-09-22
K331074,2026-W33,2026-09-22
K020151,2026-W02,2026-09-23
K021018,2026-W02,2026-09-23
K021752,2026-W02,2026-09-23
K023169,2026-W02,2026-09-23
K031777,2026-W03,2026-09-23
K040891,2026-W04,2026-09-23
K042423,2026-W04,2026-09-23
K050020,2026-W05,2026-09-23
K052679,2026-W05,2026-09-23
K061897,2026-W06,2026-09-23
K062602,2026-W06,2026-09-23
K070503,2026-W07,2026-09-23
K073255,2026-W07,2026-09-23
K092209,2026-W09,2026-09-23
K093925,2026-W09,2026-09-23
K094160,2026-W09,2026-09-23
K111105,2026-W11,2026-09-23
K112308,2026-W11,2026-09-23
K122365,2026-W12,2026-09-23
K122572,2026-W12,2026-09-23
K122680,2026-W12,2026-09-23
K132486,2026-W13,2026-09-23
K140584,2026-W14,2026-09-23
K151174,2026-W15,2026-09-23
K171052,2026-W17,2026-09-23
K172880,2026-W17,2026-09-23
K173049,2026-W17,2026-09-23
K181287,2026-W18,2026-09-23
K202883,2026-W20,2026-09-23
K211094,2026-W21,2026-09-23
K261831,2026-W26,2026-09-23
K271845,2026-W27,2026-09-23
K292322,2026-W29,2026-09-23
K300355,2026-W30,2026-09-23
K302005,2026-W30,2026-09-23
K333579,2026-W33,2026-09-23
K353504,2026-W35,2026-09-23
K380704,2026-W38,2026-09-23
K382099,2026-W38,2026-09-23
K020826,2026-W02,2026-09-24
K021199,2026-W02,2026-09-24
K021797,2026-W02,2026-09-24
K022651,2026-W02,2026-09-24
K031835,2026-W03,2026-09-24
K032488,2026-W03,2026-09-24
K040105,2026-W04,2026-09-24
K051687,2026-W05,2026-09-24
K052986,2026-W05,2026-09-24
K061814,2026-W06,2026-09-24
K072304,2026-W07,2026-09-24
K072876,2026-W07,2026-09-24
K073974,2026-W07,2026-09-24
K090168,2026-W09,2026-09-24
K092774,2026-W09,2026-09-24
K094250,2026-W09,2026-09-24
K101081,2026-W10,2026-09-24
K112451,2026-W11,2026-09-24
K141616,2026-W14,2026-09-24
K141711,2026-W14,2026-09-24
K151564,2026-W15,2026-09-24
K153218,2026-W15,2026-09-24
K162301,2026-W16,2026-09-24
K162527,2026-W16,2026-09-24
K172845,2026-W17,2026-09-24
K180528,2026-W18,2026-09-24
K182405,2026-W18,2026-09-24
K203324,2026-W20,2026-09-24
K213582,2026-W21,2026-09-24
K232564,2026-W23,2026-09-24
K240568,2026-W24,2026-09-24
K330544,2026-W33,2026-09-24
K393277,2026-W39,2026-09-24
K020990,2026-W02,2026-09-25
K021725,2026-W02,2026-09-25
K021816,2026-W02,2026-09-25
K022669,2026-W02,2026-09-25
K023333,2026-W02,2026-09-25
K032943,2026-W03,2026-09-25
K040164,2026-W04,2026-09-25
K043267,2026-W04,2026-09-25
K060705,2026-W06,2026-09-25
K062086,2026-W06,2026-09-25
K063075,2026-W06,2026-09-25
K070544,2026-W07,2026-09-25
K070970,2026-W07,2026-09-25
K083806,2026-W08,2026-09-25
K090367,2026-W09,2026-09-25
K093925,2026-W09,2026-09-25
K102548,2026-W10,2026-09-25
K110969,2026-W11,2026-09-25
K121166,2026-W12,2026-09-25
K153400,2026-W15,2026-09-25
K161230,2026-W16,2026-09-25
K162882,2026-W16,2026-09-25
K170287,2026-W17,2026-09-25
K170888,2026-W17,2026-09-25
K172260,2026-W17,2026-09-25
K180828,2026-W18,2026-09-25
K191982,2026-W19,2026-09-25
K212386,2026-W21,2026-09-25
K214002,2026-W21,2026-09-25
K240993,2026-W24,2026-09-25
K243848,2026-W24,2026-09-25
K260504,2026-W26,2026-09-25
K343383,2026-W34,2026-09-25
K352824,2026-W35,2026-09-25
K352972,2026-W35,2026-09-25
K370293,2026-W37,2026-09-25
K381194,2026-W38,2026-09-25
K020820,2026-W02,2026-09-26
K032119,2026-W03,2026-09-26
K041204,2026-W04,2026-09-26
K042975,2026-W04,2026-09-26
K043127,2026-W04,2026-09-26
K043436,2026-W04,2026-09-26
K052911,2026-W05,2026-09-26
K060041,2026-W06,2026-09-26
K063741,2026-W06,2026-09-26
K070896,2026-W07,2026-09-26
K072400,2026-W07,2026-09-26
K081271,2026-W08,2026-09-26
K101408,2026-W10,2026-09-26
K101677,2026-W10,2026-09-26
K120959,2026-W12,2026-09-26
K122365,2026-W12,2026-09-26
K152924,2026-W15,2026-09-26
K183048,2026-W18,2026-09-26
K203897,2026-W20,2026-09-26
K214040,2026-W21,2026-09-26
K220400,2026-W22,2026-09-26
K220786,2026-W22,2026-09-26
K262794,2026-W26,2026-09-26
K262977,2026-W26,2026-09-26
K282479,2026-W28,2026-09-26
K303210,2026-W30,2026-09-26
K321458,2026-W32,2026-09-26
K343112,2026-W34,2026-09-26
K353052,2026-W35,2026-09-26
K361798,2026-W36,2026-09-26
K020897,2026-W02,2026-09-27
K022014,2026-W02,2026-09-27
K023169,2026-W02,2026-09-27
K040091,2026-W04,2026-09-27
K040694,2026-W04,2026-09-27
K040985,2026-W04,2026-09-27
K052908,2026-W05,2026-09-27
K070615,2026-W07,2026-09-27
K072284,2026-W07,2026-09-27
K080891,2026-W08,2026-09-27
K111319,2026-W11,2026-09-27
K120604,2026-W12,2026-09-27
K133579,2026-W13,2026-09-27
K152744,2026-W15,2026-09-27
K153218,2026-W15,2026-09-27
K153352,2026-W15,2026-09-27
K160776,2026-W16,2026-09-27
K170741,2026-W17,2026-09-27
K172529,2026-W17,2026-09-27
K182851,2026-W18,2026-09-27
K200816,2026-W20,2026-09-27
K243151,2026-W24,2026-09-27
K300004,2026-W30,2026-09-27
K300957,2026-W30,2026-09-27
K350976,2026-W35,2026-09-27
K381238,2026-W38,2026-09-27
K020129,2026-W02,2026-09-28
K020768,2026-W02,2026-09-28
K022153,2026-W02,2026-09-28
K032850,2026-W03,2026-09-28
K040588,2026-W04,2026-09-28
K042735,2026-W04,2026-09-28
K060054,2026-W06,2026-09-28
K062389,2026-W06,2026-09-28
K070499,2026-W07,2026-09-28
K071505,2026-W07,2026-09-28
K071892,2026-W07,2026-09-28
K072234,2026-W07,2026-09-28
K073357,2026-W07,2026-09-28
K090353,2026-W09,2026-09-28
K092880,2026-W09,2026-09-28
K093819,2026-W09,2026-09-28
K101915,2026-W10,2026-09-28
K102028,2026-W10,2026-09-28
K112213,2026-W11,2026-09-28
K130741,2026-W13,2026-09-28
K133313,2026-W13,2026-09-28
K141406,2026-W14,2026-09-28
K143432,2026-W14,2026-09-28
K150901,2026-W15,2026-09-28
K152533,2026-W15,2026-09-28
K152920,2026-W15,2026-09-28
K163275,2026-W16,2026-09-28
K170904,2026-W17,2026-09-28
K171190,2026-W17,2026-09-28
K171883,2026-W17,2026-09-28
K181567,2026-W18,2026-09-28
K181911,2026-W18,2026-09-28
K183623,2026-W18,2026-09-28
K220786,2026-W22,2026-09-28
K231121,2026-W23,2026-09-28
K231941,2026-W23,2026-09-28
K272734,2026-W27,2026-09-28
K282803,2026-W28,2026-09-28
K313463,2026-W31,2026-09-28
K360817,2026-W36,2026-09-28
K371679,2026-W37,2026-09-28
K383573,2026-W38,2026-09-28
K390752,2026-W39,2026-09-28
K020992,2026-W02,2026-09-29
K031844,2026-W03,2026-09-29
K040058,2026-W04,2026-09-29
K052486,2026-W05,2026-09-29
K062884,2026-W06,2026-09-29
K063077,2026-W06,2026-09-29
K070638,2026-W07,2026-09-29
K071234,2026-W07,2026-09-29
K072062,2026-W07,2026-09-29
K072284,2026-W07,2026-09-29
K072304,2026-W07,2026-09-29
K082287,2026-W08,2026-09-29
K083388,2026-W08,2026-09-29
K083492,2026-W08,2026-09-29
K090325,2026-W09,2026-09-29
K093477,2026-W09,2026-09-29
K093606,2026-W09,2026-09-29
K094134,2026-W09,2026-09-29
K110996,2026-W11,2026-09-29
K141099,2026-W14,2026-09-29
K153119,2026-W15,2026-09-29
K161065,2026-W16,2026-09-29
K170427,2026-W17,2026-09-29
K170523,2026-W17,2026-09-29
K172976,2026-W17,2026-09-29
K181196,2026-W18,2026-09-29
K182165,2026-W18,2026-09-29
K182855,2026-W18,2026-09-29
K182982,2026-W18,2026-09-29
K192922,2026-W19,2026-09-29
K212094,2026-W21,2026-09-29
K221789,2026-W22,2026-09-29
K230044,2026-W23,2026-09-29
K262212,2026-W26,2026-09-29
K283063,2026-W28,2026-09-29
K301480,2026-W30,2026-09-29
K303129,2026-W30,2026-09-29
K402351,2026-W40,2026-09-29
K030795,2026-W03,2026-09-30
K031938,2026-W03,2026-09-30
K041293,2026-W04,2026-09-30
K050086,2026-W05,2026-09-30
K050187,2026-W05,2026-09-30
K062101,2026-W06,2026-09-30
K062602,2026-W06,2026-09-30
K063783,2026-W06,2026-09-30
K070386,2026-W07,2026-09-30
K070936,2026-W07,2026-09-30
K071219,2026-W07,2026-09-30
K073511,2026-W07,2026-09-30
K081927,2026-W08,2026-09-30
K083942,2026-W08,2026-09-30
K084215,2026-W08,2026-09-30
K100720,2026-W10,2026-09-30
K110259,2026-W11,2026-09-30
K112990,2026-W11,2026-09-30
K122582,2026-W12,2026-09-30
K141263,2026-W14,2026-09-30
K151381,2026-W15,2026-09-30
K151564,2026-W15,2026-09-30
K151828,2026-W15,2026-09-30
K152766,2026-W15,2026-09-30
K152827,2026-W15,2026-09-30
K153675,2026-W15,2026-09-30
K161871,2026-W16,2026-09-30
K163040,2026-W16,2026-09-30
K172019,2026-W17,2026-09-30
K172019,2026-W17,2026-09-30
K201933,2026-W20,2026-09-30
K213353,2026-W21,2026-09-30
K220102,2026-W22,2026-09-30
K224713,2026-W22,2026-09-30
K261975,2026-W26,2026-09-30
K353009,2026-W35,2026-09-30
K353548,2026-W35,2026-09-30
K361721,2026-W36,2026-09-30
K362940,2026-W36,2026-09-30
K393312,2026-W39,2026-09-30
K400176,2026-W40,2026-09-30
K400803,2026-W40,2026-09-30
K021797,2026-W02,2026-10-01
K040328,2026-W04,2026-10-01
K050100,2026-W05,2026-10-01
K052746,2026-W05,2026-10-01
K061669,2026-W06,2026-10-01
K064045,2026-W06,2026-10-01
K071505,2026-W07,2026-10-01
K074196,2026-W07,2026-10-01
K083298,2026-W08,2026-10-01
K091076,2026-W09,2026-10-01
K092658,2026-W09,2026-10-01
K101018,2026-W10,2026-10-01
K130845,2026-W13,2026-10-01
K160736,2026-W16,2026-10-01
K172845,2026-W17,2026-10-01
K180884,2026-W18,2026-10-01
K182599,2026-W18,2026-10-01
K183081,2026-W18,2026-10-01
K183381,2026-W18,2026-10-01
K191480,2026-W19,2026-10-01
K221423,2026-W22,2026-10-01
K240233,2026-W24,2026-10-01
K242645,2026-W24,2026-10-01
K261206,2026-W26,2026-10-01
K303210,2026-W30,2026-10-01
K333812,2026-W33,2026-10-01
K361497,2026-W36,2026-10-01
K371483,2026-W37,2026-10-01
K393024,2026-W39,2026-10-01
K400404,2026-W40,2026-10-01
K400787,2026-W40,2026-10-01
K023163,2026-W02,2026-10-02
K030368,2026-W03,2026-10-02
K032760,2026-W03,2026-10-02
K040261,2026-W04,2026-10-02
K040747,2026-W04,2026-10-02
K041842,2026-W04,2026-10-02
K052911,2026-W05,2026-10-02
K062884,2026-W06,2026-10-02
K071110,2026-W07,2026-10-02
K082707,2026-W08,2026-10-02
K092012,2026-W09,2026-10-02
K093011,2026-W09,2026-10-02
K093484,2026-W09,2026-10-02
K094539,2026-W09,2026-10-02
K094562,2026-W09,2026-10-02
K132304,2026-W13,2026-10-02
K141098,2026-W14,2026-10-02
K141357,2026-W14,2026-10-02
K150868,2026-W15,2026-10-02
K151828,2026-W15,2026-10-02
K162687,2026-W16,2026-10-02
K171896,2026-W17,2026-10-02
K182495,2026-W18,2026-10-02
K183077,2026-W18,2026-10-02
K183501,2026-W18,2026-10-02
K214670,2026-W21,2026-10-02
K260796,2026-W26,2026-10-02
K334774,2026-W33,2026-10-02
K341245,2026-W34,2026-10-02
K372931,2026-W37,2026-10-02
K401233,2026-W40,2026-10-02
K020150,2026-W02,2026-10-03
K020150,2026-W02,2026-10-03
K020852,2026-W02,2026-10-03
K020948,2026-W02,2026-10-03
K021041,2026-W02,2026-10-03
K030668,2026-W03,2026-10-03
K032066,2026-W03,2026-10-03
K042143,2026-W04,2026-10-03
K042344,2026-W04,2026-10-03
K051312,2026-W05,2026-10-03
K060980,2026-W06,2026-10-03
K081045,2026-W08,2026-10-03
K083527,2026-W08,2026-10-03
K094539,2026-W09,2026-10-03
K110065,2026-W11,2026-10-03
K122217,2026-W12,2026-10-03
K140852,2026-W14,2026-10-03
K143127,2026-W14,2026-10-03
K151009,2026-W15,2026-10-03
K153669,2026-W15,2026-10-03
K160360,2026-W16,2026-10-03
K160494,2026-W16,2026-10-03
K160731,2026-W16,2026-10-03
K161579,2026-W16,2026-10-03
K161806,2026-W16,2026-10-03
K163250,2026-W16,2026-10-03
K171590,2026-W17,2026-10-03
K193225,2026-W19,2026-10-03
K223634,2026-W22,2026-10-03
K232950,2026-W23,2026-10-03
K262509,2026-W26,2026-10-03
K271002,2026-W27,2026-10-03
K280393,2026-W28,2026-10-03
K303290,2026-W30,2026-10-03
K303844,2026-W30,2026-10-03
K390937,2026-W39,2026-10-03
K021037,2026-W02,2026-10-04
K031105,2026-W03,2026-10-04
K060041,2026-W06,2026-10-04
K061882,2026-W06,2026-10-04
K062217,2026-W06,2026-10-04
K070149,2026-W07,2026-10-04
K070905,2026-W07,2026-10-04
K072132,2026-W07,2026-10-04
K074065,2026-W07,2026-10-04
K082898,2026-W08,2026-10-04
K110182,2026-W11,2026-10-04
K120454,2026-W12,2026-10-04
K120488,2026-W12,2026-10-04
K123778,2026-W12,2026-10-04
K151241,2026-W15,2026-10-04
K151760,2026-W15,2026-10-04
K151916,2026-W15,2026-10-04
K152428,2026-W15,2026-10-04
K152465,2026-W15,2026-10-04
K152910,2026-W15,2026-10-04
K162110,2026-W16,2026-10-04
K180492,2026-W18,2026-10-04
K220891,2026-W22,2026-10-04
K232421,2026-W23,2026-10-04
K232953,2026-W23,2026-10-04
K253730,2026-W25,2026-10-04
K282694,2026-W28,2026-10-04
K284497,2026-W28,2026-10-04
K291671,2026-W29,2026-10-04
K293402,2026-W29,2026-10-04
K302715,2026-W30,2026-10-04
K392849,2026-W39,2026-10-04
K401325,2026-W40,2026-10-04
K402759,2026-W40,2026-10-04
K021288,2026-W02,2026-10-05
K030502,2026-W03,2026-10-05
K040503,2026-W04,2026-10-05
K043153,2026-W04,2026-10-05
K043237,2026-W04,2026-10-05
K061031,2026-W06,2026-10-05
K061149,2026-W06,2026-10-05
K063696,2026-W06,2026-10-05
K070638,2026-W07,2026-10-05
K073950,2026-W07,2026-10-05
K074442,2026-W07,2026-10-05
K094157,2026-W09,2026-10-05
K100630,2026-W10,2026-10-05
K102275,2026-W10,2026-10-05
K120175,2026-W12,2026-10-05
K121629,2026-W12,2026-10-05
K151312,2026-W15,2026-10-05
K153011,2026-W15,2026-10-05
K160261,2026-W16,2026-10-05
K163124,2026-W16,2026-10-05
K181775,2026-W18,2026-10-05
K304776,2026-W30,2026-10-05
K352859,2026-W35,2026-10-05
K393818,2026-W39,2026-10-05
K020210,2026-W02,2026-10-06
K020580,2026-W02,2026-10-06
K030162,2026-W03,2026-10-06
K030502,2026-W03,2026-10-06
K030747,2026-W03,2026-10-06
K031426,2026-W03,2026-10-06
K033492,2026-W03,2026-10-06
K041078,2026-W04,2026-10-06
K041863,2026-W04,2026-10-06
K050085,2026-W05,2026-10-06
K051652,2026-W05,2026-10-06
K061441,2026-W06,2026-10-06
K062835,2026-W06,2026-10-06
K073137,2026-W07,2026-10-06
K083298,2026-W08,2026-10-06
K091098,2026-W09,2026-10-06
K094581,2026-W09,2026-10-06
K103128,2026-W10,2026-10-06
K122690,2026-W12,2026-10-06
K140402,2026-W14,2026-10-06
K141514,2026-W14,2026-10-06
K151454,2026-W15,2026-10-06
K152121,2026-W15,2026-10-06
K153171,2026-W15,2026-10-06
K181036,2026-W18,2026-10-06
K183334,2026-W18,2026-10-06
K191462,2026-W19,2026-10-06
K201817,2026-W20,2026-10-06
K214667,2026-W21,2026-10-06
K230592,2026-W23,2026-10-06
K231317,2026-W23,2026-10-06
K280594,2026-W28,2026-10-06
K301174,2026-W30,2026-10-06
K342563,2026-W34,2026-10-06
K402420,2026-W40,2026-10-06
K021708,2026-W02,2026-10-07
K032784,2026-W03,2026-10-07
K040368,2026-W04,2026-10-07
K040458,2026-W04,2026-10-07
K040961,2026-W04,2026-10-07
K042155,2026-W04,2026-10-07
K052551,2026-W05,2026-10-07
K052586,2026-W05,2026-10-07
K061329,2026-W06,2026-10-07
K070322,2026-W07,2026-10-07
K074260,2026-W07,2026-10-07
K081927,2026-W08,2026-10-07
K082199,2026-W08,2026-10-07
K084288,2026-W08,2026-10-07
K101876,2026-W10,2026-10-07
K110629,2026-W11,2026-10-07
K112790,2026-W11,2026-10-07
K121421,2026-W12,2026-10-07
K131754,2026-W13,2026-10-07
K131869,2026-W13,2026-10-07
K132101,2026-W13,2026-10-07
K132858,2026-W13,2026-10-07
K150895,2026-W15,2026-10-07
K151920,2026-W15,2026-10-07
K152070,2026-W15,2026-10-07
K160512,2026-W16,2026-10-07
K162390,2026-W16,2026-10-07
K162946,2026-W16,2026-10-07
K171695,2026-W17,2026-10-07
K183173,2026-W18,2026-10-07
K213131,2026-W21,2026-10-07
K221789,2026-W22,2026-10-07
K224619,2026-W22,2026-10-07
K233379,2026-W23,2026-10-07
K292831,2026-W29,2026-10-07
K303317,2026-W30,2026-10-07
K333428,2026-W33,2026-10-07
K372526,2026-W37,2026-10-07
K383168,2026-W38,2026-10-07
K412189,2026-W41,2026-10-07
K020478,2026-W02,2026-10-08
K021071,2026-W02,2026-10-08
K021331,2026-W02,2026-10-08
K022315,2026-W02,2026-10-08
K032636,2026-W03,2026-10-08
K041321,2026-W04,2026-10-08
K042207,2026-W04,2026-10-08
K042778,2026-W04,2026-10-08
K043348,2026-W04,2026-10-08
K050233,2026-W05,2026-10-08
K051136,2026-W05,2026-10-08
K062211,2026-W06,2026-10-08
K062572,2026-W06,2026-10-08
K063972,2026-W06,2026-10-08
K070936,2026-W07,2026-10-08
K074305,2026-W07,2026-10-08
K082717,2026-W08,2026-10-08
K091976,2026-W09,2026-10-08
K093484,2026-W09,2026-10-08
K100092,2026-W10,2026-10-08
K101213,2026-W10,2026-10-08
K110182,2026-W11,2026-10-08
K123511,2026-W12,2026-10-08
K130818,2026-W13,2026-10-08
K132898,2026-W13,2026-10-08
K152266,2026-W15,2026-10-08
K153565,2026-W15,2026-10-08
K160360,2026-W16,2026-10-08
K163428,2026-W16,2026-10-08
K170753,2026-W17,2026-10-08
K172555,2026-W17,2026-10-08
K180096,2026-W18,2026-10-08
K180882,2026-W18,2026-10-08
K182026,2026-W18,2026-10-08
K182866,2026-W18,2026-10-08
K191237,2026-W19,2026-10-08
K203532,2026-W20,2026-10-08
K203871,2026-W20,2026-10-08
K213423,2026-W21,2026-10-08
K230954,2026-W23,2026-10-08
K233344,2026-W23,2026-10-08
K244379,2026-W24,2026-10-08
K250205,2026-W25,2026-10-08
K252225,2026-W25,2026-10-08
K260336,2026-W26,2026-10-08
K284083,2026-W28,2026-10-08
K360189,2026-W36,2026-10-08
K362940,2026-W36,2026-10-08
K392607,2026-W39,2026-10-08
K402674,2026-W40,2026-10-08
K402898,2026-W40,2026-10-08
K031213,2026-W03,2026-10-09
K040308,2026-W04,2026-10-09
K041033,2026-W04,2026-10-09
K042992,2026-W04,2026-10-09
K050217,2026-W05,2026-10-09
K051139,2026-W05,2026-10-09
K052175,2026-W05,2026-10-09
K081799,2026-W08,2026-10-09
K082095,2026-W08,2026-10-09
K083651,2026-W08,2026-10-09
K084143,2026-W08,2026-10-09
K090067,2026-W09,2026-10-09
K094448,2026-W09,2026-10-09
K102578,2026-W10,2026-10-09
K123815,2026-W12,2026-10-09
K133250,2026-W13,2026-10-09
K151009,2026-W15,2026-10-09
K151350,2026-W15,2026-10-09
K152123,2026-W15,2026-10-09
K152577,2026-W15,2026-10-09
K152839,2026-W15,2026-10-09
K152910,2026-W15,2026-10-09
K152923,2026-W15,2026-10-09
K153444,2026-W15,2026-10-09
K160216,2026-W16,2026-10-09
K162355,2026-W16,2026-10-09
K162368,2026-W16,2026-10-09
K163360,2026-W16,2026-10-09
K170362,2026-W17,2026-10-09
K170703,2026-W17,2026-10-09
K182026,2026-W18,2026-10-09
K194374,2026-W19,2026-10-09
K201665,2026-W20,2026-10-09
K202724,2026-W20,2026-10-09
K223436,2026-W22,2026-10-09
K241771,2026-W24,2026-10-09
K261464,2026-W26,2026-10-09
K310177,2026-W31,2026-10-09
K322425,2026-W32,2026-10-09
K341298,2026-W34,2026-10-09
K371932,2026-W37,2026-10-09
K383723,2026-W38,2026-10-09
K393235,2026-W39,2026-10-09
K402674,2026-W40,2026-10-09
K032848,2026-W03,2026-10-10
K040460,2026-W04,2026-10-10
K042013,2026-W04,2026-10-10
K042102,2026-W04,2026-10-10
K052540,2026-W05,2026-10-10
K052905,2026-W05,2026-10-10
K061260,2026-W06,2026-10-10
K071339,2026-W07,2026-10-10
K073281,2026-W07,2026-10-10
K073989,2026-W07,2026-10-10
K081975,2026-W08,2026-10-10
K091617,2026-W09,2026-10-10
K091617,2026-W09,2026-10-10
K093998,2026-W09,2026-10-10
K101658,2026-W10,2026-10-10
K102340,2026-W10,2026-10-10
K122372,2026-W12,2026-10-10
K140163,2026-W14,2026-10-10
K153242,2026-W15,2026-10-10
K160481,2026-W16,2026-10-10
K160560,2026-W16,2026-10-10
K162444,2026-W16,2026-10-10
K163182,2026-W16,2026-10-10
K170985,2026-W17,2026-10-10
K181514,2026-W18,2026-10-10
K182664,2026-W18,2026-10-10
K193996,2026-W19,2026-10-10
K214231,2026-W21,2026-10-10
K224324,2026-W22,2026-10-10
K224832,2026-W22,2026-10-10
K260155,2026-W26,2026-10-10
K321996,2026-W32,2026-10-10
K322085,2026-W32,2026-10-10
K030682,2026-W03,2026-10-11
K031228,2026-W03,2026-10-11
K032848,2026-W03,2026-10-11
K040005,2026-W04,2026-10-11
K040790,2026-W04,2026-10-11
K041033,2026-W04,2026-10-11
K041537,2026-W04,2026-10-11
K041696,2026-W04,2026-10-11
K050085,2026-W05,2026-10-11
K051413,2026-W05,2026-10-11
K051800,2026-W05,2026-10-11
K052905,2026-W05,2026-10-11
K060062,2026-W06,2026-10-11
K061158,2026-W06,2026-10-11
K062236,2026-W06,2026-10-11
K062423,2026-W06,2026-10-11
K071454,2026-W07,2026-10-11
K071454,2026-W07,2026-10-11
K072258,2026-W07,2026-10-11
K080505,2026-W08,2026-10-11
K090480,2026-W09,2026-10-11
K094066,2026-W09,2026-10-11
K094581,2026-W09,2026-10-11
K101743,2026-W10,2026-10-11
K111917,2026-W11,2026-10-11
K130642,2026-W13,2026-10-11
K150547,2026-W15,2026-10-11
K150547,2026-W15,2026-10-11
K152763,2026-W15,2026-10-11
K152763,2026-W15,2026-10-11
K161022,2026-W16,2026-10-11
K171924,2026-W17,2026-10-11
K171924,2026-W17,2026-10-11
K172602,2026-W17,2026-10-11
K173090,2026-W17,2026-10-11
K182013,2026-W18,2026-10-11
K202161,2026-W20,2026-10-11
K202550,2026-W20,2026-10-11
K222015,2026-W22,2026-10-11
K223436,2026-W22,2026-10-11
K224324,2026-W22,2026-10-11
K242785,2026-W24,2026-10-11
K243597,2026-W24,2026-10-11
K292129,2026-W29,2026-10-11
K303886,2026-W30,2026-10-11
K320385,2026-W32,2026-10-11
K321996,2026-W32,2026-10-11
K360573,2026-W36,2026-10-11
K390411,2026-W39,2026-10-11
