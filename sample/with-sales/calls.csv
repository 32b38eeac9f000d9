serial,week,failed
K020000,2026-W02,2026-01-30
K060001,2026-W06,2026-02-02
K060002,2026-W06,2026-02-04
K020003,2026-W02,2026-02-08
K040004,2026-W04,2026-02-10
K020005,2026-W02,2026-02-11
K030006,2026-W03,2026-02-12
K060007,2026-W06,2026-02-14
K030008,2026-W03,2026-02-16
K060009,2026-W06,2026-02-17
K040010,2026-W04,2026-02-20
K030011,2026-W03,2026-02-21
K030012,2026-W03,2026-02-22
K070013,2026-W07,2026-02-24
K020014,2026-W02,2026-02-25
K070015,2026-W07,2026-02-25
K080016,2026-W08,2026-02-25
K090017,2026-W09,2026-02-26
K030018,2026-W03,2026-02-27
K040019,2026-W04,2026-02-28
K070020,2026-W07,2026-03-02
K070021,2026-W07,2026-03-02
K040022,2026-W04,2026-03-03
K030023,2026-W03,2026-03-05
K030024,2026-W03,2026-03-06
K060025,2026-W06,2026-03-06
K020026,2026-W02,2026-03-07
K070027,2026-W07,2026-03-09
K030028,2026-W03,2026-03-10
K040029,2026-W04,2026-03-10
K060030,2026-W06,2026-03-10
K030031,2026-W03,2026-03-11
K030032,2026-W03,2026-03-11
K030033,2026-W03,2026-03-11
K030034,2026-W03,2026-03-11
K060035,2026-W06,2026-03-11
K020036,2026-W02,2026-03-12
K020037,2026-W02,2026-03-12
K030038,2026-W03,2026-03-12
K030039,2026-W03,2026-03-13
K030040,2026-W03,2026-03-13
K030041,2026-W03,2026-03-15
K050042,2026-W05,2026-03-15
K070043,2026-W07,2026-03-15
K070044,2026-W07,2026-03-15
K020045,2026-W02,2026-03-16
K020046,2026-W02,2026-03-17
K020047,2026-W02,2026-03-18
K030048,2026-W03,2026-03-18
K030049,2026-W03,2026-03-18
K080050,2026-W08,2026-03-18
K050051,2026-W05,2026-03-19
K080052,2026-W08,2026-03-19
K030053,2026-W03,2026-03-20
K040054,2026-W04,2026-03-20
K040055,2026-W04,2026-03-22
K070056,2026-W07,2026-03-22
K090057,2026-W09,2026-03-22
K020058,2026-W02,2026-03-23
K070059,2026-W07,2026-03-24
K080060,2026-W08,2026-03-24
K060061,2026-W06,2026-03-25
K020062,2026-W02,2026-03-26
K040063,2026-W04,2026-03-26
K020064,2026-W02,2026-03-27
K020065,2026-W02,2026-03-27
K040066,2026-W04,2026-03-27
K040067,2026-W04,2026-03-28
K020068,2026-W02,2026-03-29
K060069,2026-W06,2026-03-29
K070070,2026-W07,2026-03-30
K070071,2026-W07,2026-03-30
K080072,2026-W08,2026-03-30
K020073,2026-W02,2026-03-31
K020074,2026-W02,2026-03-31
K030075,2026-W03,2026-03-31
K040076,2026-W04,2026-03-31
K040077,2026-W04,2026-03-31
K070078,2026-W07,2026-03-31
K060079,2026-W06,2026-04-02
K020080,2026-W02,2026-04-03
K020081,2026-W02,2026-04-03
K050082,2026-W05,2026-04-03
K060083,2026-W06,2026-04-03
K060084,2026-W06,2026-04-04
K090085,2026-W09,2026-04-04
K040086,2026-W04,2026-04-05
K040087,2026-W04,2026-04-05
K040088,2026-W04,2026-04-05
K050089,2026-W05,2026-04-05
K070090,2026-W07,2026-04-06
K040091,2026-W04,2026-04-07
K090092,2026-W09,2026-04-07
K020093,2026-W02,2026-04-09
K050094,2026-W05,2026-04-09
K090095,2026-W09,2026-04-09
K030096,2026-W03,2026-04-11
K030097,2026-W03,2026-04-11
K030098,2026-W03,2026-04-11
K060099,2026-W06,2026-04-11
K090100,2026-W09,2026-04-11
K150101,2026-W15,2026-04-12
K030102,2026-W03,2026-04-13
K040103,2026-W04,2026-04-13
K080104,2026-W08,2026-04-13
K020105,2026-W02,2026-04-14
K030106,2026-W03,2026-04-14
K030107,2026-W03,2026-04-14
K040108,2026-W04,2026-04-14
K050109,2026-W05,2026-04-14
K080110,2026-W08,2026-04-14
K040111,2026-W04,2026-04-15
K050112,2026-W05,2026-04-15
K070113,2026-W07,2026-04-15
K080114,2026-W08,2026-04-15
K020115,2026-W02,2026-04-16
K050116,2026-W05,2026-04-16
K070117,2026-W07,2026-04-16
K050118,2026-W05,2026-04-17
K150119,2026-W15,2026-04-17
K030120,2026-W03,2026-04-18
K030121,2026-W03,2026-04-18
K090122,2026-W09,2026-04-18
K020123,2026-W02,2026-04-19
K030124,2026-W03,2026-04-19
K030125,2026-W03,2026-04-19
K020126,2026-W02,2026-04-20
K070127,2026-W07,2026-04-20
K150128,2026-W15,2026-04-20
K020129,2026-W02,2026-04-21
K050130,2026-W05,2026-04-21
K140131,2026-W14,2026-04-21
K140132,2026-W14,2026-04-21
K020133,2026-W02,2026-04-22
K080134,2026-W08,2026-04-22
K020135,2026-W02,2026-04-23
K050136,2026-W05,2026-04-23
K020137,2026-W02,2026-04-24
K050138,2026-W05,2026-04-24
K050139,2026-W05,2026-04-24
K080140,2026-W08,2026-04-24
K090141,2026-W09,2026-04-24
K090142,2026-W09,2026-04-24
K030143,2026-W03,2026-04-25
K040144,2026-W04,2026-04-25
K090145,2026-W09,2026-04-25
K020146,2026-W02,2026-04-26
K030147,2026-W03,2026-04-26
K030148,2026-W03,2026-04-26
K050149,2026-W05,2026-04-26
K070150,2026-W07,2026-04-26
K020151,2026-W02,2026-04-27
K040152,2026-W04,2026-04-27
K040153,2026-W04,2026-04-27
K040154,2026-W04,2026-04-27
K070155,2026-W07,2026-04-27
K080156,2026-W08,2026-04-27
K080157,2026-W08,2026-04-27
K090158,2026-W09,2026-04-27
K140159,2026-W14,2026-04-27
K050160,2026-W05,2026-04-28
K060161,2026-W06,2026-04-28
K080162,2026-W08,2026-04-28
K030163,2026-W03,2026-04-29
K040164,2026-W04,2026-04-29
K050165,2026-W05,2026-04-29
K050166,2026-W05,2026-04-29
K070167,2026-W07,2026-04-29
K160168,2026-W16,2026-04-29
K020169,2026-W02,2026-04-30
K030170,2026-W03,2026-04-30
K040171,2026-W04,2026-04-30
K080172,2026-W08,2026-04-30
K090173,2026-W09,2026-04-30
K140174,2026-W14,2026-04-30
K160175,2026-W16,2026-04-30
K180176,2026-W18,2026-04-30
K020177,2026-W02,2026-05-01
K040178,2026-W04,2026-05-01
K050179,2026-W05,2026-05-01
K060180,2026-W06,2026-05-01
K060181,2026-W06,2026-05-01
K090182,2026-W09,2026-05-01
K140183,2026-W14,2026-05-01
K090184,2026-W09,2026-05-02
K150185,2026-W15,2026-05-02
K030186,2026-W03,2026-05-03
K040187,2026-W04,2026-05-03
K060188,2026-W06,2026-05-03
K030189,2026-W03,2026-05-04
K170190,2026-W17,2026-05-04
K020191,2026-W02,2026-05-05
K040192,2026-W04,2026-05-05
K040193,2026-W04,2026-05-05
K070194,2026-W07,2026-05-05
K050195,2026-W05,2026-05-06
K070196,2026-W07,2026-05-06
K090197,2026-W09,2026-05-06
K020198,2026-W02,2026-05-07
K020199,2026-W02,2026-05-07
K020200,2026-W02,2026-05-07
K050201,2026-W05,2026-05-07
K070202,2026-W07,2026-05-07
K070203,2026-W07,2026-05-07
K080204,2026-W08,2026-05-07
K090205,2026-W09,2026-05-07
K160206,2026-W16,2026-05-07
K020207,2026-W02,2026-05-08
K030208,2026-W03,2026-05-08
K090209,2026-W09,2026-05-08
K180210,2026-W18,2026-05-08
K190211,2026-W19,2026-05-08
K030212,2026-W03,2026-05-09
K050213,2026-W05,2026-05-09
K050214,2026-W05,2026-05-09
K060215,2026-W06,2026-05-09
K070216,2026-W07,2026-05-09
K190217,2026-W19,2026-05-09
K030218,2026-W03,2026-05-10
K040219,2026-W04,2026-05-10
K050220,2026-W05,2026-05-10
K060221,2026-W06,2026-05-10
K060222,2026-W06,2026-05-10
K070223,2026-W07,2026-05-10
K080224,2026-W08,2026-05-10
K080225,2026-W08,2026-05-10
K020226,2026-W02,2026-05-11
K060227,2026-W06,2026-05-11
K090228,2026-W09,2026-05-11
K140229,2026-W14,2026-05-11
K170230,2026-W17,2026-05-11
K050231,2026-W05,2026-05-12
K080232,2026-W08,2026-05-12
K080233,2026-W08,2026-05-12
K040234,2026-W04,2026-05-13
K080235,2026-W08,2026-05-13
K030236,2026-W03,2026-05-14
K060237,2026-W06,2026-05-14
K080238,2026-W08,2026-05-14
K040239,2026-W04,2026-05-15
K060240,2026-W06,2026-05-15
K060241,2026-W06,2026-05-15
K070242,2026-W07,2026-05-15
K030243,2026-W03,2026-05-16
K040244,2026-W04,2026-05-16
K060245,2026-W06,2026-05-16
K080246,2026-W08,2026-05-16
K090247,2026-W09,2026-05-16
K100248,2026-W10,2026-05-16
K180249,2026-W18,2026-05-16
K190250,2026-W19,2026-05-16
K020251,2026-W02,2026-05-17
K040252,2026-W04,2026-05-17
K060253,2026-W06,2026-05-17
K060254,2026-W06,2026-05-17
K180255,2026-W18,2026-05-17
K050256,2026-W05,2026-05-18
K070257,2026-W07,2026-05-18
K070258,2026-W07,2026-05-18
K080259,2026-W08,2026-05-18
K170260,2026-W17,2026-05-18
K180261,2026-W18,2026-05-18
K190262,2026-W19,2026-05-18
K040263,2026-W04,2026-05-19
K050264,2026-W05,2026-05-19
K160265,2026-W16,2026-05-19
K190266,2026-W19,2026-05-19
K030267,2026-W03,2026-05-20
K030268,2026-W03,2026-05-20
K020269,2026-W02,2026-05-21
K020270,2026-W02,2026-05-21
K070271,2026-W07,2026-05-21
K070272,2026-W07,2026-05-21
K100273,2026-W10,2026-05-21
K170274,2026-W17,2026-05-21
K020275,2026-W02,2026-05-22
K030276,2026-W03,2026-05-22
K040277,2026-W04,2026-05-22
K040278,2026-W04,2026-05-22
K040279,2026-W04,2026-05-22
K040280,2026-W04,2026-05-22
K040281,2026-W04,2026-05-22
K050282,2026-W05,2026-05-22
K090283,2026-W09,2026-05-22
K190284,2026-W19,2026-05-22
K020285,2026-W02,2026-05-23
K040286,2026-W04,2026-05-23
K050287,2026-W05,2026-05-23
K060288,2026-W06,2026-05-23
K070289,2026-W07,2026-05-23
K080290,2026-W08,2026-05-23
K140291,2026-W14,2026-05-23
K020292,2026-W02,2026-05-24
K030293,2026-W03,2026-05-24
K050294,2026-W05,2026-05-24
K060295,2026-W06,2026-05-24
K060296,2026-W06,2026-05-24
K070297,2026-W07,2026-05-24
K080298,2026-W08,2026-05-24
K100299,2026-W10,2026-05-24
K200300,2026-W20,2026-05-24
K020301,2026-W02,2026-05-25
K040302,2026-W04,2026-05-25
K070303,2026-W07,2026-05-25
K080304,2026-W08,2026-05-25
K090305,2026-W09,2026-05-25
K180306,2026-W18,2026-05-25
K040307,2026-W04,2026-05-26
K060308,2026-W06,2026-05-26
K100309,2026-W10,2026-05-26
K110310,2026-W11,2026-05-26
K190311,2026-W19,2026-05-26
K030312,2026-W03,2026-05-27
K030313,2026-W03,2026-05-27
K050314,2026-W05,2026-05-27
K070315,2026-W07,2026-05-27
K070316,2026-W07,2026-05-27
K070317,2026-W07,2026-05-27
K070318,2026-W07,2026-05-27
K110319,2026-W11,2026-05-27
K170320,2026-W17,2026-05-27
K030321,2026-W03,2026-05-28
K080322,2026-W08,2026-05-28
K100323,2026-W10,2026-05-28
K160324,2026-W16,2026-05-28
K180325,2026-W18,2026-05-28
K020326,2026-W02,2026-05-29
K020327,2026-W02,2026-05-29
K090328,2026-W09,2026-05-29
K110329,2026-W11,2026-05-29
K150330,2026-W15,2026-05-29
K160331,2026-W16,2026-05-29
K190332,2026-W19,2026-05-29
K190333,2026-W19,2026-05-29
K020334,2026-W02,2026-05-30
K030335,2026-W03,2026-05-30
K030336,2026-W03,2026-05-30
K080337,2026-W08,2026-05-30
K090338,2026-W09,2026-05-30
K120339,2026-W12,2026-05-30
K150340,2026-W15,2026-05-30
K020341,2026-W02,2026-05-31
K020342,2026-W02,2026-05-31
K080343,2026-W08,2026-05-31
K080344,2026-W08,2026-05-31
K100345,2026-W10,2026-05-31
K110346,2026-W11,2026-05-31
K150347,2026-W15,2026-05-31
K030348,2026-W03,2026-06-01
K090349,2026-W09,2026-06-01
K120350,2026-W12,2026-06-01
K140351,2026-W14,2026-06-01
K150352,2026-W15,2026-06-01
K160353,2026-W16,2026-06-01
K200354,2026-W20,2026-06-01
K220355,2026-W22,2026-06-01
K020356,2026-W02,2026-06-02
K040357,2026-W04,2026-06-02
K040358,2026-W04,2026-06-02
K120359,2026-W12,2026-06-02
K170360,2026-W17,2026-06-02
K020361,2026-W02,2026-06-03
K020362,2026-W02,2026-06-03
K030363,2026-W03,2026-06-03
K050364,2026-W05,2026-06-03
K070365,2026-W07,2026-06-03
K080366,2026-W08,2026-06-03
K080367,2026-W08,2026-06-03
K090368,2026-W09,2026-06-03
K100369,2026-W10,2026-06-03
K100370,2026-W10,2026-06-03
K100371,2026-W10,2026-06-03
K110372,2026-W11,2026-06-03
K120373,2026-W12,2026-06-03
K170374,2026-W17,2026-06-03
K200375,2026-W20,2026-06-03
K020376,2026-W02,2026-06-04
K030377,2026-W03,2026-06-04
K030378,2026-W03,2026-06-04
K060379,2026-W06,2026-06-04
K070380,2026-W07,2026-06-04
K070381,2026-W07,2026-06-04
K110382,2026-W11,2026-06-04
K020383,2026-W02,2026-06-05
K030384,2026-W03,2026-06-05
K060385,2026-W06,2026-06-05
K090386,2026-W09,2026-06-05
K100387,2026-W10,2026-06-05
K180388,2026-W18,2026-06-05
K030389,2026-W03,2026-06-06
K040390,2026-W04,2026-06-06
K040391,2026-W04,2026-06-06
K050392,2026-W05,2026-06-06
K070393,2026-W07,2026-06-06
K090394,2026-W09,2026-06-06
K090395,2026-W09,2026-06-06
K110396,2026-W11,2026-06-06
K160397,2026-W16,2026-06-06
K180398,2026-W18,2026-06-06
K180399,2026-W18,2026-06-06
K200400,2026-W20,2026-06-06
K020401,2026-W02,2026-06-07
K030402,2026-W03,2026-06-07
K030403,2026-W03,2026-06-07
K040404,2026-W04,2026-06-07
K040405,2026-W04,2026-06-07
K060406,2026-W06,2026-06-07
K060407,2026-W06,2026-06-07
K060408,2026-W06,2026-06-07
K100409,2026-W10,2026-06-07
K150410,2026-W15,2026-06-07
K190411,2026-W19,2026-06-07
K020412,2026-W02,2026-06-08
K020413,2026-W02,2026-06-08
K050414,2026-W05,2026-06-08
K070415,2026-W07,2026-06-08
K080416,2026-W08,2026-06-08
K080417,2026-W08,2026-06-08
K080418,2026-W08,2026-06-08
K130419,2026-W13,2026-06-08
K190420,2026-W19,2026-06-08
K190421,2026-W19,2026-06-08
K190422,2026-W19,2026-06-08
K020423,2026-W02,2026-06-09
K030424,2026-W03,2026-06-09
K040425,2026-W04,2026-06-09
K060426,2026-W06,2026-06-09
K070427,2026-W07,2026-06-09
K070428,2026-W07,2026-06-09
K090429,2026-W09,2026-06-09
K090430,2026-W09,2026-06-09
K110431,2026-W11,2026-06-09
K030432,2026-W03,2026-06-10
K030433,2026-W03,2026-06-10
K040434,2026-W04,2026-06-10
K090435,2026-W09,2026-06-10
K110436,2026-W11,2026-06-10
K110437,2026-W11,2026-06-10
K160438,2026-W16,2026-06-10
K040439,2026-W04,2026-06-11
K040440,2026-W04,2026-06-11
K050441,2026-W05,2026-06-11
K050442,2026-W05,2026-06-11
K060443,2026-W06,2026-06-11
K070444,2026-W07,2026-06-11
K080445,2026-W08,2026-06-11
K080446,2026-W08,2026-06-11
K090447,2026-W09,2026-06-11
K100448,2026-W10,2026-06-11
K110449,2026-W11,2026-06-11
K110450,2026-W11,2026-06-11
K110451,2026-W11,2026-06-11
K110452,2026-W11,2026-06-11
K150453,2026-W15,2026-06-11
K150454,2026-W15,2026-06-11
K030455,2026-W03,2026-06-12
K030456,2026-W03,2026-06-12
K050457,2026-W05,2026-06-12
K070458,2026-W07,2026-06-12
K070459,2026-W07,2026-06-12
K100460,2026-W10,2026-06-12
K100461,2026-W10,2026-06-12
K120462,2026-W12,2026-06-12
K170463,2026-W17,2026-06-12
K190464,2026-W19,2026-06-12
K200465,2026-W20,2026-06-12
K020466,2026-W02,2026-06-13
K030467,2026-W03,2026-06-13
K030468,2026-W03,2026-06-13
K030469,2026-W03,2026-06-13
K110470,2026-W11,2026-06-13
K110471,2026-W11,2026-06-13
K120472,2026-W12,2026-06-13
K120473,2026-W12,2026-06-13
K150474,2026-W15,2026-06-13
K210475,2026-W21,2026-06-13
K020476,2026-W02,2026-06-14
K050477,2026-W05,2026-06-14
K050478,2026-W05,2026-06-14
K070479,2026-W07,2026-06-14
K080480,2026-W08,2026-06-14
K090481,2026-W09,2026-06-14
K090482,2026-W09,2026-06-14
K100483,2026-W10,2026-06-14
K120484,2026-W12,2026-06-14
K170485,2026-W17,2026-06-14
K170486,2026-W17,2026-06-14
K190487,2026-W19,2026-06-14
K210488,2026-W21,2026-06-14
K110489,2026-W11,2026-06-15
K120490,2026-W12,2026-06-15
K140491,2026-W14,2026-06-15
K140492,2026-W14,2026-06-15
K160493,2026-W16,2026-06-15
K210494,2026-W21,2026-06-15
K020495,2026-W02,2026-06-16
K020496,2026-W02,2026-06-16
K040497,2026-W04,2026-06-16
K070498,2026-W07,2026-06-16
K090499,2026-W09,2026-06-16
K100500,2026-W10,2026-06-16
K120501,2026-W12,2026-06-16
K160502,2026-W16,2026-06-16
K170503,2026-W17,2026-06-16
K170504,2026-W17,2026-06-16
K030505,2026-W03,2026-06-17
K030506,2026-W03,2026-06-17
K080507,2026-W08,2026-06-17
K100508,2026-W10,2026-06-17
K100509,2026-W10,2026-06-17
K140510,2026-W14,2026-06-17
K170511,2026-W17,2026-06-17
K190512,2026-W19,2026-06-17
K200513,2026-W20,2026-06-17
K200514,2026-W20,2026-06-17
K230515,2026-W23,2026-06-17
K020516,2026-W02,2026-06-18
K030517,2026-W03,2026-06-18
K030518,2026-W03,2026-06-18
K050519,2026-W05,2026-06-18
K070520,2026-W07,2026-06-18
K100521,2026-W10,2026-06-18
K150522,2026-W15,2026-06-18
K160523,2026-W16,2026-06-18
K180524,2026-W18,2026-06-18
K190525,2026-W19,2026-06-18
K200526,2026-W20,2026-06-18
K020527,2026-W02,2026-06-19
K020528,2026-W02,2026-06-19
K030529,2026-W03,2026-06-19
K030530,2026-W03,2026-06-19
K060531,2026-W06,2026-06-19
K070532,2026-W07,2026-06-19
K080533,2026-W08,2026-06-19
K090534,2026-W09,2026-06-19
K100535,2026-W10,2026-06-19
K100536,2026-W10,2026-06-19
K170537,2026-W17,2026-06-19
K210538,2026-W21,2026-06-19
K210539,2026-W21,2026-06-19
K020540,2026-W02,2026-06-20
K040541,2026-W04,2026-06-20
K060542,2026-W06,2026-06-20
K070543,2026-W07,2026-06-20
K090544,2026-W09,2026-06-20
K140545,2026-W14,2026-06-20
K160546,2026-W16,2026-06-20
K170547,2026-W17,2026-06-20
K190548,2026-W19,2026-06-20
K210549,2026-W21,2026-06-20
K020550,2026-W02,2026-06-21
K030551,2026-W03,2026-06-21
K040552,2026-W04,2026-06-21
K070553,2026-W07,2026-06-21
K080554,2026-W08,2026-06-21
K100555,2026-W10,2026-06-21
K110556,2026-W11,2026-06-21
K130557,2026-W13,2026-06-21
K130558,2026-W13,2026-06-21
K140559,2026-W14,2026-06-21
K160560,2026-W16,2026-06-21
K180561,2026-W18,2026-06-21
K180562,2026-W18,2026-06-21
K190563,2026-W19,2026-06-21
K040564,2026-W04,2026-06-22
K080565,2026-W08,2026-06-22
K080566,2026-W08,2026-06-22
K090567,2026-W09,2026-06-22
K090568,2026-W09,2026-06-22
K100569,2026-W10,2026-06-22
K100570,2026-W10,2026-06-22
K110571,2026-W11,2026-06-22
K140572,2026-W14,2026-06-22
K150573,2026-W15,2026-06-22
K150574,2026-W15,2026-06-22
K170575,2026-W17,2026-06-22
K190576,2026-W19,2026-06-22
K220577,2026-W22,2026-06-22
K040578,2026-W04,2026-06-23
K050579,2026-W05,2026-06-23
K060580,2026-W06,2026-06-23
K070581,2026-W07,2026-06-23
K070582,2026-W07,2026-06-23
K080583,2026-W08,2026-06-23
K080584,2026-W08,2026-06-23
K080585,2026-W08,2026-06-23
K090586,2026-W09,2026-06-23
K130587,2026-W13,2026-06-23
K160588,2026-W16,2026-06-23
K180589,2026-W18,2026-06-23
K220590,2026-W22,2026-06-23
K030591,2026-W03,2026-06-24
K060592,2026-W06,2026-06-24
K060593,2026-W06,2026-06-24
K070594,2026-W07,2026-06-24
K070595,2026-W07,2026-06-24
K070596,2026-W07,2026-06-24
K080597,2026-W08,2026-06-24
K080598,2026-W08,2026-06-24
K090599,2026-W09,2026-06-24
K100600,2026-W10,2026-06-24
K100601,2026-W10,2026-06-24
K100602,2026-W10,2026-06-24
K100603,2026-W10,2026-06-24
K120604,2026-W12,2026-06-24
K130605,2026-W13,2026-06-24
K140606,2026-W14,2026-06-24
K170607,2026-W17,2026-06-24
K030608,2026-W03,2026-06-25
K070609,2026-W07,2026-06-25
K110610,2026-W11,2026-06-25
K120611,2026-W12,2026-06-25
K130612,2026-W13,2026-06-25
K170613,2026-W17,2026-06-25
K210614,2026-W21,2026-06-25
K220615,2026-W22,2026-06-25
K040616,2026-W04,2026-06-26
K050617,2026-W05,2026-06-26
K070618,2026-W07,2026-06-26
K100619,2026-W10,2026-06-26
K100620,2026-W10,2026-06-26
K100621,2026-W10,2026-06-26
K110622,2026-W11,2026-06-26
K020623,2026-W02,2026-06-27
K020624,2026-W02,2026-06-27
K020625,2026-W02,2026-06-27
K030626,2026-W03,2026-06-27
K080627,2026-W08,2026-06-27
K080628,2026-W08,2026-06-27
K090629,2026-W09,2026-06-27
K120630,2026-W12,2026-06-27
K130631,2026-W13,2026-06-27
K160632,2026-W16,2026-06-27
K190633,2026-W19,2026-06-27
K020634,2026-W02,2026-06-28
K020635,2026-W02,2026-06-28
K030636,2026-W03,2026-06-28
K040637,2026-W04,2026-06-28
K040638,2026-W04,2026-06-28
K050639,2026-W05,2026-06-28
K050640,2026-W05,2026-06-28
K060641,2026-W06,2026-06-28
K080642,2026-W08,2026-06-28
K090643,2026-W09,2026-06-28
K090644,2026-W09,2026-06-28
K140645,2026-W14,2026-06-28
K150646,2026-W15,2026-06-28
K190647,2026-W19,2026-06-28
K020648,2026-W02,2026-06-29
K020649,2026-W02,2026-06-29
K020650,2026-W02,2026-06-29
K020651,2026-W02,2026-06-29
K030652,2026-W03,2026-06-29
K030653,2026-W03,2026-06-29
K050654,2026-W05,2026-06-29
K060655,2026-W06,2026-06-29
K070656,2026-W07,2026-06-29
K090657,2026-W09,2026-06-29
K100658,2026-W10,2026-06-29
K100659,2026-W10,2026-06-29
K100660,2026-W10,2026-06-29
K100661,2026-W10,2026-06-29
K110662,2026-W11,2026-06-29
K130663,2026-W13,2026-06-29
K150664,2026-W15,2026-06-29
K160665,2026-W16,2026-06-29
K170666,2026-W17,2026-06-29
K180667,2026-W18,2026-06-29
K200668,2026-W20,2026-06-29
K020669,2026-W02,2026-06-30
K020670,2026-W02,2026-06-30
K030671,2026-W03,2026-06-30
K030672,2026-W03,2026-06-30
K030673,2026-W03,2026-06-30
K030674,2026-W03,2026-06-30
K030675,2026-W03,2026-06-30
K060676,2026-W06,2026-06-30
K110677,2026-W11,2026-06-30
K110678,2026-W11,2026-06-30
K110679,2026-W11,2026-06-30
K120680,2026-W12,2026-06-30
K120681,2026-W12,2026-06-30
K170682,2026-W17,2026-06-30
K200683,2026-W20,2026-06-30
K020684,2026-W02,2026-07-01
K030685,2026-W03,2026-07-01
K030686,2026-W03,2026-07-01
K030687,2026-W03,2026-07-01
K030688,2026-W03,2026-07-01
K040689,2026-W04,2026-07-01
K060690,2026-W06,2026-07-01
K060691,2026-W06,2026-07-01
K070692,2026-W07,2026-07-01
K100693,2026-W10,2026-07-01
K100694,2026-W10,2026-07-01
K100695,2026-W10,2026-07-01
K120696,2026-W12,2026-07-01
K140697,2026-W14,2026-07-01
K170698,2026-W17,2026-07-01
K180699,2026-W18,2026-07-01
K020700,2026-W02,2026-07-02
K030701,2026-W03,2026-07-02
K040702,2026-W04,2026-07-02
K040703,2026-W04,2026-07-02
K070704,2026-W07,2026-07-02
K070705,2026-W07,2026-07-02
K070706,2026-W07,2026-07-02
K080707,2026-W08,2026-07-02
K080708,2026-W08,2026-07-02
K090709,2026-W09,2026-07-02
K100710,2026-W10,2026-07-02
K100711,2026-W10,2026-07-02
K110712,2026-W11,2026-07-02
K110713,2026-W11,2026-07-02
K110714,2026-W11,2026-07-02
K120715,2026-W12,2026-07-02
K120716,2026-W12,2026-07-02
K120717,2026-W12,2026-07-02
K120718,2026-W12,2026-07-02
K120719,2026-W12,2026-07-02
K130720,2026-W13,2026-07-02
K150721,2026-W15,2026-07-02
K150722,2026-W15,2026-07-02
K180723,2026-W18,2026-07-02
K020724,2026-W02,2026-07-03
K020725,2026-W02,2026-07-03
K020726,2026-W02,2026-07-03
K020727,2026-W02,2026-07-03
K030728,2026-W03,2026-07-03
K030729,2026-W03,2026-07-03
K030730,2026-W03,2026-07-03
K050731,2026-W05,2026-07-03
K050732,2026-W05,2026-07-03
K050733,2026-W05,2026-07-03
K060734,2026-W06,2026-07-03
K070735,2026-W07,2026-07-03
K080736,2026-W08,2026-07-03
K100737,2026-W10,2026-07-03
K100738,2026-W10,2026-07-03
K100739,2026-W10,2026-07-03
K110740,2026-W11,2026-07-03
K110741,2026-W11,2026-07-03
K110742,2026-W11,2026-07-03
K110743,2026-W11,2026-07-03
K130744,2026-W13,2026-07-03
K150745,2026-W15,2026-07-03
K150746,2026-W15,2026-07-03
K160747,2026-W16,2026-07-03
K170748,2026-W17,2026-07-03
K020749,2026-W02,2026-07-04
K020750,2026-W02,2026-07-04
K020751,2026-W02,2026-07-04
K030752,2026-W03,2026-07-04
K030753,2026-W03,2026-07-04
K040754,2026-W04,2026-07-04
K050755,2026-W05,2026-07-04
K060756,2026-W06,2026-07-04
K060757,2026-W06,2026-07-04
K070758,2026-W07,2026-07-04
K080759,2026-W08,2026-07-04
K090760,2026-W09,2026-07-04
K090761,2026-W09,2026-07-04
K100762,2026-W10,2026-07-04
K100763,2026-W10,2026-07-04
K130764,2026-W13,2026-07-04
K130765,2026-W13,2026-07-04
K140766,2026-W14,2026-07-04
K170767,2026-W17,2026-07-04
K200768,2026-W20,2026-07-04
K210769,2026-W21,2026-07-04
K020770,2026-W02,2026-07-05
K020771,2026-W02,2026-07-05
K040772,2026-W04,2026-07-05
K050773,2026-W05,2026-07-05
K070774,2026-W07,2026-07-05
K100775,2026-W10,2026-07-05
K100776,2026-W10,2026-07-05
K100777,2026-W10,2026-07-05
K110778,2026-W11,2026-07-05
K120779,2026-W12,2026-07-05
K130780,2026-W13,2026-07-05
K030781,2026-W03,2026-07-06
K040782,2026-W04,2026-07-06
K090783,2026-W09,2026-07-06
K090784,2026-W09,2026-07-06
K100785,2026-W10,2026-07-06
K100786,2026-W10,2026-07-06
K110787,2026-W11,2026-07-06
K120788,2026-W12,2026-07-06
K130789,2026-W13,2026-07-06
K150790,2026-W15,2026-07-06
K170791,2026-W17,2026-07-06
K230792,2026-W23,2026-07-06
K230793,2026-W23,2026-07-06
K020794,2026-W02,2026-07-07
K030795,2026-W03,2026-07-07
K050796,2026-W05,2026-07-07
K060797,2026-W06,2026-07-07
K070798,2026-W07,2026-07-07
K100799,2026-W10,2026-07-07
K100800,2026-W10,2026-07-07
K110801,2026-W11,2026-07-07
K110802,2026-W11,2026-07-07
K110803,2026-W11,2026-07-07
K130804,2026-W13,2026-07-07
K130805,2026-W13,2026-07-07
K140806,2026-W14,2026-07-07
K150807,2026-W15,2026-07-07
K150808,2026-W15,2026-07-07
K170809,2026-W17,2026-07-07
K200810,2026-W20,2026-07-07
K200811,2026-W20,2026-07-07
K030812,2026-W03,2026-07-08
K050813,2026-W05,2026-07-08
K050814,2026-W05,2026-07-08
K060815,2026-W06,2026-07-08
K070816,2026-W07,2026-07-08
K070817,2026-W07,2026-07-08
K080818,2026-W08,2026-07-08
K080819,2026-W08,2026-07-08
K090820,2026-W09,2026-07-08
K100821,2026-W10,2026-07-08
K100822,2026-W10,2026-07-08
K120823,2026-W12,2026-07-08
K130824,2026-W13,2026-07-08
K130825,2026-W13,2026-07-08
K140826,2026-W14,2026-07-08
K160827,2026-W16,2026-07-08
K170828,2026-W17,2026-07-08
K170829,2026-W17,2026-07-08
K020830,2026-W02,2026-07-09
K030831,2026-W03,2026-07-09
K030832,2026-W03,2026-07-09
K030833,2026-W03,2026-07-09
K040834,2026-W04,2026-07-09
K050835,2026-W05,2026-07-09
K060836,2026-W06,2026-07-09
K090837,2026-W09,2026-07-09
K090838,2026-W09,2026-07-09
K100839,2026-W10,2026-07-09
K110840,2026-W11,2026-07-09
K120841,2026-W12,2026-07-09
K130842,2026-W13,2026-07-09
K150843,2026-W15,2026-07-09
K160844,2026-W16,2026-07-09
K190845,2026-W19,2026-07-09
K190846,2026-W19,2026-07-09
K020847,2026-W02,2026-07-10
K020848,2026-W02,2026-07-10
K030849,2026-W03,2026-07-10
K030850,2026-W03,2026-07-10
K050851,2026-W05,2026-07-10
K050852,2026-W05,2026-07-10
K080853,2026-W08,2026-07-10
K100854,2026-W10,2026-07-10
K110855,2026-W11,2026-07-10
K120856,2026-W12,2026-07-10
K130857,2026-W13,2026-07-10
K130858,2026-W13,2026-07-10
K130859,2026-W13,2026-07-10
K160860,2026-W16,2026-07-10
K180861,2026-W18,2026-07-10
K020862,2026-W02,2026-07-11
K030863,2026-W03,2026-07-11
K040864,2026-W04,2026-07-11
K050865,2026-W05,2026-07-11
K060866,2026-W06,2026-07-11
K070867,2026-W07,2026-07-11
K080868,2026-W08,2026-07-11
K100869,2026-W10,2026-07-11
K110870,2026-W11,2026-07-11
K110871,2026-W11,2026-07-11
K140872,2026-W14,2026-07-11
K150873,2026-W15,2026-07-11
K190874,2026-W19,2026-07-11
K210875,2026-W21,2026-07-11
K220876,2026-W22,2026-07-11
K020877,2026-W02,2026-07-12
K020878,2026-W02,2026-07-12
K040879,2026-W04,2026-07-12
K050880,2026-W05,2026-07-12
K060881,2026-W06,2026-07-12
K070882,2026-W07,2026-07-12
K070883,2026-W07,2026-07-12
K070884,2026-W07,2026-07-12
K090885,2026-W09,2026-07-12
K090886,2026-W09,2026-07-12
K100887,2026-W10,2026-07-12
K110888,2026-W11,2026-07-12
K110889,2026-W11,2026-07-12
K120890,2026-W12,2026-07-12
K120891,2026-W12,2026-07-12
K180892,2026-W18,2026-07-12
K220893,2026-W22,2026-07-12
K020894,2026-W02,2026-07-13
K030895,2026-W03,2026-07-13
K030896,2026-W03,2026-07-13
K060897,2026-W06,2026-07-13
K080898,2026-W08,2026-07-13
K080899,2026-W08,2026-07-13
K100900,2026-W10,2026-07-13
K110901,2026-W11,2026-07-13
K110902,2026-W11,2026-07-13
K120903,2026-W12,2026-07-13
K150904,2026-W15,2026-07-13
K160905,2026-W16,2026-07-13
K170906,2026-W17,2026-07-13
K180907,2026-W18,2026-07-13
K210908,2026-W21,2026-07-13
K020909,2026-W02,2026-07-14
K030910,2026-W03,2026-07-14
K030911,2026-W03,2026-07-14
K030912,2026-W03,2026-07-14
K030913,2026-W03,2026-07-14
K040914,2026-W04,2026-07-14
K050915,2026-W05,2026-07-14
K080916,2026-W08,2026-07-14
K100917,2026-W10,2026-07-14
K110918,2026-W11,2026-07-14
K120919,2026-W12,2026-07-14
K130920,2026-W13,2026-07-14
K190921,2026-W19,2026-07-14
K200922,2026-W20,2026-07-14
K020923,2026-W02,2026-07-15
K020924,2026-W02,2026-07-15
K040925,2026-W04,2026-07-15
K050926,2026-W05,2026-07-15
K060927,2026-W06,2026-07-15
K070928,2026-W07,2026-07-15
K080929,2026-W08,2026-07-15
K090930,2026-W09,2026-07-15
K100931,2026-W10,2026-07-15
K110932,2026-W11,2026-07-15
K110933,2026-W11,2026-07-15
K110934,2026-W11,2026-07-15
K120935,2026-W12,2026-07-15
K120936,2026-W12,2026-07-15
K120937,2026-W12,2026-07-15
K120938,2026-W12,2026-07-15
K160939,2026-W16,2026-07-15
K170940,2026-W17,2026-07-15
K170941,2026-W17,2026-07-15
K190942,2026-W19,2026-07-15
K190943,2026-W19,2026-07-15
K200944,2026-W20,2026-07-15
K200945,2026-W20,2026-07-15
K200946,2026-W20,2026-07-15
K030947,2026-W03,2026-07-16
K030948,2026-W03,2026-07-16
K030949,2026-W03,2026-07-16
K060950,2026-W06,2026-07-16
K080951,2026-W08,2026-07-16
K090952,2026-W09,2026-07-16
K100953,2026-W10,2026-07-16
K100954,2026-W10,2026-07-16
K110955,2026-W11,2026-07-16
K120956,2026-W12,2026-07-16
K120957,2026-W12,2026-07-16
K130958,2026-W13,2026-07-16
K130959,2026-W13,2026-07-16
K160960,2026-W16,2026-07-16
K160961,2026-W16,2026-07-16
K190962,2026-W19,2026-07-16
K200963,2026-W20,2026-07-16
K220964,2026-W22,2026-07-16
K220965,2026-W22,2026-07-16
K230966,2026-W23,2026-07-16
K020967,2026-W02,2026-07-17
K040968,2026-W04,2026-07-17
K050969,2026-W05,2026-07-17
K050970,2026-W05,2026-07-17
K060971,2026-W06,2026-07-17
K100972,2026-W10,2026-07-17
K110973,2026-W11,2026-07-17
K120974,2026-W12,2026-07-17
K120975,2026-W12,2026-07-17
K120976,2026-W12,2026-07-17
K130977,2026-W13,2026-07-17
K160978,2026-W16,2026-07-17
K170979,2026-W17,2026-07-17
K190980,2026-W19,2026-07-17
K020981,2026-W02,2026-07-18
K020982,2026-W02,2026-07-18
K030983,2026-W03,2026-07-18
K040984,2026-W04,2026-07-18
K040985,2026-W04,2026-07-18
K040986,2026-W04,2026-07-18
K040987,2026-W04,2026-07-18
K050988,2026-W05,2026-07-18
K050989,2026-W05,2026-07-18
K060990,2026-W06,2026-07-18
K070991,2026-W07,2026-07-18
K070992,2026-W07,2026-07-18
K080993,2026-W08,2026-07-18
K100994,2026-W10,2026-07-18
K110995,2026-W11,2026-07-18
K130996,2026-W13,2026-07-18
K130997,2026-W13,2026-07-18
K140998,2026-W14,2026-07-18
K150999,2026-W15,2026-07-18
K161000,2026-W16,2026-07-18
K171001,2026-W17,2026-07-18
K231002,2026-W23,2026-07-18
K021003,2026-W02,2026-07-19
K021004,2026-W02,2026-07-19
K031005,2026-W03,2026-07-19
K031006,2026-W03,2026-07-19
K071007,2026-W07,2026-07-19
K081008,2026-W08,2026-07-19
K091009,2026-W09,2026-07-19
K101010,2026-W10,2026-07-19
K111011,2026-W11,2026-07-19
K151012,2026-W15,2026-07-19
K151013,2026-W15,2026-07-19
K191014,2026-W19,2026-07-19
K191015,2026-W19,2026-07-19
K021016,2026-W02,2026-07-20
K021017,2026-W02,2026-07-20
K061018,2026-W06,2026-07-20
K061019,2026-W06,2026-07-20
K081020,2026-W08,2026-07-20
K101021,2026-W10,2026-07-20
K101022,2026-W10,2026-07-20
K111023,2026-W11,2026-07-20
K141024,2026-W14,2026-07-20
K151025,2026-W15,2026-07-20
K161026,2026-W16,2026-07-20
K171027,2026-W17,2026-07-20
K181028,2026-W18,2026-07-20
K191029,2026-W19,2026-07-20
K231030,2026-W23,2026-07-20
K021031,2026-W02,2026-07-21
K031032,2026-W03,2026-07-21
K051033,2026-W05,2026-07-21
K051034,2026-W05,2026-07-21
K071035,2026-W07,2026-07-21
K071036,2026-W07,2026-07-21
K081037,2026-W08,2026-07-21
K081038,2026-W08,2026-07-21
K091039,2026-W09,2026-07-21
K101040,2026-W10,2026-07-21
K101041,2026-W10,2026-07-21
K111042,2026-W11,2026-07-21
K111043,2026-W11,2026-07-21
K111044,2026-W11,2026-07-21
K111045,2026-W11,2026-07-21
K121046,2026-W12,2026-07-21
K151047,2026-W15,2026-07-21
K161048,2026-W16,2026-07-21
K181049,2026-W18,2026-07-21
K201050,2026-W20,2026-07-21
K221051,2026-W22,2026-07-21
K021052,2026-W02,2026-07-22
K021053,2026-W02,2026-07-22
K071054,2026-W07,2026-07-22
K071055,2026-W07,2026-07-22
K101056,2026-W10,2026-07-22
K101057,2026-W10,2026-07-22
K111058,2026-W11,2026-07-22
K111059,2026-W11,2026-07-22
K121060,2026-W12,2026-07-22
K131061,2026-W13,2026-07-22
K131062,2026-W13,2026-07-22
K141063,2026-W14,2026-07-22
K161064,2026-W16,2026-07-22
K181065,2026-W18,2026-07-22
K201066,2026-W20,2026-07-22
K201067,2026-W20,2026-07-22
K231068,2026-W23,2026-07-22
K021069,2026-W02,2026-07-23
K021070,2026-W02,2026-07-23
K021071,2026-W02,2026-07-23
K041072,2026-W04,2026-07-23
K041073,2026-W04,2026-07-23
K051074,2026-W05,2026-07-23
K051075,2026-W05,2026-07-23
K061076,2026-W06,2026-07-23
K061077,2026-W06,2026-07-23
K081078,2026-W08,2026-07-23
K091079,2026-W09,2026-07-23
K091080,2026-W09,2026-07-23
K091081,2026-W09,2026-07-23
K091082,2026-W09,2026-07-23
K101083,2026-W10,2026-07-23
K101084,2026-W10,2026-07-23
K161085,2026-W16,2026-07-23
K201086,2026-W20,2026-07-23
K021087,2026-W02,2026-07-24
K021088,2026-W02,2026-07-24
K031089,2026-W03,2026-07-24
K031090,2026-W03,2026-07-24
K041091,2026-W04,2026-07-24
K051092,2026-W05,2026-07-24
K051093,2026-W05,2026-07-24
K051094,2026-W05,2026-07-24
K061095,2026-W06,2026-07-24
K061096,2026-W06,2026-07-24
K071097,2026-W07,2026-07-24
K071098,2026-W07,2026-07-24
K081099,2026-W08,2026-07-24
K081100,2026-W08,2026-07-24
K081101,2026-W08,2026-07-24
K091102,2026-W09,2026-07-24
K101103,2026-W10,2026-07-24
K101104,2026-W10,2026-07-24
K101105,2026-W10,2026-07-24
K111106,2026-W11,2026-07-24
K131107,2026-W13,2026-07-24
K141108,2026-W14,2026-07-24
K161109,2026-W16,2026-07-24
K161110,2026-W16,2026-07-24
K191111,2026-W19,2026-07-24
K191112,2026-W19,2026-07-24
K191113,2026-W19,2026-07-24
K191114,2026-W19,2026-07-24
K221115,2026-W22,2026-07-24
K221116,2026-W22,2026-07-24
K031117,2026-W03,2026-07-25
K061118,2026-W06,2026-07-25
K101119,2026-W10,2026-07-25
K101120,2026-W10,2026-07-25
K111121,2026-W11,2026-07-25
K121122,2026-W12,2026-07-25
K121123,2026-W12,2026-07-25
K131124,2026-W13,2026-07-25
K181125,2026-W18,2026-07-25
K191126,2026-W19,2026-07-25
K191127,2026-W19,2026-07-25
K201128,2026-W20,2026-07-25
K201129,2026-W20,2026-07-25
K211130,2026-W21,2026-07-25
K231131,2026-W23,2026-07-25
K021132,2026-W02,2026-07-26
K031133,2026-W03,2026-07-26
K051134,2026-W05,2026-07-26
K071135,2026-W07,2026-07-26
K081136,2026-W08,2026-07-26
K101137,2026-W10,2026-07-26
K101138,2026-W10,2026-07-26
K111139,2026-W11,2026-07-26
K121140,2026-W12,2026-07-26
K131141,2026-W13,2026-07-26
K131142,2026-W13,2026-07-26
K131143,2026-W13,2026-07-26
K141144,2026-W14,2026-07-26
K161145,2026-W16,2026-07-26
K171146,2026-W17,2026-07-26
K191147,2026-W19,2026-07-26
K231148,2026-W23,2026-07-26
K021149,2026-W02,2026-07-27
K031150,2026-W03,2026-07-27
K031151,2026-W03,2026-07-27
K041152,2026-W04,2026-07-27
K041153,2026-W04,2026-07-27
K041154,2026-W04,2026-07-27
K051155,2026-W05,2026-07-27
K051156,2026-W05,2026-07-27
K061157,2026-W06,2026-07-27
K061158,2026-W06,2026-07-27
K081159,2026-W08,2026-07-27
K081160,2026-W08,2026-07-27
K101161,2026-W10,2026-07-27
K101162,2026-W10,2026-07-27
K101163,2026-W10,2026-07-27
K121164,2026-W12,2026-07-27
K121165,2026-W12,2026-07-27
K121166,2026-W12,2026-07-27
K121167,2026-W12,2026-07-27
K121168,2026-W12,2026-07-27
K121169,2026-W12,2026-07-27
K131170,2026-W13,2026-07-27
K131171,2026-W13,2026-07-27
K131172,2026-W13,2026-07-27
K131173,2026-W13,2026-07-27
K131174,2026-W13,2026-07-27
K151175,2026-W15,2026-07-27
K161176,2026-W16,2026-07-27
K181177,2026-W18,2026-07-27
K201178,2026-W20,2026-07-27
K221179,2026-W22,2026-07-27
K231180,2026-W23,2026-07-27
K031181,2026-W03,2026-07-28
K031182,2026-W03,2026-07-28
K031183,2026-W03,2026-07-28
K051184,2026-W05,2026-07-28
K061185,2026-W06,2026-07-28
K061186,2026-W06,2026-07-28
K081187,2026-W08,2026-07-28
K111188,2026-W11,2026-07-28
K131189,2026-W13,2026-07-28
K131190,2026-W13,2026-07-28
K131191,2026-W13,2026-07-28
K131192,2026-W13,2026-07-28
K131193,2026-W13,2026-07-28
K151194,2026-W15,2026-07-28
K151195,2026-W15,2026-07-28
K021196,2026-W02,2026-07-29
K021197,2026-W02,2026-07-29
K031198,2026-W03,2026-07-29
K041199,2026-W04,2026-07-29
K051200,2026-W05,2026-07-29
K081201,2026-W08,2026-07-29
K081202,2026-W08,2026-07-29
K091203,2026-W09,2026-07-29
K101204,2026-W10,2026-07-29
K111205,2026-W11,2026-07-29
K121206,2026-W12,2026-07-29
K131207,2026-W13,2026-07-29
K221208,2026-W22,2026-07-29
K231209,2026-W23,2026-07-29
K031210,2026-W03,2026-07-30
K041211,2026-W04,2026-07-30
K041212,2026-W04,2026-07-30
K061213,2026-W06,2026-07-30
K061214,2026-W06,2026-07-30
K071215,2026-W07,2026-07-30
K071216,2026-W07,2026-07-30
K071217,2026-W07,2026-07-30
K081218,2026-W08,2026-07-30
K101219,2026-W10,2026-07-30
K101220,2026-W10,2026-07-30
K101221,2026-W10,2026-07-30
K131222,2026-W13,2026-07-30
K131223,2026-W13,2026-07-30
K141224,2026-W14,2026-07-30
K141225,2026-W14,2026-07-30
K141226,2026-W14,2026-07-30
K161227,2026-W16,2026-07-30
K161228,2026-W16,2026-07-30
K221229,2026-W22,2026-07-30
K221230,2026-W22,2026-07-30
K221231,2026-W22,2026-07-30
K041232,2026-W04,2026-07-31
K061233,2026-W06,2026-07-31
K081234,2026-W08,2026-07-31
K091235,2026-W09,2026-07-31
K101236,2026-W10,2026-07-31
K101237,2026-W10,2026-07-31
K101238,2026-W10,2026-07-31
K111239,2026-W11,2026-07-31
K111240,2026-W11,2026-07-31
K111241,2026-W11,2026-07-31
K121242,2026-W12,2026-07-31
K151243,2026-W15,2026-07-31
K161244,2026-W16,2026-07-31
K161245,2026-W16,2026-07-31
K021246,2026-W02,2026-08-01
K021247,2026-W02,2026-08-01
K031248,2026-W03,2026-08-01
K041249,2026-W04,2026-08-01
K061250,2026-W06,2026-08-01
K061251,2026-W06,2026-08-01
K071252,2026-W07,2026-08-01
K081253,2026-W08,2026-08-01
K081254,2026-W08,2026-08-01
K091255,2026-W09,2026-08-01
K091256,2026-W09,2026-08-01
K101257,2026-W10,2026-08-01
K101258,2026-W10,2026-08-01
K121259,2026-W12,2026-08-01
K131260,2026-W13,2026-08-01
K131261,2026-W13,2026-08-01
K151262,2026-W15,2026-08-01
K151263,2026-W15,2026-08-01
K161264,2026-W16,2026-08-01
K171265,2026-W17,2026-08-01
K231266,2026-W23,2026-08-01
K231267,2026-W23,2026-08-01
K031268,2026-W03,2026-08-02
K041269,2026-W04,2026-08-02
K041270,2026-W04,2026-08-02
K081271,2026-W08,2026-08-02
K091272,2026-W09,2026-08-02
K121273,2026-W12,2026-08-02
K131274,2026-W13,2026-08-02
K141275,2026-W14,2026-08-02
K161276,2026-W16,2026-08-02
K191277,2026-W19,2026-08-02
K031278,2026-W03,2026-08-03
K041279,2026-W04,2026-08-03
K041280,2026-W04,2026-08-03
K051281,2026-W05,2026-08-03
K071282,2026-W07,2026-08-03
K101283,2026-W10,2026-08-03
K111284,2026-W11,2026-08-03
K111285,2026-W11,2026-08-03
K121286,2026-W12,2026-08-03
K121287,2026-W12,2026-08-03
K131288,2026-W13,2026-08-03
K131289,2026-W13,2026-08-03
K141290,2026-W14,2026-08-03
K161291,2026-W16,2026-08-03
K181292,2026-W18,2026-08-03
K191293,2026-W19,2026-08-03
K191294,2026-W19,2026-08-03
K221295,2026-W22,2026-08-03
K221296,2026-W22,2026-08-03
K021297,2026-W02,2026-08-04
K051298,2026-W05,2026-08-04
K061299,2026-W06,2026-08-04
K061300,2026-W06,2026-08-04
K061301,2026-W06,2026-08-04
K071302,2026-W07,2026-08-04
K071303,2026-W07,2026-08-04
K101304,2026-W10,2026-08-04
K101305,2026-W10,2026-08-04
K101306,2026-W10,2026-08-04
K111307,2026-W11,2026-08-04
K121308,2026-W12,2026-08-04
K131309,2026-W13,2026-08-04
K131310,2026-W13,2026-08-04
K131311,2026-W13,2026-08-04
K131312,2026-W13,2026-08-04
K131313,2026-W13,2026-08-04
K131314,2026-W13,2026-08-04
K141315,2026-W14,2026-08-04
K151316,2026-W15,2026-08-04
K211317,2026-W21,2026-08-04
K231318,2026-W23,2026-08-04
K021319,2026-W02,2026-08-05
K021320,2026-W02,2026-08-05
K031321,2026-W03,2026-08-05
K041322,2026-W04,2026-08-05
K041323,2026-W04,2026-08-05
K051324,2026-W05,2026-08-05
K051325,2026-W05,2026-08-05
K061326,2026-W06,2026-08-05
K061327,2026-W06,2026-08-05
K061328,2026-W06,2026-08-05
K071329,2026-W07,2026-08-05
K071330,2026-W07,2026-08-05
K071331,2026-W07,2026-08-05
K081332,2026-W08,2026-08-05
K081333,2026-W08,2026-08-05
K101334,2026-W10,2026-08-05
K101335,2026-W10,2026-08-05
K101336,2026-W10,2026-08-05
K101337,2026-W10,2026-08-05
K111338,2026-W11,2026-08-05
K111339,2026-W11,2026-08-05
K121340,2026-W12,2026-08-05
K131341,2026-W13,2026-08-05
K151342,2026-W15,2026-08-05
K151343,2026-W15,2026-08-05
K151344,2026-W15,2026-08-05
K161345,2026-W16,2026-08-05
K161346,2026-W16,2026-08-05
K211347,2026-W21,2026-08-05
K021348,2026-W02,2026-08-06
K031349,2026-W03,2026-08-06
K031350,2026-W03,2026-08-06
K041351,2026-W04,2026-08-06
K051352,2026-W05,2026-08-06
K061353,2026-W06,2026-08-06
K071354,2026-W07,2026-08-06
K071355,2026-W07,2026-08-06
K081356,2026-W08,2026-08-06
K091357,2026-W09,2026-08-06
K101358,2026-W10,2026-08-06
K111359,2026-W11,2026-08-06
K111360,2026-W11,2026-08-06
K121361,2026-W12,2026-08-06
K121362,2026-W12,2026-08-06
K121363,2026-W12,2026-08-06
K131364,2026-W13,2026-08-06
K151365,2026-W15,2026-08-06
K151366,2026-W15,2026-08-06
K151367,2026-W15,2026-08-06
K151368,2026-W15,2026-08-06
K171369,2026-W17,2026-08-06
K181370,2026-W18,2026-08-06
K181371,2026-W18,2026-08-06
K191372,2026-W19,2026-08-06
K021373,2026-W02,2026-08-07
K031374,2026-W03,2026-08-07
K071375,2026-W07,2026-08-07
K071376,2026-W07,2026-08-07
K101377,2026-W10,2026-08-07
K101378,2026-W10,2026-08-07
K101379,2026-W10,2026-08-07
K101380,2026-W10,2026-08-07
K111381,2026-W11,2026-08-07
K111382,2026-W11,2026-08-07
K121383,2026-W12,2026-08-07
K121384,2026-W12,2026-08-07
K121385,2026-W12,2026-08-07
K121386,2026-W12,2026-08-07
K131387,2026-W13,2026-08-07
K131388,2026-W13,2026-08-07
K131389,2026-W13,2026-08-07
K151390,2026-W15,2026-08-07
K151391,2026-W15,2026-08-07
K151392,2026-W15,2026-08-07
K191393,2026-W19,2026-08-07
K201394,2026-W20,2026-08-07
K211395,2026-W21,2026-08-07
K211396,2026-W21,2026-08-07
K211397,2026-W21,2026-08-07
K021398,2026-W02,2026-08-08
K021399,2026-W02,2026-08-08
K021400,2026-W02,2026-08-08
K031401,2026-W03,2026-08-08
K031402,2026-W03,2026-08-08
K031403,2026-W03,2026-08-08
K051404,2026-W05,2026-08-08
K061405,2026-W06,2026-08-08
K061406,2026-W06,2026-08-08
K061407,2026-W06,2026-08-08
K061408,2026-W06,2026-08-08
K071409,2026-W07,2026-08-08
K071410,2026-W07,2026-08-08
K091411,2026-W09,2026-08-08
K101412,2026-W10,2026-08-08
K101413,2026-W10,2026-08-08
K101414,2026-W10,2026-08-08
K111415,2026-W11,2026-08-08
K111416,2026-W11,2026-08-08
K111417,2026-W11,2026-08-08
K121418,2026-W12,2026-08-08
K121419,2026-W12,2026-08-08
K131420,2026-W13,2026-08-08
K131421,2026-W13,2026-08-08
K151422,2026-W15,2026-08-08
K201423,2026-W20,2026-08-08
K211424,2026-W21,2026-08-08
K231425,2026-W23,2026-08-08
K031426,2026-W03,2026-08-09
K051427,2026-W05,2026-08-09
K071428,2026-W07,2026-08-09
K071429,2026-W07,2026-08-09
K081430,2026-W08,2026-08-09
K101431,2026-W10,2026-08-09
K101432,2026-W10,2026-08-09
K111433,2026-W11,2026-08-09
K121434,2026-W12,2026-08-09
K131435,2026-W13,2026-08-09
K131436,2026-W13,2026-08-09
K131437,2026-W13,2026-08-09
K141438,2026-W14,2026-08-09
K161439,2026-W16,2026-08-09
K201440,2026-W20,2026-08-09
K221441,2026-W22,2026-08-09
K231442,2026-W23,2026-08-09
K021443,2026-W02,2026-08-10
K051444,2026-W05,2026-08-10
K071445,2026-W07,2026-08-10
K101446,2026-W10,2026-08-10
K101447,2026-W10,2026-08-10
K101448,2026-W10,2026-08-10
K101449,2026-W10,2026-08-10
K111450,2026-W11,2026-08-10
K131451,2026-W13,2026-08-10
K131452,2026-W13,2026-08-10
K161453,2026-W16,2026-08-10
K201454,2026-W20,2026-08-10
K211455,2026-W21,2026-08-10
K221456,2026-W22,2026-08-10
K021457,2026-W02,2026-08-11
K041458,2026-W04,2026-08-11
K041459,2026-W04,2026-08-11
K061460,2026-W06,2026-08-11
K071461,2026-W07,2026-08-11
K081462,2026-W08,2026-08-11
K081463,2026-W08,2026-08-11
K091464,2026-W09,2026-08-11
K091465,2026-W09,2026-08-11
K101466,2026-W10,2026-08-11
K121467,2026-W12,2026-08-11
K151468,2026-W15,2026-08-11
K161469,2026-W16,2026-08-11
K171470,2026-W17,2026-08-11
K181471,2026-W18,2026-08-11
K191472,2026-W19,2026-08-11
K211473,2026-W21,2026-08-11
K211474,2026-W21,2026-08-11
K031475,2026-W03,2026-08-12
K061476,2026-W06,2026-08-12
K061477,2026-W06,2026-08-12
K071478,2026-W07,2026-08-12
K071479,2026-W07,2026-08-12
K071480,2026-W07,2026-08-12
K081481,2026-W08,2026-08-12
K091482,2026-W09,2026-08-12
K101483,2026-W10,2026-08-12
K101484,2026-W10,2026-08-12
K101485,2026-W10,2026-08-12
K121486,2026-W12,2026-08-12
K121487,2026-W12,2026-08-12
K121488,2026-W12,2026-08-12
K131489,2026-W13,2026-08-12
K131490,2026-W13,2026-08-12
K161491,2026-W16,2026-08-12
K171492,2026-W17,2026-08-12
K181493,2026-W18,2026-08-12
K181494,2026-W18,2026-08-12
K211495,2026-W21,2026-08-12
K231496,2026-W23,2026-08-12
K021497,2026-W02,2026-08-13
K041498,2026-W04,2026-08-13
K051499,2026-W05,2026-08-13
K061500,2026-W06,2026-08-13
K071501,2026-W07,2026-08-13
K091502,2026-W09,2026-08-13
K091503,2026-W09,2026-08-13
K091504,2026-W09,2026-08-13
K101505,2026-W10,2026-08-13
K101506,2026-W10,2026-08-13
K101507,2026-W10,2026-08-13
K111508,2026-W11,2026-08-13
K111509,2026-W11,2026-08-13
K141510,2026-W14,2026-08-13
K181511,2026-W18,2026-08-13
K211512,2026-W21,2026-08-13
K051513,2026-W05,2026-08-14
K051514,2026-W05,2026-08-14
K051515,2026-W05,2026-08-14
K071516,2026-W07,2026-08-14
K081517,2026-W08,2026-08-14
K091518,2026-W09,2026-08-14
K101519,2026-W10,2026-08-14
K111520,2026-W11,2026-08-14
K111521,2026-W11,2026-08-14
K111522,2026-W11,2026-08-14
K111523,2026-W11,2026-08-14
K131524,2026-W13,2026-08-14
K141525,2026-W14,2026-08-14
K151526,2026-W15,2026-08-14
K161527,2026-W16,2026-08-14
K161528,2026-W16,2026-08-14
K181529,2026-W18,2026-08-14
K201530,2026-W20,2026-08-14
K221531,2026-W22,2026-08-14
K231532,2026-W23,2026-08-14
K041533,2026-W04,2026-08-15
K041534,2026-W04,2026-08-15
K041535,2026-W04,2026-08-15
K041536,2026-W04,2026-08-15
K061537,2026-W06,2026-08-15
K061538,2026-W06,2026-08-15
K081539,2026-W08,2026-08-15
K081540,2026-W08,2026-08-15
K101541,2026-W10,2026-08-15
K101542,2026-W10,2026-08-15
K111543,2026-W11,2026-08-15
K111544,2026-W11,2026-08-15
K131545,2026-W13,2026-08-15
K131546,2026-W13,2026-08-15
K131547,2026-W13,2026-08-15
K131548,2026-W13,2026-08-15
K131549,2026-W13,2026-08-15
K151550,2026-W15,2026-08-15
K161551,2026-W16,2026-08-15
K181552,2026-W18,2026-08-15
K191553,2026-W19,2026-08-15
K211554,2026-W21,2026-08-15
K221555,2026-W22,2026-08-15
K221556,2026-W22,2026-08-15
K231557,2026-W23,2026-08-15
K021558,2026-W02,2026-08-16
K021559,2026-W02,2026-08-16
K021560,2026-W02,2026-08-16
K041561,2026-W04,2026-08-16
K041562,2026-W04,2026-08-16
K061563,2026-W06,2026-08-16
K071564,2026-W07,2026-08-16
K071565,2026-W07,2026-08-16
K071566,2026-W07,2026-08-16
K081567,2026-W08,2026-08-16
K081568,2026-W08,2026-08-16
K081569,2026-W08,2026-08-16
K091570,2026-W09,2026-08-16
K091571,2026-W09,2026-08-16
K101572,2026-W10,2026-08-16
K101573,2026-W10,2026-08-16
K101574,2026-W10,2026-08-16
K101575,2026-W10,2026-08-16
K111576,2026-W11,2026-08-16
K111577,2026-W11,2026-08-16
K111578,2026-W11,2026-08-16
K121579,2026-W12,2026-08-16
K121580,2026-W12,2026-08-16
K121581,2026-W12,2026-08-16
K131582,2026-W13,2026-08-16
K141583,2026-W14,2026-08-16
K151584,2026-W15,2026-08-16
K161585,2026-W16,2026-08-16
K171586,2026-W17,2026-08-16
K231587,2026-W23,2026-08-16
K021588,2026-W02,2026-08-17
K021589,2026-W02,2026-08-17
K031590,2026-W03,2026-08-17
K041591,2026-W04,2026-08-17
K041592,2026-W04,2026-08-17
K051593,2026-W05,2026-08-17
K051594,2026-W05,2026-08-17
K051595,2026-W05,2026-08-17
K101596,2026-W10,2026-08-17
K101597,2026-W10,2026-08-17
K111598,2026-W11,2026-08-17
K111599,2026-W11,2026-08-17
K131600,2026-W13,2026-08-17
K131601,2026-W13,2026-08-17
K141602,2026-W14,2026-08-17
K141603,2026-W14,2026-08-17
K151604,2026-W15,2026-08-17
K171605,2026-W17,2026-08-17
K191606,2026-W19,2026-08-17
K211607,2026-W21,2026-08-17
K211608,2026-W21,2026-08-17
K231609,2026-W23,2026-08-17
K021610,2026-W02,2026-08-18
K031611,2026-W03,2026-08-18
K051612,2026-W05,2026-08-18
K061613,2026-W06,2026-08-18
K071614,2026-W07,2026-08-18
K091615,2026-W09,2026-08-18
K101616,2026-W10,2026-08-18
K101617,2026-W10,2026-08-18
K111618,2026-W11,2026-08-18
K111619,2026-W11,2026-08-18
K111620,2026-W11,2026-08-18
K121621,2026-W12,2026-08-18
K121622,2026-W12,2026-08-18
K121623,2026-W12,2026-08-18
K131624,2026-W13,2026-08-18
K131625,2026-W13,2026-08-18
K141626,2026-W14,2026-08-18
K151627,2026-W15,2026-08-18
K161628,2026-W16,2026-08-18
K171629,2026-W17,2026-08-18
K181630,2026-W18,2026-08-18
K191631,2026-W19,2026-08-18
K201632,2026-W20,2026-08-18
K211633,2026-W21,2026-08-18
K021634,2026-W02,2026-08-19
K021635,2026-W02,2026-08-19
K051636,2026-W05,2026-08-19
K051637,2026-W05,2026-08-19
K061638,2026-W06,2026-08-19
K061639,2026-W06,2026-08-19
K061640,2026-W06,2026-08-19
K071641,2026-W07,2026-08-19
K071642,2026-W07,2026-08-19
K081643,2026-W08,2026-08-19
K101644,2026-W10,2026-08-19
K101645,2026-W10,2026-08-19
K101646,2026-W10,2026-08-19
K111647,2026-W11,2026-08-19
K121648,2026-W12,2026-08-19
K121649,2026-W12,2026-08-19
K131650,2026-W13,2026-08-19
K131651,2026-W13,2026-08-19
K131652,2026-W13,2026-08-19
K131653,2026-W13,2026-08-19
K131654,2026-W13,2026-08-19
K141655,2026-W14,2026-08-19
K151656,2026-W15,2026-08-19
K151657,2026-W15,2026-08-19
K161658,2026-W16,2026-08-19
K181659,2026-W18,2026-08-19
K191660,2026-W19,2026-08-19
K191661,2026-W19,2026-08-19
K211662,2026-W21,2026-08-19
K221663,2026-W22,2026-08-19
K221664,2026-W22,2026-08-19
K021665,2026-W02,2026-08-20
K031666,2026-W03,2026-08-20
K031667,2026-W03,2026-08-20
K031668,2026-W03,2026-08-20
K041669,2026-W04,2026-08-20
K061670,2026-W06,2026-08-20
K071671,2026-W07,2026-08-20
K111672,2026-W11,2026-08-20
K111673,2026-W11,2026-08-20
K121674,2026-W12,2026-08-20
K121675,2026-W12,2026-08-20
K151676,2026-W15,2026-08-20
K161677,2026-W16,2026-08-20
K181678,2026-W18,2026-08-20
K181679,2026-W18,2026-08-20
K191680,2026-W19,2026-08-20
K201681,2026-W20,2026-08-20
K231682,2026-W23,2026-08-20
K021683,2026-W02,2026-08-21
K021684,2026-W02,2026-08-21
K021685,2026-W02,2026-08-21
K021686,2026-W02,2026-08-21
K031687,2026-W03,2026-08-21
K031688,2026-W03,2026-08-21
K031689,2026-W03,2026-08-21
K031690,2026-W03,2026-08-21
K061691,2026-W06,2026-08-21
K071692,2026-W07,2026-08-21
K071693,2026-W07,2026-08-21
K071694,2026-W07,2026-08-21
K081695,2026-W08,2026-08-21
K091696,2026-W09,2026-08-21
K091697,2026-W09,2026-08-21
K101698,2026-W10,2026-08-21
K111699,2026-W11,2026-08-21
K111700,2026-W11,2026-08-21
K121701,2026-W12,2026-08-21
K121702,2026-W12,2026-08-21
K131703,2026-W13,2026-08-21
K131704,2026-W13,2026-08-21
K131705,2026-W13,2026-08-21
K181706,2026-W18,2026-08-21
K201707,2026-W20,2026-08-21
K201708,2026-W20,2026-08-21
K211709,2026-W21,2026-08-21
K231710,2026-W23,2026-08-21
K231711,2026-W23,2026-08-21
K021712,2026-W02,2026-08-22
K031713,2026-W03,2026-08-22
K041714,2026-W04,2026-08-22
K091715,2026-W09,2026-08-22
K091716,2026-W09,2026-08-22
K101717,2026-W10,2026-08-22
K111718,2026-W11,2026-08-22
K111719,2026-W11,2026-08-22
K111720,2026-W11,2026-08-22
K111721,2026-W11,2026-08-22
K111722,2026-W11,2026-08-22
K121723,2026-W12,2026-08-22
K141724,2026-W14,2026-08-22
K151725,2026-W15,2026-08-22
K161726,2026-W16,2026-08-22
K171727,2026-W17,2026-08-22
K021728,2026-W02,2026-08-23
K031729,2026-W03,2026-08-23
K041730,2026-W04,2026-08-23
K051731,2026-W05,2026-08-23
K061732,2026-W06,2026-08-23
K071733,2026-W07,2026-08-23
K081734,2026-W08,2026-08-23
K081735,2026-W08,2026-08-23
K081736,2026-W08,2026-08-23
K101737,2026-W10,2026-08-23
K101738,2026-W10,2026-08-23
K111739,2026-W11,2026-08-23
K111740,2026-W11,2026-08-23
K111741,2026-W11,2026-08-23
K111742,2026-W11,2026-08-23
K121743,2026-W12,2026-08-23
K121744,2026-W12,2026-08-23
K151745,2026-W15,2026-08-23
K151746,2026-W15,2026-08-23
K161747,2026-W16,2026-08-23
K181748,2026-W18,2026-08-23
K181749,2026-W18,2026-08-23
K211750,2026-W21,2026-08-23
K211751,2026-W21,2026-08-23
K221752,2026-W22,2026-08-23
K041753,2026-W04,2026-08-24
K051754,2026-W05,2026-08-24
K061755,2026-W06,2026-08-24
K071756,2026-W07,2026-08-24
K071757,2026-W07,2026-08-24
K101758,2026-W10,2026-08-24
K101759,2026-W10,2026-08-24
K111760,2026-W11,2026-08-24
K111761,2026-W11,2026-08-24
K111762,2026-W11,2026-08-24
K111763,2026-W11,2026-08-24
K121764,2026-W12,2026-08-24
K121765,2026-W12,2026-08-24
K131766,2026-W13,2026-08-24
K131767,2026-W13,2026-08-24
K131768,2026-W13,2026-08-24
K151769,2026-W15,2026-08-24
K161770,2026-W16,2026-08-24
K171771,2026-W17,2026-08-24
K171772,2026-W17,2026-08-24
K231773,2026-W23,2026-08-24
K021774,2026-W02,2026-08-25
K021775,2026-W02,2026-08-25
K021776,2026-W02,2026-08-25
K031777,2026-W03,2026-08-25
K031778,2026-W03,2026-08-25
K031779,2026-W03,2026-08-25
K041780,2026-W04,2026-08-25
K061781,2026-W06,2026-08-25
K071782,2026-W07,2026-08-25
K071783,2026-W07,2026-08-25
K081784,2026-W08,2026-08-25
K091785,2026-W09,2026-08-25
K101786,2026-W10,2026-08-25
K111787,2026-W11,2026-08-25
K111788,2026-W11,2026-08-25
K121789,2026-W12,2026-08-25
K121790,2026-W12,2026-08-25
K121791,2026-W12,2026-08-25
K131792,2026-W13,2026-08-25
K131793,2026-W13,2026-08-25
K161794,2026-W16,2026-08-25
K171795,2026-W17,2026-08-25
K181796,2026-W18,2026-08-25
K201797,2026-W20,2026-08-25
K221798,2026-W22,2026-08-25
K221799,2026-W22,2026-08-25
K231800,2026-W23,2026-08-25
K021801,2026-W02,2026-08-26
K021802,2026-W02,2026-08-26
K021803,2026-W02,2026-08-26
K021804,2026-W02,2026-08-26
K031805,2026-W03,2026-08-26
K041806,2026-W04,2026-08-26
K041807,2026-W04,2026-08-26
K051808,2026-W05,2026-08-26
K071809,2026-W07,2026-08-26
K071810,2026-W07,2026-08-26
K081811,2026-W08,2026-08-26
K081812,2026-W08,2026-08-26
K081813,2026-W08,2026-08-26
K101814,2026-W10,2026-08-26
K101815,2026-W10,2026-08-26
K101816,2026-W10,2026-08-26
K101817,2026-W10,2026-08-26
K101818,2026-W10,2026-08-26
K111819,2026-W11,2026-08-26
K121820,2026-W12,2026-08-26
K121821,2026-W12,2026-08-26
K121822,2026-W12,2026-08-26
K131823,2026-W13,2026-08-26
K181824,2026-W18,2026-08-26
K181825,2026-W18,2026-08-26
K191826,2026-W19,2026-08-26
K211827,2026-W21,2026-08-26
K031828,2026-W03,2026-08-27
K031829,2026-W03,2026-08-27
K051830,2026-W05,2026-08-27
K061831,2026-W06,2026-08-27
K071832,2026-W07,2026-08-27
K071833,2026-W07,2026-08-27
K091834,2026-W09,2026-08-27
K101835,2026-W10,2026-08-27
K101836,2026-W10,2026-08-27
K111837,2026-W11,2026-08-27
K111838,2026-W11,2026-08-27
K111839,2026-W11,2026-08-27
K111840,2026-W11,2026-08-27
K111841,2026-W11,2026-08-27
K121842,2026-W12,2026-08-27
K121843,2026-W12,2026-08-27
K121844,2026-W12,2026-08-27
K121845,2026-W12,2026-08-27
K121846,2026-W12,2026-08-27
K131847,2026-W13,2026-08-27
K151848,2026-W15,2026-08-27
K151849,2026-W15,2026-08-27
K191850,2026-W19,2026-08-27
K201851,2026-W20,2026-08-27
K201852,2026-W20,2026-08-27
K221853,2026-W22,2026-08-27
K231854,2026-W23,2026-08-27
K021855,2026-W02,2026-08-28
K041856,2026-W04,2026-08-28
K041857,2026-W04,2026-08-28
K041858,2026-W04,2026-08-28
K051859,2026-W05,2026-08-28
K051860,2026-W05,2026-08-28
K071861,2026-W07,2026-08-28
K071862,2026-W07,2026-08-28
K071863,2026-W07,2026-08-28
K081864,2026-W08,2026-08-28
K091865,2026-W09,2026-08-28
K091866,2026-W09,2026-08-28
K101867,2026-W10,2026-08-28
K101868,2026-W10,2026-08-28
K101869,2026-W10,2026-08-28
K111870,2026-W11,2026-08-28
K111871,2026-W11,2026-08-28
K131872,2026-W13,2026-08-28
K151873,2026-W15,2026-08-28
K161874,2026-W16,2026-08-28
K191875,2026-W19,2026-08-28
K201876,2026-W20,2026-08-28
K031877,2026-W03,2026-08-29
K051878,2026-W05,2026-08-29
K061879,2026-W06,2026-08-29
K071880,2026-W07,2026-08-29
K071881,2026-W07,2026-08-29
K081882,2026-W08,2026-08-29
K081883,2026-W08,2026-08-29
K091884,2026-W09,2026-08-29
K091885,2026-W09,2026-08-29
K101886,2026-W10,2026-08-29
K101887,2026-W10,2026-08-29
K111888,2026-W11,2026-08-29
K111889,2026-W11,2026-08-29
K131890,2026-W13,2026-08-29
K131891,2026-W13,2026-08-29
K141892,2026-W14,2026-08-29
K141893,2026-W14,2026-08-29
K151894,2026-W15,2026-08-29
K161895,2026-W16,2026-08-29
K171896,2026-W17,2026-08-29
K211897,2026-W21,2026-08-29
K231898,2026-W23,2026-08-29
K031899,2026-W03,2026-08-30
K031900,2026-W03,2026-08-30
K041901,2026-W04,2026-08-30
K041902,2026-W04,2026-08-30
K051903,2026-W05,2026-08-30
K051904,2026-W05,2026-08-30
K061905,2026-W06,2026-08-30
K071906,2026-W07,2026-08-30
K081907,2026-W08,2026-08-30
K081908,2026-W08,2026-08-30
K081909,2026-W08,2026-08-30
K091910,2026-W09,2026-08-30
K101911,2026-W10,2026-08-30
K111912,2026-W11,2026-08-30
K111913,2026-W11,2026-08-30
K121914,2026-W12,2026-08-30
K141915,2026-W14,2026-08-30
K141916,2026-W14,2026-08-30
K151917,2026-W15,2026-08-30
K161918,2026-W16,2026-08-30
K201919,2026-W20,2026-08-30
K211920,2026-W21,2026-08-30
K221921,2026-W22,2026-08-30
K221922,2026-W22,2026-08-30
K221923,2026-W22,2026-08-30
K021924,2026-W02,2026-08-31
K041925,2026-W04,2026-08-31
K041926,2026-W04,2026-08-31
K061927,2026-W06,2026-08-31
K091928,2026-W09,2026-08-31
K091929,2026-W09,2026-08-31
K101930,2026-W10,2026-08-31
K101931,2026-W10,2026-08-31
K111932,2026-W11,2026-08-31
K111933,2026-W11,2026-08-31
K111934,2026-W11,2026-08-31
K121935,2026-W12,2026-08-31
K131936,2026-W13,2026-08-31
K131937,2026-W13,2026-08-31
K131938,2026-W13,2026-08-31
K131939,2026-W13,2026-08-31
K131940,2026-W13,2026-08-31
K131941,2026-W13,2026-08-31
K151942,2026-W15,2026-08-31
K151943,2026-W15,2026-08-31
K201944,2026-W20,2026-08-31
K201945,2026-W20,2026-08-31
K021946,2026-W02,2026-09-01
K031947,2026-W03,2026-09-01
K051948,2026-W05,2026-09-01
K061949,2026-W06,2026-09-01
K061950,2026-W06,2026-09-01
K071951,2026-W07,2026-09-01
K071952,2026-W07,2026-09-01
K071953,2026-W07,2026-09-01
K081954,2026-W08,2026-09-01
K081955,2026-W08,2026-09-01
K101956,2026-W10,2026-09-01
K101957,2026-W10,2026-09-01
K101958,2026-W10,2026-09-01
K101959,2026-W10,2026-09-01
K101960,2026-W10,2026-09-01
K111961,2026-W11,2026-09-01
K121962,2026-W12,2026-09-01
K121963,2026-W12,2026-09-01
K121964,2026-W12,2026-09-01
K131965,2026-W13,2026-09-01
K131966,2026-W13,2026-09-01
K171967,2026-W17,2026-09-01
K181968,2026-W18,2026-09-01
K191969,2026-W19,2026-09-01
K201970,2026-W20,2026-09-01
K021971,2026-W02,2026-09-02
K031972,2026-W03,2026-09-02
K031973,2026-W03,2026-09-02
K041974,2026-W04,2026-09-02
K041975,2026-W04,2026-09-02
K041976,2026-W04,2026-09-02
K051977,2026-W05,2026-09-02
K061978,2026-W06,2026-09-02
K061979,2026-W06,2026-09-02
K061980,2026-W06,2026-09-02
K061981,2026-W06,2026-09-02
K081982,2026-W08,2026-09-02
K091983,2026-W09,2026-09-02
K091984,2026-W09,2026-09-02
K101985,2026-W10,2026-09-02
K101986,2026-W10,2026-09-02
K101987,2026-W10,2026-09-02
K111988,2026-W11,2026-09-02
K111989,2026-W11,2026-09-02
K121990,2026-W12,2026-09-02
K141991,2026-W14,2026-09-02
K151992,2026-W15,2026-09-02
K171993,2026-W17,2026-09-02
K171994,2026-W17,2026-09-02
K191995,2026-W19,2026-09-02
K231996,2026-W23,2026-09-02
K231997,2026-W23,2026-09-02
K021998,2026-W02,2026-09-03
K031999,2026-W03,2026-09-03
K032000,2026-W03,2026-09-03
K042001,2026-W04,2026-09-03
K062002,2026-W06,2026-09-03
K082003,2026-W08,2026-09-03
K092004,2026-W09,2026-09-03
K092005,2026-W09,2026-09-03
K102006,2026-W10,2026-09-03
K102007,2026-W10,2026-09-03
K102008,2026-W10,2026-09-03
K112009,2026-W11,2026-09-03
K112010,2026-W11,2026-09-03
K122011,2026-W12,2026-09-03
K122012,2026-W12,2026-09-03
K132013,2026-W13,2026-09-03
K132014,2026-W13,2026-09-03
K132015,2026-W13,2026-09-03
K142016,2026-W14,2026-09-03
K162017,2026-W16,2026-09-03
K172018,2026-W17,2026-09-03
K182019,2026-W18,2026-09-03
K182020,2026-W18,2026-09-03
K192021,2026-W19,2026-09-03
K192022,2026-W19,2026-09-03
K192023,2026-W19,2026-09-03
K212024,2026-W21,2026-09-03
K222025,2026-W22,2026-09-03
K032026,2026-W03,2026-09-04
K042027,2026-W04,2026-09-04
K042028,2026-W04,2026-09-04
K052029,2026-W05,2026-09-04
K052030,2026-W05,2026-09-04
K072031,2026-W07,2026-09-04
K072032,2026-W07,2026-09-04
K072033,2026-W07,2026-09-04
K082034,2026-W08,2026-09-04
K092035,2026-W09,2026-09-04
K092036,2026-W09,2026-09-04
K092037,2026-W09,2026-09-04
K102038,2026-W10,2026-09-04
K102039,2026-W10,2026-09-04
K112040,2026-W11,2026-09-04
K122041,2026-W12,2026-09-04
K122042,2026-W12,2026-09-04
K132043,2026-W13,2026-09-04
K132044,2026-W13,2026-09-04
K132045,2026-W13,2026-09-04
K142046,2026-W14,2026-09-04
K172047,2026-W17,2026-09-04
K182048,2026-W18,2026-09-04
K222049,2026-W22,2026-09-04
K032050,2026-W03,2026-09-05
K032051,2026-W03,2026-09-05
K032052,2026-W03,2026-09-05
K032053,2026-W03,2026-09-05
K032054,2026-W03,2026-09-05
K032055,2026-W03,2026-09-05
K042056,2026-W04,2026-09-05
K062057,2026-W06,2026-09-05
K062058,2026-W06,2026-09-05
K072059,2026-W07,2026-09-05
K082060,2026-W08,2026-09-05
K082061,2026-W08,2026-09-05
K082062,2026-W08,2026-09-05
K102063,2026-W10,2026-09-05
K102064,2026-W10,2026-09-05
K102065,2026-W10,2026-09-05
K102066,2026-W10,2026-09-05
K102067,2026-W10,2026-09-05
K102068,2026-W10,2026-09-05
K102069,2026-W10,2026-09-05
K112070,2026-W11,2026-09-05
K112071,2026-W11,2026-09-05
K112072,2026-W11,2026-09-05
K122073,2026-W12,2026-09-05
K132074,2026-W13,2026-09-05
K132075,2026-W13,2026-09-05
K162076,2026-W16,2026-09-05
K172077,2026-W17,2026-09-05
K182078,2026-W18,2026-09-05
K182079,2026-W18,2026-09-05
K202080,2026-W20,2026-09-05
K202081,2026-W20,2026-09-05
K222082,2026-W22,2026-09-05
K232083,2026-W23,2026-09-05
K232084,2026-W23,2026-09-05
K032085,2026-W03,2026-09-06
K052086,2026-W05,2026-09-06
K062087,2026-W06,2026-09-06
K062088,2026-W06,2026-09-06
K082089,2026-W08,2026-09-06
K092090,2026-W09,2026-09-06
K092091,2026-W09,2026-09-06
K102092,2026-W10,2026-09-06
K102093,2026-W10,2026-09-06
K102094,2026-W10,2026-09-06
K102095,2026-W10,2026-09-06
K112096,2026-W11,2026-09-06
K122097,2026-W12,2026-09-06
K122098,2026-W12,2026-09-06
K162099,2026-W16,2026-09-06
K162100,2026-W16,2026-09-06
K182101,2026-W18,2026-09-06
K182102,2026-W18,2026-09-06
K192103,2026-W19,2026-09-06
K202104,2026-W20,2026-09-06
K212105,2026-W21,2026-09-06
K222106,2026-W22,2026-09-06
