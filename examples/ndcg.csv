query,BM25,BM25 + RM3,Query likelihood,TF-IDF,docT5query,DPR,ANCE,SPLADE,ColBERT,Hybrid fusion,Cross-encoder,LLM reranker
q001,0.385,0.465,0.439,0.371,0.614,0.313,0.542,0.536,0.540,0.552,0.648,1.000
q002,0.769,0.611,0.737,0.732,0.701,0.471,0.887,0.684,0.890,0.859,0.798,1.000
q003,0.406,0.268,0.259,0.225,0.478,0.220,0.564,0.365,0.394,0.446,0.432,0.839
q004,0.291,0.308,0.232,0.159,0.242,0.422,0.307,0.767,0.600,0.522,0.644,1.000
q005,0.168,0.324,0.199,0.105,0.321,0.407,0.412,0.351,0.463,0.420,0.532,0.992
q006,0.340,0.246,0.256,0.188,0.270,0.625,0.183,0.145,0.317,0.282,0.288,0.585
q007,0.204,0.479,0.280,0.238,0.416,0.389,0.422,0.385,0.452,0.454,0.579,0.883
q008,0.500,0.606,0.456,0.411,0.460,0.523,0.615,0.608,0.500,0.586,0.454,0.672
q009,0.461,0.457,0.396,0.508,0.527,0.338,0.671,0.649,0.650,0.614,0.702,1.000
q010,0.695,0.751,0.732,0.864,0.810,0.649,0.981,0.954,1.000,1.000,1.000,0.848
q011,0.271,0.151,0.258,0.089,0.236,0.150,0.418,0.654,0.533,0.431,0.742,0.394
q012,0.903,1.000,0.788,0.717,0.940,1.000,0.785,0.951,1.000,0.956,1.000,1.000
q013,0.503,0.350,0.501,0.331,0.580,0.387,0.478,0.519,0.678,0.542,0.523,1.000
q014,0.563,0.700,0.626,0.565,0.628,0.988,0.757,0.822,0.902,0.742,0.954,0.809
q015,0.446,0.569,0.447,0.363,0.600,0.588,0.549,0.444,0.383,0.564,0.550,0.405
q016,0.484,0.401,0.451,0.340,0.561,0.480,0.690,0.730,0.627,0.665,0.812,1.000
q017,0.226,0.342,0.270,0.238,0.375,0.837,0.378,0.638,0.652,0.482,0.541,0.381
q018,0.628,0.576,0.636,0.418,0.583,0.438,0.744,0.767,0.617,0.740,0.741,1.000
q019,0.485,0.420,0.389,0.341,0.481,0.372,0.267,0.622,0.581,0.602,0.542,1.000
q020,0.928,0.768,0.913,0.629,1.000,1.000,0.854,1.000,1.000,1.000,1.000,0.975
q021,0.181,0.161,0.198,0.354,0.214,0.308,0.340,0.187,0.244,0.341,0.246,0.287
q022,0.488,0.685,0.537,0.573,0.685,0.559,0.430,0.617,0.604,0.641,0.795,1.000
q023,1.000,0.901,0.842,0.780,1.000,1.000,1.000,1.000,1.000,1.000,1.000,1.000
q024,0.532,0.406,0.377,0.384,0.570,0.779,0.608,0.657,0.701,0.641,0.696,0.586
q025,0.274,0.184,0.214,0.064,0.467,0.301,0.409,0.577,0.612,0.470,0.615,0.551
q026,0.376,0.510,0.309,0.335,0.316,0.007,0.362,0.525,0.459,0.462,0.520,0.388
q027,0.521,0.356,0.459,0.498,0.390,0.597,0.677,0.765,0.765,0.617,0.856,0.491
q028,0.598,0.621,0.522,0.428,0.639,0.790,0.682,0.556,0.720,0.691,0.653,0.706
q029,0.218,0.217,0.288,0.034,0.461,0.211,0.421,0.473,0.506,0.440,0.683,1.000
q030,0.282,0.337,0.332,0.330,0.553,0.435,0.471,0.320,0.533,0.499,0.468,0.718
q031,0.549,0.568,0.539,0.464,0.571,0.506,0.389,0.699,0.595,0.560,0.607,0.597
q032,0.684,0.603,0.614,0.480,0.609,0.333,0.673,0.684,0.772,0.748,0.942,1.000
q033,0.341,0.308,0.362,0.438,0.468,0.595,0.485,0.461,0.425,0.578,0.586,1.000
q034,0.549,0.579,0.573,0.402,0.667,0.406,0.676,0.692,0.455,0.681,0.725,0.637
q035,0.783,0.939,0.729,0.585,1.000,1.000,1.000,1.000,1.000,1.000,1.000,1.000
q036,0.388,0.331,0.205,0.433,0.414,0.554,0.737,0.479,0.458,0.384,0.733,0.522
q037,0.237,0.272,0.232,0.210,0.168,0.028,0.027,0.283,0.267,0.208,0.285,0.653
q038,0.443,0.563,0.378,0.412,0.428,0.112,0.659,0.732,0.730,0.605,0.768,0.615
q039,0.330,0.370,0.302,0.394,0.371,0.242,0.131,0.324,0.232,0.403,0.326,0.218
q040,0.408,0.452,0.263,0.246,0.201,0.386,0.300,0.411,0.358,0.424,0.359,0.770
q041,0.078,0.114,0.071,0.059,0.062,0.240,0.172,0.234,0.217,0.280,0.117,0.146
q042,0.330,0.389,0.310,0.440,0.489,0.725,0.724,0.706,0.446,0.494,0.730,0.641
q043,0.766,0.750,0.818,0.631,0.727,0.691,0.886,0.963,0.810,0.920,1.000,1.000
q044,0.248,0.193,0.198,0.149,0.108,0.000,0.113,0.116,0.123,0.247,0.027,0.685
q045,0.696,0.652,0.766,0.523,0.760,0.537,0.673,0.633,0.569,0.715,0.773,0.630
q046,0.164,0.220,0.271,0.200,0.330,0.269,0.250,0.231,0.273,0.355,0.304,0.207
q047,0.898,1.000,0.785,0.757,0.887,1.000,1.000,0.996,1.000,1.000,1.000,0.982
q048,0.198,0.223,0.283,0.373,0.261,0.000,0.363,0.276,0.278,0.368,0.315,0.294
q049,0.446,0.567,0.421,0.329,0.629,0.328,0.545,0.811,0.718,0.655,0.759,1.000
q050,0.374,0.340,0.401,0.399,0.563,0.404,0.496,0.615,0.543,0.504,0.705,1.000
q051,0.472,0.439,0.398,0.246,0.565,0.432,0.409,0.642,0.633,0.550,0.607,0.387
q052,0.590,0.532,0.624,0.567,0.667,0.645,0.632,0.730,0.594,0.726,0.748,0.464
q053,0.109,0.343,0.272,0.235,0.447,0.000,0.201,0.070,0.074,0.269,0.287,0.029
q054,0.539,0.591,0.581,0.397,0.580,0.421,0.647,0.720,0.704,0.633,0.618,0.621
q055,0.763,0.721,0.675,0.525,0.747,0.690,0.963,0.998,0.946,0.942,0.884,0.836
q056,0.564,0.438,0.434,0.308,0.366,0.316,0.433,0.283,0.434,0.443,0.471,1.000
q057,0.449,0.375,0.339,0.205,0.550,0.423,0.374,0.375,0.480,0.363,0.403,0.824
q058,0.586,0.498,0.598,0.670,0.778,0.783,0.727,0.778,0.825,0.815,0.819,0.720
q059,0.178,0.207,0.272,0.141,0.283,0.308,0.428,0.510,0.529,0.398,0.483,0.254
q060,0.391,0.471,0.514,0.437,0.389,0.234,0.691,0.548,0.700,0.547,0.553,0.641
q061,0.514,0.599,0.512,0.343,0.605,0.408,0.528,0.632,0.628,0.608,0.779,0.592
q062,0.602,0.472,0.553,0.567,0.797,0.308,0.516,0.540,0.518,0.610,0.611,0.507
q063,0.318,0.385,0.289,0.264,0.319,0.327,0.490,0.346,0.511,0.519,0.442,0.356
q064,0.577,0.595,0.483,0.541,0.588,0.907,0.800,0.918,0.791,0.728,0.792,1.000
q065,0.419,0.528,0.485,0.444,0.472,0.840,0.756,0.685,0.692,0.757,0.750,0.565
q066,0.301,0.356,0.229,0.003,0.404,0.177,0.053,0.400,0.455,0.399,0.328,0.292
q067,0.552,0.634,0.534,0.523,0.531,0.515,0.766,0.823,0.736,0.675,0.788,0.775
q068,0.790,0.780,0.710,0.760,0.859,0.811,0.799,0.978,0.872,0.816,1.000,0.833
q069,0.227,0.384,0.236,0.228,0.071,0.477,0.434,0.355,0.544,0.412,0.419,1.000
q070,0.369,0.361,0.399,0.313,0.397,0.071,0.608,0.522,0.484,0.581,0.547,0.430
q071,0.000,0.000,0.000,0.000,0.000,0.000,0.000,0.000,0.043,0.000,0.000,0.000
q072,0.309,0.346,0.268,0.286,0.345,0.188,0.098,0.190,0.244,0.351,0.249,0.156
q073,0.363,0.416,0.324,0.162,0.217,0.691,0.713,0.770,0.605,0.550,0.660,0.640
q074,0.116,0.056,0.147,0.041,0.170,0.000,0.391,0.312,0.244,0.311,0.358,0.346
q075,0.108,0.205,0.061,0.000,0.408,0.264,0.232,0.424,0.350,0.282,0.364,0.280
q076,0.675,0.512,0.656,0.796,0.753,0.704,0.596,0.712,0.717,0.810,0.804,0.711
q077,0.420,0.495,0.485,0.469,0.485,0.646,0.417,0.567,0.534,0.609,0.572,0.970
q078,0.302,0.273,0.231,0.197,0.239,0.000,0.210,0.271,0.400,0.366,0.475,0.277
q079,0.468,0.554,0.424,0.506,0.574,0.734,0.672,0.522,0.710,0.537,0.644,0.502
q080,0.324,0.215,0.328,0.312,0.533,0.606,0.533,0.534,0.597,0.527,0.638,0.495
q081,0.469,0.437,0.437,0.347,0.666,0.832,0.222,0.583,0.447,0.541,0.613,1.000
q082,0.720,0.555,0.631,0.722,0.742,0.673,0.528,0.785,0.719,0.798,0.945,0.793
q083,0.000,0.068,0.000,0.000,0.022,0.000,0.013,0.248,0.054,0.187,0.125,0.850
q084,0.290,0.155,0.214,0.221,0.293,0.096,0.382,0.440,0.400,0.325,0.465,0.313
q085,0.564,0.649,0.517,0.472,0.640,0.576,0.718,0.904,0.792,0.769,0.853,0.621
q086,0.792,0.820,0.694,0.697,0.874,0.471,0.702,0.702,0.631,0.813,0.780,0.559
q087,0.357,0.425,0.250,0.287,0.447,0.683,0.225,0.643,0.444,0.519,0.623,1.000
q088,0.504,0.569,0.516,0.443,0.582,0.537,0.604,0.747,0.770,0.810,0.957,0.981
q089,0.321,0.407,0.282,0.182,0.406,0.000,0.583,0.428,0.490,0.497,0.440,0.358
q090,0.249,0.175,0.258,0.253,0.302,0.487,0.505,0.461,0.503,0.457,0.533,0.380
q091,0.539,0.437,0.439,0.370,0.677,0.640,0.585,0.654,0.763,0.681,0.875,0.606
q092,0.571,0.706,0.576,0.381,0.556,0.345,0.553,0.595,0.801,0.766,0.675,1.000
q093,0.249,0.401,0.284,0.276,0.428,0.375,0.374,0.339,0.391,0.421,0.327,0.728
q094,0.429,0.464,0.402,0.310,0.470,0.305,0.471,0.566,0.571,0.501,0.692,0.418
q095,0.035,0.061,0.141,0.130,0.353,0.216,0.180,0.256,0.373,0.297,0.379,0.188
q096,0.295,0.314,0.254,0.150,0.224,0.303,0.371,0.375,0.321,0.439,0.415,0.273
q097,0.471,0.511,0.530,0.510,0.517,0.158,0.374,0.403,0.406,0.558,0.494,0.635
q098,0.664,0.363,0.583,0.511,0.432,0.709,0.586,0.710,0.864,0.700,0.903,0.589
q099,0.184,0.280,0.356,0.115,0.433,0.000,0.086,0.254,0.127,0.379,0.224,0.062
q100,0.499,0.792,0.543,0.435,0.451,0.641,0.549,0.750,0.731,0.767,0.819,0.651
q101,0.686,0.757,0.828,0.679,0.894,0.368,0.731,0.739,0.744,0.796,0.649,0.717
q102,0.115,0.519,0.038,0.032,0.252,0.235,0.294,0.355,0.346,0.297,0.189,0.214
q103,0.427,0.429,0.317,0.273,0.331,0.376,0.482,0.511,0.590,0.606,0.553,0.371
q104,0.178,0.052,0.161,0.167,0.264,0.004,0.256,0.333,0.367,0.295,0.409,0.197
q105,0.454,0.450,0.383,0.271,0.503,0.267,0.433,0.560,0.610,0.518,0.588,0.369
q106,0.834,0.733,0.857,0.723,0.836,1.000,0.763,0.792,0.892,0.891,1.000,0.925
q107,0.247,0.205,0.236,0.257,0.143,0.297,0.552,0.363,0.342,0.397,0.469,0.296
q108,0.592,0.678,0.560,0.408,0.403,0.501,0.472,0.657,0.601,0.655,0.672,1.000
q109,0.079,0.052,0.000,0.113,0.202,0.090,0.274,0.353,0.213,0.265,0.331,0.642
q110,0.258,0.344,0.234,0.308,0.330,0.119,0.417,0.407,0.478,0.475,0.565,0.530
q111,0.627,0.413,0.554,0.334,0.617,0.514,0.548,0.685,0.559,0.651,0.737,0.542
q112,0.576,0.733,0.575,0.515,0.551,0.632,0.813,0.897,0.833,0.778,0.938,0.854
q113,0.233,0.275,0.154,0.084,0.340,0.601,0.212,0.341,0.455,0.337,0.457,0.898
q114,0.621,0.644,0.554,0.443,0.622,0.721,0.632,0.663,0.463,0.623,0.568,0.962
q115,0.121,0.101,0.202,0.029,0.164,0.000,0.280,0.265,0.354,0.242,0.306,0.707
q116,0.575,0.458,0.375,0.358,0.427,0.272,0.578,0.318,0.481,0.579,0.527,0.978
q117,0.566,0.673,0.574,0.456,0.671,0.712,0.720,0.838,0.859,0.769,0.871,1.000
q118,0.442,0.597,0.481,0.403,0.505,0.401,0.765,0.657,0.735,0.640,0.817,0.609
q119,0.350,0.268,0.272,0.233,0.426,0.576,0.458,0.631,0.580,0.422,0.540,0.521
q120,0.226,0.219,0.097,0.094,0.150,0.233,0.195,0.361,0.259,0.303,0.427,0.375
q121,0.231,0.267,0.147,0.199,0.326,0.161,0.245,0.472,0.440,0.337,0.433,0.780
q122,0.430,0.522,0.367,0.338,0.384,0.608,0.532,0.648,0.656,0.549,0.666,0.614
q123,0.841,0.910,0.723,0.685,0.814,1.000,0.759,0.890,1.000,0.903,0.889,1.000
q124,0.405,0.421,0.343,0.350,0.564,0.550,0.627,0.505,0.577,0.536,0.526,0.557
q125,0.241,0.399,0.322,0.228,0.232,0.635,0.389,0.357,0.505,0.490,0.417,0.435
q126,0.678,0.754,0.660,0.591,0.856,1.000,1.000,0.951,0.892,0.869,1.000,1.000
q127,0.378,0.529,0.307,0.151,0.477,0.285,0.396,0.485,0.483,0.464,0.522,0.405
q128,0.270,0.159,0.328,0.069,0.516,0.559,0.336,0.453,0.524,0.442,0.633,0.485
q129,0.289,0.431,0.201,0.135,0.143,0.000,0.339,0.432,0.433,0.336,0.464,0.908
q130,0.422,0.491,0.416,0.514,0.554,0.400,0.468,0.522,0.386,0.573,0.612,0.410
q131,0.545,0.544,0.526,0.573,0.663,0.705,0.526,0.839,0.876,0.803,0.842,0.596
q132,0.293,0.496,0.343,0.306,0.516,0.503,0.329,0.387,0.500,0.386,0.440,0.324
q133,0.414,0.435,0.339,0.407,0.328,0.196,0.254,0.407,0.254,0.422,0.361,0.293
q134,0.429,0.481,0.476,0.437,0.646,0.845,0.562,0.639,0.709,0.672,0.615,1.000
q135,0.419,0.348,0.318,0.369,0.370,0.827,0.699,0.664,0.643,0.589,0.815,0.626
q136,0.126,0.375,0.237,0.000,0.228,0.140,0.130,0.122,0.282,0.256,0.173,0.471
q137,0.291,0.394,0.324,0.357,0.497,0.088,0.403,0.416,0.453,0.438,0.430,0.475
q138,0.181,0.244,0.244,0.253,0.274,0.245,0.098,0.346,0.374,0.338,0.504,0.656
q139,0.753,0.755,0.733,0.715,0.802,0.679,0.705,0.826,0.784,0.818,0.934,1.000
q140,0.349,0.553,0.387,0.317,0.366,0.000,0.433,0.320,0.339,0.321,0.460,0.257
q141,0.529,0.554,0.396,0.393,0.487,0.406,0.461,0.440,0.646,0.509,0.465,0.499
q142,0.153,0.102,0.183,0.000,0.286,0.216,0.203,0.532,0.412,0.383,0.420,0.317
q143,0.969,1.000,0.919,0.894,1.000,1.000,1.000,1.000,1.000,1.000,1.000,1.000
q144,0.761,0.576,0.635,0.623,0.707,0.461,0.678,0.637,0.586,0.708,0.810,0.671
q145,0.322,0.300,0.317,0.367,0.459,0.363,0.282,0.309,0.268,0.430,0.410,0.348
q146,0.580,0.488,0.613,0.584,0.566,0.540,0.436,0.563,0.663,0.633,0.694,0.587
q147,0.455,0.503,0.409,0.439,0.498,0.605,0.453,0.706,0.664,0.556,0.575,0.491
q148,0.576,0.642,0.681,0.519,0.732,0.754,0.718,0.778,0.704,0.819,0.578,0.776
q149,0.304,0.407,0.325,0.180,0.489,0.262,0.426,0.537,0.529,0.465,0.452,0.483
q150,0.584,0.704,0.650,0.444,0.501,0.704,0.555,0.729,0.803,0.767,0.780,1.000
q151,0.314,0.357,0.411,0.205,0.424,0.000,0.410,0.393,0.533,0.401,0.495,0.421
q152,0.468,0.299,0.406,0.403,0.520,0.621,0.629,0.474,0.572,0.640,0.639,0.446
q153,0.309,0.419,0.353,0.381,0.213,0.581,0.273,0.487,0.475,0.462,0.437,0.554
q154,0.449,0.397,0.405,0.438,0.333,0.385,0.408,0.454,0.570,0.616,0.483,0.586
q155,0.456,0.406,0.484,0.477,0.556,0.525,0.468,0.691,0.722,0.671,0.897,0.611
q156,0.281,0.446,0.451,0.287,0.452,0.202,0.372,0.442,0.376,0.429,0.544,0.671
q157,0.326,0.481,0.353,0.352,0.487,0.125,0.193,0.344,0.317,0.362,0.312,0.341
q158,0.568,0.641,0.538,0.583,0.660,0.649,0.593,0.659,0.554,0.723,0.682,0.696
q159,0.199,0.252,0.214,0.118,0.269,0.082,0.120,0.204,0.042,0.202,0.371,0.172
q160,0.388,0.418,0.320,0.413,0.388,0.421,0.719,0.513,0.514,0.508,0.567,0.502
q161,0.166,0.135,0.133,0.126,0.253,0.211,0.061,0.178,0.302,0.253,0.304,0.161
q162,0.179,0.076,0.072,0.000,0.243,0.161,0.270,0.208,0.253,0.194,0.337,0.220
q163,0.078,0.140,0.000,0.000,0.058,0.000,0.041,0.109,0.114,0.100,0.174,0.000
q164,0.447,0.567,0.406,0.425,0.515,0.671,0.554,0.686,0.480,0.619,0.711,0.697
q165,0.109,0.037,0.206,0.127,0.157,0.313,0.363,0.311,0.300,0.260,0.418,0.248
q166,0.543,0.525,0.487,0.407,0.535,0.978,0.796,0.958,0.767,0.744,0.736,1.000
q167,0.194,0.239,0.209,0.125,0.241,0.406,0.096,0.202,0.278,0.329,0.246,0.601
q168,0.533,0.547,0.550,0.329,0.623,0.525,0.484,0.624,0.733,0.688,0.694,0.611
q169,0.089,0.124,0.032,0.000,0.072,0.788,0.136,0.217,0.422,0.263,0.317,0.735
q170,0.328,0.485,0.330,0.361,0.396,0.675,0.846,0.792,0.806,0.655,0.906,1.000
q171,0.299,0.176,0.130,0.054,0.369,0.086,0.063,0.219,0.212,0.283,0.267,0.042
q172,0.407,0.518,0.440,0.443,0.457,0.574,0.495,0.694,0.720,0.598,0.748,0.489
q173,0.466,0.327,0.463,0.442,0.525,0.804,0.563,0.748,0.620,0.561,0.509,0.986
q174,0.509,0.503,0.454,0.411,0.608,0.972,0.759,0.709,0.731,0.684,0.720,0.602
q175,0.327,0.309,0.310,0.403,0.568,0.209,0.559,0.524,0.561,0.535,0.681,0.555
q176,0.672,0.787,0.591,0.648,0.885,0.442,0.681,0.978,0.919,0.793,0.921,0.836
q177,0.653,0.560,0.573,0.318,0.448,0.565,0.477,0.630,0.724,0.694,0.730,0.583
q178,0.904,0.670,0.875,0.736,0.849,1.000,0.877,1.000,1.000,0.960,1.000,1.000
q179,0.287,0.296,0.293,0.407,0.497,0.645,0.578,0.558,0.476,0.466,0.451,0.512
q180,0.300,0.254,0.248,0.199,0.409,0.694,0.277,0.381,0.465,0.435,0.491,0.766
q181,0.405,0.497,0.462,0.339,0.482,0.361,0.444,0.545,0.433,0.513,0.519,0.397
q182,0.296,0.243,0.283,0.204,0.488,0.345,0.461,0.383,0.405,0.476,0.614,0.458
q183,0.527,0.493,0.451,0.436,0.527,0.028,0.353,0.215,0.405,0.520,0.474,0.359
q184,0.452,0.481,0.399,0.310,0.571,0.580,0.375,0.655,0.639,0.633,0.749,1.000
q185,0.704,0.615,0.755,0.702,0.709,0.911,0.778,0.825,0.918,0.862,1.000,0.791
q186,0.533,0.691,0.522,0.512,0.743,0.811,0.373,0.586,0.597,0.668,0.713,0.561
q187,0.654,0.561,0.596,0.448,0.637,0.596,0.549,0.673,0.749,0.652,0.724,1.000
q188,0.535,0.635,0.523,0.450,0.683,0.637,0.510,0.558,0.682,0.645,0.610,0.598
q189,0.520,0.411,0.483,0.526,0.616,0.355,0.658,0.732,0.798,0.606,0.637,1.000
q190,0.447,0.358,0.443,0.299,0.447,0.486,0.360,0.448,0.476,0.534,0.609,0.925
q191,0.683,0.691,0.661,0.649,0.586,0.578,0.878,0.683,0.829,0.802,0.867,0.758
q192,0.506,0.411,0.362,0.269,0.525,0.405,0.459,0.500,0.515,0.569,0.582,0.417
q193,0.486,0.418,0.420,0.466,0.602,0.413,0.624,0.533,0.505,0.630,0.743,0.968
q194,0.590,0.522,0.565,0.378,0.545,0.189,0.470,0.621,0.656,0.635,0.749,0.561
q195,0.453,0.492,0.428,0.365,0.471,0.254,0.475,0.578,0.667,0.596,0.715,0.560
q196,0.412,0.338,0.472,0.467,0.497,0.016,0.211,0.547,0.582,0.496,0.360,0.427
q197,0.569,0.776,0.539,0.588,0.400,0.579,0.359,0.563,0.625,0.540,0.608,0.383
q198,0.000,0.078,0.000,0.000,0.109,0.134,0.218,0.218,0.321,0.152,0.273,0.629
q199,0.242,0.233,0.180,0.226,0.206,0.189,0.436,0.262,0.329,0.319,0.396,0.887
q200,0.367,0.316,0.298,0.308,0.525,0.388,0.354,0.400,0.480,0.461,0.443,0.251
