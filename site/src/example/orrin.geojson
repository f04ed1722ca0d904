{"type":"FeatureCollection","features":[
{"type":"Feature","properties":{"name":"Gannet Head"},"geometry":{"type":"Polygon","coordinates":[[[-20.647,0.91],[-20.66,0.922],[-20.668,0.928],[-20.674,0.931],[-20.679,0.936],[-20.684,0.945],[-20.689,0.957],[-20.695,0.968],[-20.708,0.969],[-20.718,0.97],[-20.73,0.969],[-20.746,0.969],[-20.759,0.969],[-20.77,0.971],[-20.782,0.974],[-20.79,0.978],[-20.793,0.983],[-20.801,0.987],[-20.813,0.99],[-20.825,0.99],[-20.837,0.989],[-20.853,0.987],[-20.857,0.972],[-20.854,0.955],[-20.852,0.941],[-20.854,0.928],[-20.855,0.91],[-20.858,0.893],[-20.865,0.883],[-20.873,0.874],[-20.875,0.861],[-20.868,0.854],[-20.863,0.854],[-20.857,0.852],[-20.851,0.846],[-20.849,0.844],[-20.849,0.84],[-20.844,0.828],[-20.835,0.816],[-20.827,0.808],[-20.821,0.797],[-20.811,0.794],[-20.801,0.79],[-20.79,0.785],[-20.782,0.78],[-20.775,0.776],[-20.762,0.771],[-20.746,0.768],[-20.732,0.766],[-20.718,0.765],[-20.705,0.764],[-20.696,0.762],[-20.693,0.759],[-20.687,0.756],[-20.678,0.754],[-20.669,0.753],[-20.666,0.756],[-20.667,0.769],[-20.667,0.782],[-20.664,0.794],[-20.663,0.803],[-20.665,0.813],[-20.665,0.821],[-20.664,0.826],[-20.666,0.831],[-20.665,0.838],[-20.659,0.845],[-20.653,0.854],[-20.648,0.866],[-20.64,0.881],[-20.635,0.896],[-20.647,0.91]]]}},
{"type":"Feature","properties":{"name":"North Fells"},"geometry":{"type":"Polygon","coordinates":[[[-20.412,0.899],[-20.423,0.905],[-20.432,0.912],[-20.442,0.92],[-20.453,0.929],[-20.465,0.935],[-20.476,0.935],[-20.485,0.934],[-20.497,0.938],[-20.514,0.949],[-20.531,0.949],[-20.544,0.947],[-20.556,0.945],[-20.568,0.941],[-20.577,0.935],[-20.586,0.929],[-20.599,0.922],[-20.608,0.915],[-20.611,0.909],[-20.616,0.904],[-20.621,0.9],[-20.625,0.898],[-20.635,0.896],[-20.64,0.881],[-20.648,0.866],[-20.653,0.854],[-20.659,0.845],[-20.665,0.838],[-20.666,0.831],[-20.664,0.826],[-20.665,0.821],[-20.665,0.813],[-20.663,0.803],[-20.664,0.794],[-20.667,0.782],[-20.667,0.769],[-20.666,0.756],[-20.653,0.758],[-20.637,0.76],[-20.625,0.763],[-20.615,0.764],[-20.601,0.764],[-20.585,0.761],[-20.573,0.758],[-20.558,0.755],[-20.542,0.753],[-20.531,0.754],[-20.522,0.755],[-20.51,0.757],[-20.497,0.757],[-20.486,0.754],[-20.474,0.751],[-20.46,0.747],[-20.452,0.745],[-20.448,0.745],[-20.44,0.747],[-20.43,0.749],[-20.421,0.749],[-20.406,0.747],[-20.388,0.742],[-20.385,0.743],[-20.384,0.762],[-20.38,0.776],[-20.376,0.785],[-20.377,0.795],[-20.378,0.804],[-20.378,0.809],[-20.384,0.818],[-20.392,0.832],[-20.396,0.845],[-20.401,0.858],[-20.405,0.874],[-20.403,0.887],[-20.4,0.895],[-20.412,0.899]]]}},
{"type":"Feature","properties":{"name":"Skerry Coast"},"geometry":{"type":"Polygon","coordinates":[[[-20.223,0.722],[-20.213,0.734],[-20.206,0.749],[-20.193,0.765],[-20.178,0.777],[-20.169,0.785],[-20.167,0.793],[-20.165,0.805],[-20.161,0.818],[-20.16,0.828],[-20.17,0.832],[-20.177,0.841],[-20.18,0.856],[-20.184,0.867],[-20.186,0.879],[-20.182,0.898],[-20.18,0.912],[-20.182,0.917],[-20.195,0.913],[-20.205,0.91],[-20.21,0.91],[-20.212,0.913],[-20.216,0.917],[-20.225,0.922],[-20.234,0.928],[-20.245,0.931],[-20.259,0.932],[-20.274,0.931],[-20.284,0.936],[-20.29,0.945],[-20.296,0.943],[-20.308,0.941],[-20.318,0.94],[-20.328,0.938],[-20.342,0.936],[-20.354,0.932],[-20.361,0.927],[-20.368,0.921],[-20.377,0.914],[-20.385,0.907],[-20.391,0.901],[-20.4,0.895],[-20.403,0.887],[-20.405,0.874],[-20.401,0.858],[-20.396,0.845],[-20.392,0.832],[-20.384,0.818],[-20.378,0.809],[-20.378,0.804],[-20.377,0.795],[-20.376,0.785],[-20.38,0.776],[-20.384,0.762],[-20.385,0.743],[-20.372,0.738],[-20.363,0.733],[-20.353,0.73],[-20.346,0.73],[-20.342,0.731],[-20.334,0.731],[-20.323,0.729],[-20.315,0.724],[-20.31,0.717],[-20.301,0.709],[-20.294,0.702],[-20.289,0.699],[-20.28,0.699],[-20.268,0.702],[-20.257,0.707],[-20.249,0.71],[-20.238,0.711],[-20.223,0.722]]]}},
{"type":"Feature","properties":{"name":"Westmoor"},"geometry":{"type":"Polygon","coordinates":[[[-20.828,0.786],[-20.832,0.774],[-20.834,0.766],[-20.836,0.759],[-20.839,0.753],[-20.845,0.744],[-20.853,0.734],[-20.863,0.725],[-20.876,0.718],[-20.89,0.713],[-20.901,0.707],[-20.91,0.691],[-20.918,0.676],[-20.92,0.667],[-20.92,0.652],[-20.922,0.635],[-20.922,0.625],[-20.922,0.612],[-20.918,0.602],[-20.913,0.595],[-20.902,0.592],[-20.887,0.585],[-20.875,0.574],[-20.866,0.564],[-20.858,0.557],[-20.847,0.55],[-20.835,0.54],[-20.821,0.529],[-20.807,0.524],[-20.793,0.522],[-20.781,0.523],[-20.776,0.524],[-20.772,0.526],[-20.763,0.528],[-20.752,0.531],[-20.743,0.535],[-20.733,0.539],[-20.721,0.545],[-20.714,0.55],[-20.708,0.556],[-20.696,0.562],[-20.681,0.569],[-20.667,0.575],[-20.665,0.586],[-20.669,0.601],[-20.674,0.616],[-20.675,0.628],[-20.677,0.643],[-20.679,0.659],[-20.675,0.672],[-20.669,0.685],[-20.668,0.699],[-20.666,0.71],[-20.663,0.719],[-20.666,0.73],[-20.669,0.743],[-20.669,0.753],[-20.678,0.754],[-20.687,0.756],[-20.693,0.759],[-20.696,0.762],[-20.705,0.764],[-20.718,0.765],[-20.732,0.766],[-20.746,0.768],[-20.762,0.771],[-20.775,0.776],[-20.782,0.78],[-20.79,0.785],[-20.801,0.79],[-20.811,0.794],[-20.821,0.797],[-20.828,0.786]]]}},
{"type":"Feature","properties":{"name":"High Tarn"},"geometry":{"type":"Polygon","coordinates":[[[-20.659,0.571],[-20.648,0.564],[-20.636,0.556],[-20.625,0.552],[-20.618,0.548],[-20.613,0.544],[-20.606,0.539],[-20.598,0.533],[-20.592,0.528],[-20.587,0.522],[-20.58,0.516],[-20.569,0.513],[-20.56,0.518],[-20.556,0.524],[-20.549,0.529],[-20.538,0.535],[-20.527,0.541],[-20.515,0.546],[-20.499,0.551],[-20.487,0.556],[-20.48,0.561],[-20.468,0.565],[-20.455,0.569],[-20.446,0.573],[-20.437,0.578],[-20.434,0.592],[-20.43,0.605],[-20.429,0.62],[-20.434,0.634],[-20.437,0.644],[-20.437,0.653],[-20.438,0.664],[-20.436,0.674],[-20.426,0.683],[-20.417,0.695],[-20.409,0.711],[-20.397,0.726],[-20.388,0.742],[-20.406,0.747],[-20.421,0.749],[-20.43,0.749],[-20.44,0.747],[-20.448,0.745],[-20.452,0.745],[-20.46,0.747],[-20.474,0.751],[-20.486,0.754],[-20.497,0.757],[-20.51,0.757],[-20.522,0.755],[-20.531,0.754],[-20.542,0.753],[-20.558,0.755],[-20.573,0.758],[-20.585,0.761],[-20.601,0.764],[-20.615,0.764],[-20.625,0.763],[-20.637,0.76],[-20.653,0.758],[-20.666,0.756],[-20.669,0.753],[-20.669,0.743],[-20.666,0.73],[-20.663,0.719],[-20.666,0.71],[-20.668,0.699],[-20.669,0.685],[-20.675,0.672],[-20.679,0.659],[-20.677,0.643],[-20.675,0.628],[-20.674,0.616],[-20.669,0.601],[-20.665,0.586],[-20.667,0.575],[-20.659,0.571]]]}},
{"type":"Feature","properties":{"name":"Eastwood"},"geometry":{"type":"Polygon","coordinates":[[[-20.328,0.489],[-20.317,0.489],[-20.306,0.489],[-20.293,0.491],[-20.283,0.494],[-20.272,0.499],[-20.256,0.505],[-20.243,0.512],[-20.235,0.519],[-20.227,0.526],[-20.22,0.532],[-20.214,0.538],[-20.203,0.542],[-20.199,0.552],[-20.197,0.561],[-20.195,0.575],[-20.189,0.588],[-20.183,0.594],[-20.181,0.6],[-20.184,0.61],[-20.188,0.618],[-20.197,0.625],[-20.207,0.639],[-20.212,0.652],[-20.214,0.655],[-20.218,0.656],[-20.224,0.663],[-20.227,0.668],[-20.232,0.675],[-20.237,0.693],[-20.238,0.711],[-20.249,0.71],[-20.257,0.707],[-20.268,0.702],[-20.28,0.699],[-20.289,0.699],[-20.294,0.702],[-20.301,0.709],[-20.31,0.717],[-20.315,0.724],[-20.323,0.729],[-20.334,0.731],[-20.342,0.731],[-20.346,0.73],[-20.353,0.73],[-20.363,0.733],[-20.372,0.738],[-20.385,0.743],[-20.388,0.742],[-20.397,0.726],[-20.409,0.711],[-20.417,0.695],[-20.426,0.683],[-20.436,0.674],[-20.438,0.664],[-20.437,0.653],[-20.437,0.644],[-20.434,0.634],[-20.429,0.62],[-20.43,0.605],[-20.434,0.592],[-20.437,0.578],[-20.432,0.566],[-20.429,0.56],[-20.426,0.558],[-20.419,0.553],[-20.411,0.545],[-20.406,0.535],[-20.401,0.526],[-20.395,0.517],[-20.385,0.51],[-20.372,0.505],[-20.358,0.5],[-20.343,0.489],[-20.328,0.489]]]}},
{"type":"Feature","properties":{"name":"Alder Vale"},"geometry":{"type":"Polygon","coordinates":[[[-20.796,0.516],[-20.796,0.505],[-20.797,0.499],[-20.8,0.493],[-20.799,0.48],[-20.793,0.467],[-20.789,0.459],[-20.786,0.447],[-20.78,0.433],[-20.778,0.424],[-20.773,0.418],[-20.77,0.407],[-20.763,0.393],[-20.755,0.386],[-20.746,0.381],[-20.738,0.375],[-20.732,0.368],[-20.727,0.365],[-20.725,0.362],[-20.723,0.353],[-20.718,0.342],[-20.707,0.334],[-20.698,0.339],[-20.692,0.343],[-20.681,0.348],[-20.667,0.353],[-20.656,0.358],[-20.648,0.363],[-20.64,0.368],[-20.635,0.373],[-20.632,0.378],[-20.622,0.382],[-20.607,0.387],[-20.595,0.392],[-20.581,0.397],[-20.567,0.403],[-20.561,0.413],[-20.558,0.425],[-20.555,0.438],[-20.555,0.45],[-20.561,0.46],[-20.564,0.471],[-20.564,0.482],[-20.567,0.489],[-20.568,0.495],[-20.566,0.503],[-20.567,0.508],[-20.569,0.513],[-20.58,0.516],[-20.587,0.522],[-20.592,0.528],[-20.598,0.533],[-20.606,0.539],[-20.613,0.544],[-20.618,0.548],[-20.625,0.552],[-20.636,0.556],[-20.648,0.564],[-20.659,0.571],[-20.667,0.575],[-20.681,0.569],[-20.696,0.562],[-20.708,0.556],[-20.714,0.55],[-20.721,0.545],[-20.733,0.539],[-20.743,0.535],[-20.752,0.531],[-20.763,0.528],[-20.772,0.526],[-20.776,0.524],[-20.781,0.523],[-20.793,0.522],[-20.796,0.516]]]}},
{"type":"Feature","properties":{"name":"Midmarsh"},"geometry":{"type":"Polygon","coordinates":[[[-20.564,0.395],[-20.561,0.387],[-20.552,0.381],[-20.537,0.375],[-20.523,0.368],[-20.513,0.362],[-20.507,0.357],[-20.498,0.353],[-20.485,0.348],[-20.476,0.351],[-20.472,0.353],[-20.465,0.355],[-20.454,0.357],[-20.442,0.359],[-20.429,0.36],[-20.413,0.363],[-20.4,0.365],[-20.392,0.368],[-20.381,0.371],[-20.365,0.375],[-20.351,0.379],[-20.337,0.383],[-20.33,0.393],[-20.328,0.404],[-20.328,0.417],[-20.326,0.428],[-20.328,0.437],[-20.333,0.448],[-20.336,0.46],[-20.337,0.469],[-20.341,0.478],[-20.343,0.489],[-20.358,0.5],[-20.372,0.505],[-20.385,0.51],[-20.395,0.517],[-20.401,0.526],[-20.406,0.535],[-20.411,0.545],[-20.419,0.553],[-20.426,0.558],[-20.429,0.56],[-20.432,0.566],[-20.437,0.578],[-20.446,0.573],[-20.455,0.569],[-20.468,0.565],[-20.48,0.561],[-20.487,0.556],[-20.499,0.551],[-20.515,0.546],[-20.527,0.541],[-20.538,0.535],[-20.549,0.529],[-20.556,0.524],[-20.56,0.518],[-20.569,0.513],[-20.567,0.508],[-20.566,0.503],[-20.568,0.495],[-20.567,0.489],[-20.564,0.482],[-20.564,0.471],[-20.561,0.46],[-20.555,0.45],[-20.555,0.438],[-20.558,0.425],[-20.561,0.413],[-20.567,0.403],[-20.564,0.395]]]}},
{"type":"Feature","properties":{"name":"Saltings"},"geometry":{"type":"Polygon","coordinates":[[[-20.329,0.372],[-20.32,0.359],[-20.312,0.348],[-20.307,0.339],[-20.3,0.329],[-20.291,0.32],[-20.282,0.312],[-20.277,0.304],[-20.271,0.305],[-20.266,0.307],[-20.255,0.309],[-20.245,0.312],[-20.24,0.316],[-20.233,0.321],[-20.222,0.326],[-20.212,0.332],[-20.201,0.337],[-20.184,0.341],[-20.169,0.345],[-20.16,0.347],[-20.152,0.348],[-20.143,0.35],[-20.137,0.351],[-20.134,0.365],[-20.134,0.376],[-20.133,0.393],[-20.128,0.413],[-20.124,0.425],[-20.12,0.438],[-20.111,0.454],[-20.106,0.464],[-20.11,0.47],[-20.117,0.484],[-20.125,0.501],[-20.137,0.51],[-20.149,0.516],[-20.157,0.522],[-20.162,0.522],[-20.172,0.521],[-20.188,0.53],[-20.203,0.542],[-20.214,0.538],[-20.22,0.532],[-20.227,0.526],[-20.235,0.519],[-20.243,0.512],[-20.256,0.505],[-20.272,0.499],[-20.283,0.494],[-20.293,0.491],[-20.306,0.489],[-20.317,0.489],[-20.328,0.489],[-20.343,0.489],[-20.341,0.478],[-20.337,0.469],[-20.336,0.46],[-20.333,0.448],[-20.328,0.437],[-20.326,0.428],[-20.328,0.417],[-20.328,0.404],[-20.33,0.393],[-20.337,0.383],[-20.329,0.372]]]}},
{"type":"Feature","properties":{"name":"South Downs"},"geometry":{"type":"Polygon","coordinates":[[[-20.75,0.186],[-20.742,0.185],[-20.736,0.186],[-20.729,0.183],[-20.719,0.177],[-20.705,0.173],[-20.69,0.17],[-20.675,0.166],[-20.66,0.16],[-20.648,0.156],[-20.639,0.154],[-20.628,0.148],[-20.614,0.138],[-20.596,0.128],[-20.577,0.122],[-20.565,0.13],[-20.558,0.139],[-20.552,0.148],[-20.547,0.156],[-20.545,0.163],[-20.54,0.17],[-20.53,0.175],[-20.521,0.18],[-20.516,0.183],[-20.508,0.186],[-20.497,0.189],[-20.489,0.192],[-20.489,0.202],[-20.492,0.213],[-20.492,0.224],[-20.488,0.239],[-20.485,0.255],[-20.481,0.271],[-20.475,0.286],[-20.472,0.302],[-20.475,0.316],[-20.478,0.327],[-20.48,0.338],[-20.485,0.348],[-20.498,0.353],[-20.507,0.357],[-20.513,0.362],[-20.523,0.368],[-20.537,0.375],[-20.552,0.381],[-20.561,0.387],[-20.564,0.395],[-20.567,0.403],[-20.581,0.397],[-20.595,0.392],[-20.607,0.387],[-20.622,0.382],[-20.632,0.378],[-20.635,0.373],[-20.64,0.368],[-20.648,0.363],[-20.656,0.358],[-20.667,0.353],[-20.681,0.348],[-20.692,0.343],[-20.698,0.339],[-20.707,0.334],[-20.708,0.325],[-20.714,0.309],[-20.72,0.292],[-20.724,0.279],[-20.731,0.266],[-20.74,0.247],[-20.746,0.231],[-20.749,0.22],[-20.755,0.208],[-20.759,0.194],[-20.75,0.186]]]}},
{"type":"Feature","properties":{"name":"Ember Dunes"},"geometry":{"type":"Polygon","coordinates":[[[-20.79,0.423],[-20.799,0.421],[-20.806,0.42],[-20.817,0.419],[-20.83,0.418],[-20.839,0.417],[-20.846,0.416],[-20.856,0.415],[-20.865,0.413],[-20.875,0.412],[-20.892,0.41],[-20.912,0.407],[-20.927,0.402],[-20.94,0.397],[-20.953,0.391],[-20.962,0.384],[-20.959,0.374],[-20.957,0.368],[-20.955,0.356],[-20.948,0.334],[-20.943,0.317],[-20.943,0.306],[-20.941,0.291],[-20.937,0.277],[-20.934,0.273],[-20.932,0.267],[-20.928,0.253],[-20.925,0.244],[-20.928,0.237],[-20.932,0.225],[-20.924,0.222],[-20.915,0.223],[-20.91,0.225],[-20.904,0.225],[-20.894,0.219],[-20.884,0.208],[-20.876,0.196],[-20.868,0.186],[-20.856,0.182],[-20.845,0.181],[-20.837,0.179],[-20.825,0.171],[-20.816,0.176],[-20.808,0.179],[-20.798,0.181],[-20.785,0.182],[-20.774,0.184],[-20.769,0.186],[-20.766,0.189],[-20.759,0.194],[-20.755,0.208],[-20.749,0.22],[-20.746,0.231],[-20.74,0.247],[-20.731,0.266],[-20.724,0.279],[-20.72,0.292],[-20.714,0.309],[-20.708,0.325],[-20.707,0.334],[-20.718,0.342],[-20.723,0.353],[-20.725,0.362],[-20.727,0.365],[-20.732,0.368],[-20.738,0.375],[-20.746,0.381],[-20.755,0.386],[-20.763,0.393],[-20.77,0.407],[-20.773,0.418],[-20.778,0.424],[-20.79,0.423]]]}},
{"type":"Feature","properties":{"name":"Little Orrin"},"geometry":{"type":"Polygon","coordinates":[[[-20.267,0.09],[-20.249,0.094],[-20.234,0.097],[-20.224,0.1],[-20.211,0.102],[-20.197,0.104],[-20.186,0.104],[-20.171,0.104],[-20.153,0.103],[-20.14,0.102],[-20.132,0.1],[-20.122,0.098],[-20.115,0.095],[-20.109,0.091],[-20.097,0.087],[-20.096,0.107],[-20.09,0.127],[-20.088,0.139],[-20.091,0.151],[-20.092,0.165],[-20.095,0.171],[-20.101,0.175],[-20.104,0.185],[-20.105,0.193],[-20.111,0.198],[-20.117,0.208],[-20.121,0.22],[-20.133,0.218],[-20.151,0.215],[-20.169,0.211],[-20.183,0.208],[-20.198,0.205],[-20.21,0.203],[-20.215,0.201],[-20.22,0.2],[-20.23,0.199],[-20.239,0.197],[-20.247,0.195],[-20.259,0.192],[-20.269,0.19],[-20.276,0.187],[-20.286,0.185],[-20.301,0.184],[-20.314,0.184],[-20.308,0.174],[-20.301,0.168],[-20.297,0.16],[-20.294,0.151],[-20.29,0.144],[-20.291,0.136],[-20.292,0.126],[-20.288,0.116],[-20.283,0.108],[-20.282,0.098],[-20.28,0.086],[-20.267,0.09]]]}}
]}
