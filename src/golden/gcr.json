{"limits":{"shortest":0,"longest":2},"rate":{"data_bits":4,"word_bits":5},"encoder":{"states":[{"zeros":{"fewest":0,"most":1},"words":[9,30,29,27,26,25,23,22,21,19,18,15,14,13,11,10],"next":[0,0,0,0,0,0,0,0,0,0,0,0,0,0,0,0]}]},"decoder":{"codewords":[9,10,11,13,14,15,18,19,21,22,23,25,26,27,29,30],"behind":[],"ahead":[],"output":[[[0,15,14,13,12,11,10,9,8,7,6,5,4,3,2,1]]]}}
