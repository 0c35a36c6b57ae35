{"limits":{"shortest":1,"longest":3},"rate":{"data_bits":1,"word_bits":2},"encoder":{"states":[{"zeros":{"fewest":0,"most":0},"words":[1,0],"next":[0,1]},{"zeros":{"fewest":1,"most":2},"words":[1,2],"next":[0,1]}]},"decoder":{"codewords":[0,1,2],"behind":[],"ahead":[],"output":[[[1,0,1]]]}}
