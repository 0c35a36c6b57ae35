{"limits":{"shortest":1,"longest":7},"rate":{"data_bits":2,"word_bits":3},"encoder":{"states":[{"zeros":{"fewest":0,"most":3},"words":[0,1,1,0],"next":[3,0,1,2]},{"zeros":{"fewest":0,"most":0},"words":[2,0,2,2],"next":[3,0,2,0]},{"zeros":{"fewest":1,"most":6},"words":[2,4,2,2],"next":[3,0,2,0]},{"zeros":{"fewest":1,"most":6},"words":[4,5,5,4],"next":[3,0,1,2]}]},"decoder":{"codewords":[0,1,2,4,5],"behind":[],"ahead":[[[0,1,2,3,4]],[[0,1,2,3,4],[0,1,2,3,4],[1,1,2,4,4],[1,0,2,4,0],[1,0,2,4,0]]],"output":[[[0,2,0,1,2],[1,1,3,1,1],[3,2,2,3,2],[3,1,2,3,1],[0,1,0,0,1]]]}}
