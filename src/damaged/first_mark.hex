122491224889122224489222448892449111244449122491224889122224489222448892449111244449122491224889
122224489222448892449111244449122491224889122224489222448892449111244449122491224889122224489222
448892449111244449122491224889122224489222448892449111244449122491224889122224489222448892449111
244449122491224889122224489222448892449111244449122491224889122224489222448892449111244449122491
224889122224489222448892449111244449122491224889122224489222448892449111244449122491224889122224
489222448892449111244449122491224889122224489222448892449111244449122491224889122224489222448892
449111244449122491220000000000000000000000000000000000000000000000000000000000000000000000000000
000000000000000000248a52a41154a50a41255240a41215554a41251040a41240a8551414a944124492224491248922
44891112248889248912488911222249122224444911249124488892488911244448891249154a54251554a55154a40a
15050814a50821220950954a2054aa409120825244922244912489224489111224888924891248891122224912222444
4911249124488892488911244448891249252a54254852954a20a50850852154a20a52a41154a41054252228a5245552
444892488911122491244911224488912448892224444912244891224489122448911244491224489112244891244922
449222244448892224892244889224449224889224489122448912244891224449112448912244489122449121501482
0954a51255215052154a20a5085055152a44a552242a5052449222244448924449222492222248924489248889111249
248922449124912244489111244444889222489111
