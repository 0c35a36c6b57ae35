122491224889122224489222448892449111244449122491224889122224489222448892449111244449122491224889
122224489222448892449111244449122491224889122224489222448892449111244449122491224889122224489222
448892449111244449122491224889122224489222448892449111244449122491224889122224489222448892449111
244449122491224889122224489222448892449111244449122400000000000000000000000000000000000000000000
000000000000000000000000000000000000000000000000000000000000000000000000000000000000000000000000
000000000000000000000000000000000000000000000000000000000000000000000000000000000000000000000000
000000000000000000000000249222449124892244891112248889248912488911222249122224444911249124488892
488911244448891249225154a40a15050814a50821220954a54251554a20a52a41154a50a41255240a41215554a54855
215015054241214554a50841041554a51050554a40a55220a55150954a14850554a55250a50954a50841554a20a52a54
214554a5124125125050442252aaa8524492224491248922448911122488892489124889112222491222244449112491
24488892488911244448891249154a54850851241214554a55055254852150954a20854220a52954a51050820a52a542
51040554a55041241050815041154a54220950954a55251040954a20854220a52954a51050554a512412148148552408
4115152a8482508212150145548aa8822aa2a55244489248891112249124491122448891244889222444491224489122
448912244891222488922448912224489122492244922224444889222489224488922444922488922448912244891224
48912244889222489122448891224489220a15021250a1415152a54aa914208845248892222444489244492224922222
48924489248889111249248922449124912244489111244444889222489111
