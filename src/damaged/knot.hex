249222449124892244891112248889248912488911222249122224444911249124488892488911244448891249248a52
a41154a20854215041154a55015050852241154a50510442420a48524492224491248922448911122488892489124889
11222249122224444911249124488892488911244448891249251554a24250851040a55214150954a55251040954a208
55124a249090a95244922244912489224489111224888924891248891122224912222444491124912448889248891124
4448891249214554a52251050820a255241020a41215554a20a52a41154a522510504944529022449244922244912489
2244891112248889248912488911222249122224444911249124488892488911244448891249220954a20855214554a5
2a55215051241240954a55220954aa51020a854812444892488911122491244911224488912448892224444912244891
224489122448912224491124448922444892224922449222244448892224892244889224449224889224489122448912
2448912244889124449112248911224889255250a5095152a4a495120aa4552488922224444892444922249222224892
4489248889111249248922449124912244489111244444889222489111
