249222449124892244891112248889248912488911222249122224444911249124488892488911244448891249248a52
a15041241154a14820a15055214154a55014220a412290a1202892124492224491248922448911122488892489124889
11222249122224444911249124488892488911244448891249214554a41050850a50a50820554a20a52a54214554a512
412a554901254a9244489248891112249124491122448891244889222444491224489122448912244891222448922244
911244889224492244922224444889222489224488922444922488922448912244891224489122448891224889124449
1222489125125055152a8248540841425244922224444892444922249222224892448924888911124924892244912491
2244489111244444889222489111000000
