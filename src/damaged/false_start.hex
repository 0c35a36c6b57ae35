249222449124892244891112248889248912488911222249122224444911249124488892488911244448891249228a41
255215554a44852248924889111224912449112244889124488922244449122448912244891224489112448912224491
224488922249224492222444488922248922448892244492248892244891224489122448912244491224488912448912
224889244841254850851040954a20a5525224115152a52a212a292a2924889222244448924449222492222248924489
248889111249248922449124912244489111244444889222489111
