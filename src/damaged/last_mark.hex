55252a552a5294929524aa94aa4a4a4955292524a92aa54a4955252549292955ca6feb4fa9b6af5be7a9b6ed9bb7a9ba
af7ea776aa9b24caee4a954aa929252a952a4a529295292a4a495294a5294a5294a5290000000000000000aa94aa4949
292a4a9529495292a95254a5294a5294a5294a529494a5494a92a525de6f6b777d4d529524a494aa4aa4aa924a954a55
4929255554a94a95529494a495249495254a49
