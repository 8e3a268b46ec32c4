language,dog,moon
Greek,kwon,mens
English,dog,mens
French,kwon,luna
Italian,kwon,luna
Russian,sobaka,luna
Czech,pes,mens
