language,big,bird,black,blood,bone,dog,eat,fire,fish,good,green
English,big,bird,black,blood,bone,dog,ed,fire,pisk,good,green
German,groot,fugl,swart,blood,bone,kwon,ed,fire,pisk,good,green
French,grandis,avis,niger,sanguis,ost,kwon,manducare,focus,pisk,bonus,viridis
Italian,grandis,avis,niger,sanguis,ost,kwon,manducare,focus,pisk,bonus,viridis
Gaulish,?,?,?,?,?,kwon,?,?,?,?,?
Basque,handi,txori,beltz,odol,hezur,txakur,jan,su,arrain,on,orlegi
