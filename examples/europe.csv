language,big,bird,black,blood,bone,dog,eat,fire,fish,good,green,hand,head,leaf,meat,moon,mouth,rain,tooth,tree,two,water,white
Greek,megalos,pouli,mavros,aima,kokkalo,skylos,troo,fotia,psari,kalos,prasinos,cheri,kefali,folium,kreas,fengari,stoma,vrochi,dont,?,dwo,nero,aspros
Irish,mor,etn,dub,fuil,cnamh,madra/kwon,ith,tan,pisk,mat,glas,lam,penn,duille,feoil,gealach,beal,baisteach,fiacail,crann,dwo,wodr,ban
Welsh,mor,etn,dub,gwaed,ost,kwon,bwyta,tan,?,da,?,lam,penn,duille,cig,lloer,ceg,glaw,dont,coeden,dwo,dubro,gwyn
Breton,mor,etn/labous,dub,gwaed,ost,kwon,debri,tan,?,mat,?,dorn,penn,duille,cig,lloer,genou,glaw,dont,gwez,dwo,dubro,gwyn
French,grandis,avis,niger,sanguis,ost,kwon,manducare,focus,pisk,bonus,viridis,manus,testa,folium,viande,luna,bucca,pluvia,dont,arbor,dwo,aqua,blanc
Italian,grandis,avis,niger,sanguis,ost,kwon,manducare,focus,pisk,bonus,viridis,manus,testa,folium,caro,luna,bucca,pluvia,dont,arbor,dwo,aqua,blanc
Spanish,grandis,passer/avis,niger,sanguis,ost,perro,ed,focus,pisk,bonus,viridis,manus,caput,folium,caro,luna,bucca,pluvia,dont,arbor,dwo,aqua,blanc
Romanian,mare,passer,niger,sanguis,ost,kwon,manducare,focus,pisk,bonus,viridis,manus,caput,folium,caro,luna,gura,pluvia,dont,arbor,dwo,aqua,albus
English,big,bird,black,blood,bone,dog,ed,fire,pisk,good,green,hand,caput,leaf,meat,mens,mouth,rain,dont,deru,dwo,wodr,white
German,groot,fugl,swart,blood,bone,kwon,ed,fire,pisk,good,green,hand,kopf,blad,fleisch,mens,mouth,rain,dont,baum,dwo,wodr,white
Dutch,groot,fugl,swart,blood,bone,kwon,ed,fire,pisk,good,green,hand,caput,blad,fleisch,mens,mouth,rain,dont,baum,dwo,wodr,white
Swedish,stor,fugl,swart,blood,bone,kwon,ed,eld,pisk,good,green,hand,caput,blad/leaf,kjot,mens,mouth,rain,dont,deru,dwo,wodr,white
Icelandic,stor,fugl,swart,blood,bone,kwon,borda/ed,eld,pisk,good,green,hand,caput,leaf,kjot,mens,mouth,rain,dont,deru,dwo,wodr,white
Lithuanian,didelis,put,juodas,kreuh,kaulas,kwon,valgyti,ugnis,zuvis,geras,zel,ranka,galva,lapas,mems,mens,burna,lietus,dont,medis,dwo,wodr,bhel
Latvian,liels,put,melns,asinis,kaulas,kwon,ed,ugnis,zuvis,labs,zel,ranka,galva,lapas,gala,mens,mute,lietus,zob,koks,dwo,wodr,bhel
Russian,bolshoj,put,cern,kreuh,kost,sobaka/pes,ed,ugnis,ryba,xoroshij,zel,ranka,galva,list,mems,luna,rot,dozd,zob,deru,dwo,wodr,bhel
Polish,duzy,put,cern,kreuh,kost,pes,ed,ugnis,ryba,dobr,zel,ranka,galva,list,mems,ksiezyc,usta,dozd,zob,deru,dwo,wodr,bhel
Czech,velky,put,cern,kreuh,kost,pes,ed,ugnis,ryba,dobr,zel,ranka,galva,list,mems,mens,usta,dozd,zob,strom,dwo,wodr,bhel
