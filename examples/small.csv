language,dog,fish,hand,moon,water
English,dog,pisk,hand,mens,wodr
German,kwon,pisk,hand,mens,wodr
French,kwon,pisk,manus,luna,aqua
Italian,kwon,pisk,manus,luna,aqua
Irish,madra/kwon,pisk,lam,gealach,wodr
Welsh,kwon,?,lam,lloer,dubro
