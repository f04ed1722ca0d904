old name,revised name,in part
Aurocarabus regalis,Aurocarabus borealis,yes
Aurocarabus regalis,Aurocarabus insulanus,yes
Ramicornis grandis,Cervonyx grandis,
Punctella maculosa,Punctella rubra,
Glandirhinus quercus,Glandirhinus montanus,yes
Glandirhinus salicis,Glandirhinus montanus,yes
Glandirhinus salicis,Glandirhinus quercus,yes
Noctilampra vesper,Noctilampra palustris,yes
Filicera elegans,Filicera cryptica,yes
