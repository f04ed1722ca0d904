name,author,range,drawer
Aurocarabus regalis,"Thorne, 1841",Westmoor; High Tarn; Eastwood; Alder Vale; Midmarsh; South Downs,1
Aurocarabus borealis,"Okafor, 2026",Gannet Head; North Fells; Skerry Coast; High Tarn,2
Aurocarabus insulanus,"Okafor, 2026",Little Orrin,2
Aurocarabus nitens,"Thorne, 1841",Ember Dunes; South Downs,1
Cervonyx grandis,"(Pell, 1866)",Eastwood; Alder Vale,3
Cervonyx pumilus,"Lind, 2019",Little Orrin,3
Punctella rubra,"Ives, 1823",Alder Vale; Midmarsh; South Downs; Saltings; Eastwood,4
Glandirhinus montanus,"Lind, 2021",North Fells; High Tarn; Skerry Coast; Eastwood,5
Glandirhinus quercus,"Pell, 1870",Eastwood; Alder Vale; South Downs; Midmarsh; Saltings,5
Noctilampra vesper,"Ives, 1825",Westmoor; Alder Vale; South Downs,6
Noctilampra palustris,"Okafor & Lind, 2026",Alder Vale; Midmarsh; Saltings,9
Undinectes lacustris,"Thorne, 1850",High Tarn; Midmarsh,7
Filicera elegans,"Quill, 1899",Eastwood; Alder Vale; Westmoor,8
Filicera cryptica,"Okafor & Lind, 2026",,8
