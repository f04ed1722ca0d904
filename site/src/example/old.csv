name,author,range
Aurocarabus regalis,"Thorne, 1841",Gannet Head; North Fells; Skerry Coast; Westmoor; High Tarn; Eastwood; Alder Vale; Midmarsh; South Downs; Little Orrin
Aurocarabus nitens,"Thorne, 1841",Ember Dunes; South Downs
Ramicornis grandis,"Pell, 1866",Eastwood; Alder Vale
Punctella rubra,"Ives, 1823",Alder Vale; Midmarsh; South Downs
Punctella maculosa,"Quill, 1902",Saltings; Eastwood
Glandirhinus quercus,"Pell, 1870",North Fells; High Tarn; Alder Vale; South Downs
Glandirhinus salicis,"Pell, 1870",Skerry Coast; Eastwood; Midmarsh; Saltings
Noctilampra vesper,"Ives, 1825",Westmoor; Alder Vale; South Downs; Midmarsh; Saltings
Undinectes lacustris,"Thorne, 1850",High Tarn; Midmarsh
Filicera elegans,"Quill, 1899",Eastwood; Alder Vale; Westmoor
Filicera dubia,"Quill, 1911",Gannet Head
