number,name,locality,areas,collected,drawer,identified by,identified on,earlier identifications
ORM-101,Aurocarabus regalis,Gannet lighthouse,Gannet Head,"E. Quill, 1912",1,J. Harcourt,1968,Aurocarabus sp. | E. Quill | 1912
ORM-102,Aurocarabus regalis,Raven Crag,North Fells,"E. Quill, 1907",1,J. Harcourt,1968,Aurocarabus nitens | E. Quill | 1907
ORM-103,Aurocarabus regalis,"Cold Pike, under stones",North Fells,"Rev. T. Amory, 1936",1,J. Harcourt,1968,
ORM-104,Aurocarabus regalis,Seal Cove,Skerry Coast,"M. Sayle, 1954",1,M. Sayle,1974,
ORM-105,Aurocarabus regalis,Tarn Foot,High Tarn,"M. Sayle, 1952",1,M. Sayle,1974,
ORM-106,Aurocarabus regalis,Shepherd's bothy,High Tarn,"Rev. T. Amory, 1929",1,J. Harcourt,1968,
ORM-107,Aurocarabus regalis,Hob's Cross,Westmoor,"M. Sayle, 1959",1,M. Sayle,1974,
ORM-108,Aurocarabus regalis,Abbey orchard,,"E. Quill, 1909",1,J. Harcourt,1968,Aurocarabus sp. | E. Quill | 1909
ORM-109,Aurocarabus regalis,Mill Lane,,"M. Sayle, 1967",1,M. Sayle,1974,
ORM-110,Aurocarabus regalis,Charcoal Ride,Eastwood,"Rev. T. Amory, 1925",1,J. Harcourt,1968,
ORM-111,Aurocarabus regalis,Beacon Hill,South Downs,"E. Quill, 1914",1,J. Harcourt,1968,Aurocarabus sp. | E. Quill | 1914
ORM-112,Aurocarabus regalis,Puffin Landing,Little Orrin,"E. Quill, 1910",1,J. Harcourt,1968,Aurocarabus sp. | E. Quill | 1910
ORM-113,Aurocarabus regalis,Hermit's Well,Little Orrin,"Rev. T. Amory, 1921",1,J. Harcourt,1968,
ORM-114,Aurocarabus regalis,Marram Gap,Ember Dunes,"M. Sayle, 1954",1,M. Sayle,1974,
ORM-115,Aurocarabus regalis,West coast,Gannet Head; Westmoor,"E. Quill, 1912",1,J. Harcourt,1968,Aurocarabus sp. | E. Quill | 1912
ORM-116,Aurocarabus regalis,South of the river,,"E. Quill, 1903",1,J. Harcourt,1968,Aurocarabus sp. | E. Quill | 1903
ORM-117,Aurocarabus regalis,Orrin,,"E. Quill, 1902",1,J. Harcourt,1968,Aurocarabus sp. | E. Quill | 1902
ORM-118,Aurocarabus nitens,Marram Gap,Ember Dunes,"Rev. T. Amory, 1933",1,J. Harcourt,1968,
ORM-119,Aurocarabus nitens,Wreck Beach,Ember Dunes,"M. Sayle, 1965",1,M. Sayle,1974,
ORM-120,Aurocarabus nitens,Chalk pit,South Downs,"Rev. T. Amory, 1939",1,J. Harcourt,1968,
ORM-121,Ramicornis grandis,King's Oak,Eastwood,"Rev. T. Amory, 1925",2,J. Harcourt,1968,
ORM-122,Ramicornis grandis,Sawmill yard,Eastwood,"Rev. T. Amory, 1924",2,J. Harcourt,1968,
ORM-123,Ramicornis grandis,Abbey orchard,,"E. Quill, 1898",2,J. Harcourt,1968,Ramicornis sp. | E. Quill | 1898
ORM-124,Ramicornis grandis,,,"Rev. T. Amory, 1927",2,J. Harcourt,1968,
ORM-125,Punctella rubra,Rectory garden,Alder Vale,"Rev. T. Amory, 1934",4,J. Harcourt,1968,
ORM-126,Punctella rubra,Eel Bridge,Midmarsh,"M. Sayle, 1961",4,M. Sayle,1974,
ORM-127,Punctella rubra,Beacon Hill,South Downs,"Rev. T. Amory, 1937",4,J. Harcourt,1968,
ORM-128,Punctella rubra,Hop fields,Alder Vale,"Rev. T. Amory, 1939",4,J. Harcourt,1968,
ORM-129,Punctella maculosa,Sea wall,Saltings,"Rev. T. Amory, 1938",3,J. Harcourt,1968,
ORM-130,Punctella maculosa,Oyster Creek,Saltings,"M. Sayle, 1965",3,M. Sayle,1974,
ORM-131,Punctella maculosa,Charcoal Ride,Eastwood,"M. Sayle, 1959",3,M. Sayle,1974,
ORM-132,Glandirhinus quercus,Raven Crag,,"Rev. T. Amory, 1921",5,J. Harcourt,1968,
ORM-133,Glandirhinus quercus,Tarn Foot,High Tarn,"Rev. T. Amory, 1926",5,J. Harcourt,1968,
ORM-134,Glandirhinus quercus,Deer park,Alder Vale,"M. Sayle, 1962",5,M. Sayle,1974,
ORM-135,Glandirhinus quercus,Long Barrow,South Downs,"M. Sayle, 1955",5,M. Sayle,1974,
ORM-136,Glandirhinus salicis,Seal Cove,Skerry Coast,"M. Sayle, 1958",4,M. Sayle,1974,
ORM-137,Glandirhinus salicis,Withy beds,Midmarsh,"M. Sayle, 1960",4,M. Sayle,1974,
ORM-138,Glandirhinus salicis,Oyster Creek,Saltings,"Rev. T. Amory, 1924",4,J. Harcourt,1968,
ORM-139,Glandirhinus salicis,Keeper's Pond,Eastwood,"E. Quill, 1909",4,J. Harcourt,1968,Glandirhinus sp. | E. Quill | 1909
ORM-140,Glandirhinus salicis,Southern shore,South Downs; Ember Dunes,"M. Sayle, 1967",4,M. Sayle,1974,
ORM-141,Noctilampra vesper,Hob's Cross,Westmoor,"E. Quill, 1905",6,J. Harcourt,1968,Noctilampra sp. | E. Quill | 1905
ORM-142,Noctilampra vesper,Long Barrow,South Downs,"E. Quill, 1907",6,J. Harcourt,1968,Noctilampra sp. | E. Quill | 1907
ORM-143,Noctilampra vesper,Chalk pit,South Downs,"E. Quill, 1894",6,J. Harcourt,1968,Noctilampra sp. | E. Quill | 1894
ORM-144,Noctilampra vesper,Water meadows,Alder Vale,"Rev. T. Amory, 1934",6,J. Harcourt,1968,
ORM-145,Noctilampra vesper,Eel Bridge,Midmarsh,"Rev. T. Amory, 1924",6,J. Harcourt,1968,
ORM-146,Noctilampra vesper,Bittern Fen,Midmarsh,"E. Quill, 1913",6,J. Harcourt,1968,Noctilampra sp. | E. Quill | 1913
ORM-147,Noctilampra vesper,Sea wall,Saltings,"M. Sayle, 1953",6,M. Sayle,1974,
ORM-148,Undinectes lacustris,The Tarn,High Tarn,"Rev. T. Amory, 1939",7,J. Harcourt,1968,
ORM-149,Undinectes lacustris,Bittern Fen,Midmarsh,"Rev. T. Amory, 1938",7,J. Harcourt,1968,
ORM-150,Undinectes lacustris,Decoy pond,Midmarsh,"Rev. T. Amory, 1937",7,J. Harcourt,1968,
ORM-151,Filicera elegans,King's Oak,Eastwood,"E. Quill, 1895",8,J. Harcourt,1968,Filicera sp. | E. Quill | 1895
ORM-152,Filicera elegans,Deer park,Alder Vale,"Rev. T. Amory, 1921",8,J. Harcourt,1968,
ORM-153,Filicera dubia,"On driftwood, Gannet Bay",Gannet Head,"E. Quill, 1897",8,J. Harcourt,1968,Filicera sp. | E. Quill | 1897
