area,lies in,also called
Orrin,,Great Orrin
The Uplands,Orrin,
North Fells,The Uplands,Northfell
Raven Crag,North Fells,
High Tarn,The Uplands,
Gannet Head,Orrin,
Skerry Coast,Orrin,
Westmoor,Orrin,
Eastwood,Orrin,
Alder Vale,Orrin,Alderdale; The Vale
Midmarsh,Orrin,
Saltings,Orrin,
South Downs,Orrin,
Ember Dunes,Orrin,
Little Orrin,,Calf of Orrin
