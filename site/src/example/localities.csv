locality,areas
Mill Lane,Alder Vale
South of the river,Alder Vale; South Downs
Raven Crag,Raven Crag
Abbey orchard,Alder Vale
Orrin,
