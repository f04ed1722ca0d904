.losses { overflow-wrap: anywhere }
h3 { margin: 0; font-size: 1.15rem }
p, ul { margin: 0.2rem 0 0 }
