station,service_seconds,visits_per_order
picking,8,3
packing east,50,0.6
packing west,55,0.4
charger,300,0.02
