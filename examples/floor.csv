station,service_seconds,visits_per_order,drive_seconds,benches
storage,0,2,105,
packing,120,1,30,4
label,10,1,,
