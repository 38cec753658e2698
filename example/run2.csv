sample,reads,duplicates,usable_reads
oak,720000,50000,650000
ash,275000,12000,255000
yew,640000,14000,615000
