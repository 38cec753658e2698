sample,reads,duplicates,usable_reads
oak,400000,8000,380000
ash,800000,16000,760000
elm,1900000,40000,1800000
yew,900000,500000,390000
