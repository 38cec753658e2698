sample,volume_ul,reads,duplicates,usable_reads
oak,2,400000,8000,380000
ash,2,800000,16000,760000
elm,2,1900000,40000,1800000
yew,2,900000,500000,390000
