sample,tag,volume_ul,target_reads
oak,AAAAAA,20,1000000
ash,CCCCCC,20,1000000
elm,GGGGGG,20,1000000
yew,TTTTTT,20,1000000
