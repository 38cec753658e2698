sample,preparation,tag,volume_ul
yew,2,ACACAC,15
