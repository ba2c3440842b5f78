server,service,zone,capacity_rps,rps,memory_mb,memory_used_mb,age_s
web-1,web,east,1000,450,16000,6000,5
web-2,web,east,1000,350,16000,6000,5
web-3,web,west,2000,600,32000,9000,4
web-4,web,west,1000,200,16000,5000,900
web-5,web,south,1000,400,16000,6000,7
cart-1,cart,east,500,300,8000,3000,3
cart-2,cart,west,500,200,8000,6000,2
cart-3,cart,south,500,280,8000,3000,6
mail-1,mail,west,40,12.5,4000,1000,8
mail-2,mail,south,40,9,4000,1000,8
