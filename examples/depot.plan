# Customers are promised 20 working trucks, 95% of the time.
fleet 24
promise 20 on road
target 95%

station road       bays 20 time 14d
station inspection bays 1  time 4h
station workshop   bays 2  time 2.5d
station wash       bays 1  time 90min

route road       -> inspection 100%
route inspection -> workshop   40%
route inspection -> wash       60%
route workshop   -> inspection 10%
route workshop   -> wash       90%
route wash       -> road       100%

option cost 170000 trucks +2
option cost 425000 trucks +5
option cost 120000 workshop +1
option cost 205000 trucks +1 workshop +1
option cost 290000 trucks +2 workshop +1
option cost 325000 trucks +1 workshop +2
