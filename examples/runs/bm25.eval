map                   	301	0.2333
P_10                  	301	0.2000
map                   	302	0.3405
P_10                  	302	0.3000
map                   	303	0.2795
P_10                  	303	0.3000
map                   	304	0.3614
P_10                  	304	0.5000
map                   	305	0.3690
P_10                  	305	0.4000
map                   	306	0.1729
P_10                  	306	0.2000
map                   	307	0.1546
P_10                  	307	0.1000
map                   	308	0.4431
P_10                  	308	0.5000
map                   	309	0.2408
P_10                  	309	0.3000
map                   	310	0.2320
P_10                  	310	0.2000
map                   	311	0.4985
P_10                  	311	0.6000
map                   	312	0.3146
P_10                  	312	0.4000
map                   	313	0.4428
P_10                  	313	0.6000
map                   	314	0.3167
P_10                  	314	0.4000
map                   	315	0.3737
P_10                  	315	0.5000
map                   	316	0.2027
P_10                  	316	0.3000
map                   	317	0.3722
P_10                  	317	0.5000
map                   	318	0.4538
P_10                  	318	0.6000
map                   	319	0.3331
P_10                  	319	0.3000
map                   	320	0.4094
P_10                  	320	0.6000
runid                 	all	bm25
num_q                 	all	20
map                   	all	0.3272
P_10                  	all	0.3900
