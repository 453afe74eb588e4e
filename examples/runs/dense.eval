map                   	301	0.2973
P_10                  	301	0.4000
map                   	302	0.3194
P_10                  	302	0.5000
map                   	303	0.3556
P_10                  	303	0.4000
map                   	305	0.4218
P_10                  	305	0.5000
map                   	306	0.1851
P_10                  	306	0.2000
map                   	307	0.1290
P_10                  	307	0.2000
map                   	308	0.5343
P_10                  	308	0.7000
map                   	309	0.2770
P_10                  	309	0.3000
map                   	310	0.3027
P_10                  	310	0.3000
map                   	312	0.4076
P_10                  	312	0.6000
map                   	313	0.5127
P_10                  	313	0.7000
map                   	314	0.4157
P_10                  	314	0.4000
map                   	315	0.3990
P_10                  	315	0.5000
map                   	316	0.2848
P_10                  	316	0.3000
map                   	318	0.4861
P_10                  	318	0.5000
map                   	319	0.4341
P_10                  	319	0.5000
map                   	320	0.5025
P_10                  	320	0.7000
runid                 	all	dense
num_q                 	all	17
map                   	all	0.3685
P_10                  	all	0.4529
