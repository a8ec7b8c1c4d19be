# TIME PID[/TID] SEQUENCE EVENT

# The container runtime has two threads.
0    100      1 start /usr/bin/containerd permitted=all effective=all inheritable=none bounding=all ambient=none securebits=none
1    100      2 fork 200
9    100      3 fork 400
2    100/101  1 fork 300
8    100/101  2 drop bounding sys_boot

# This container is locked down, and its web server gets one ambient capability.
1.1  200      1 drop bounding all,-net_bind_service,-net_raw
1.2  200      2 capset permitted=net_bind_service effective=none inheritable=net_bind_service
1.3  200      3 raise ambient net_bind_service
1.4  200      4 exec /usr/sbin/nginx uid=33
5    200/201  1 fork 210
5.1  210      1 exec /bin/ping uid=33 file_permitted=net_raw file_effective
6    210      2 exit

# This one gives up its permitted set but keeps its bounding set, so a setuid program gets it all back.
2.1  300      1 capset permitted=none effective=none inheritable=none
2.2  300      2 exec /bin/sh uid=1000
7    300      3 fork 310
7.1  310      1 exec /usr/bin/sudo uid=1000 euid=0
7.2  310      2 fork 311
7.5  310      3 exit

9.1  400      1 securebits noroot,noroot_locked
9.2  400      2 exec /usr/bin/backup uid=0 file_permitted=dac_read_search
