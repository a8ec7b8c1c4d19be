# This daemon sets keep_caps before it leaves root, and then never trims its permitted set.
0    500  1 start /usr/sbin/ntpd permitted=all effective=all inheritable=none bounding=all ambient=none securebits=none uid=0 euid=0 suid=0
1    500  2 fork 501
2    500  3 securebits keep_caps
2.1  500  4 setuid uid=123 euid=123 suid=123

# Its helper leaves root without keep_caps, and so loses everything.
1.1  501  1 setuid uid=123 euid=123 suid=123
