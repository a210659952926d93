100 1799340000.000000 execve("/usr/bin/backup", ["backup", "--full"], 0x7ffd5c10 /* 12 vars */) = 0 <0.000300>
100 1799340000.100000 openat(AT_FDCWD</srv>, "app.db", O_RDWR) = 3</srv/app.db> <0.000020>
100 1799340000.200000 fcntl(3</srv/app.db>, F_SETLK, {l_type=F_WRLCK, l_whence=SEEK_SET, l_start=0, l_len=10}) = 0 <0.000010>
100 1799340000.300000 fcntl(3</srv/app.db>, F_SETLK, {l_type=F_WRLCK, l_whence=SEEK_SET, l_start=10, l_len=10}) = 0 <0.000010>
100 1799340000.400000 fcntl(3</srv/app.db>, F_SETLK, {l_type=F_WRLCK, l_whence=SEEK_SET, l_start=20, l_len=10}) = 0 <0.000010>
200 1799340000.700000 openat(AT_FDCWD</srv>, "app.db", O_RDWR) = 3</srv/app.db> <0.000020>
200 1799340000.800000 fcntl(3</srv/app.db>, F_SETLK, {l_type=F_WRLCK, l_whence=SEEK_SET, l_start=5, l_len=20}) = -1 EAGAIN (Resource temporarily unavailable) <0.000010>
200 1799340000.900000 fcntl(3</srv/app.db>, F_SETLKW, {l_type=F_RDLCK, l_whence=SEEK_SET, l_start=12, l_len=1} <unfinished ...>
100 1799340003.300100 fcntl(3</srv/app.db>, F_SETLK, {l_type=F_UNLCK, l_whence=SEEK_SET, l_start=10, l_len=10}) = 0 <0.000010>
200 1799340003.300200 <... fcntl resumed>) = 0 <2.400200>
200 1799340003.400000 close(3</srv/app.db>) = 0 <0.000010>
