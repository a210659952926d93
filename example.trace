100 openat(AT_FDCWD</srv>, "app.db", O_RDWR) = 3</srv/app.db>
100 fcntl(3</srv/app.db>, F_SETLK, {l_type=F_WRLCK, l_whence=SEEK_SET, l_start=0, l_len=100}) = 0
100 clone(child_stack=NULL, flags=CLONE_CHILD_SETTID|SIGCHLD, child_tidptr=0x7f3a10) = 200
200 fcntl(3</srv/app.db>, F_SETLK, {l_type=F_WRLCK, l_whence=SEEK_SET, l_start=50, l_len=100}) = -1 EAGAIN (Resource temporarily unavailable)
100 fcntl(3</srv/app.db>, F_SETLK, {l_type=F_UNLCK, l_whence=SEEK_SET, l_start=0, l_len=80}) = 0
200 fcntl(3</srv/app.db>, F_SETLKW, {l_type=F_RDLCK, l_whence=SEEK_SET, l_start=0, l_len=0} <unfinished ...>
100 flock(4</srv/app.pid>, LOCK_EX) = 0
200 <... fcntl resumed>) = ? ERESTARTSYS (To be restarted if SA_RESTART is set)
200 --- SIGALRM {si_signo=SIGALRM, si_code=SI_KERNEL} ---
200 exit_group(1) = ?
200 +++ exited with 1 +++
