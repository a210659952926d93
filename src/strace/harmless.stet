// The calls that are known to leave record locks alone. One that makes a descriptor is here if
// that can't be for a file, or was opened by another process.

const calls: Set<Text> = Set.of(
  """
    accept accept4 access alarm arch_prctl bind brk capget capset chmod chown chown32 clock_getres
    clock_gettime clock_gettime64 clock_nanosleep clock_nanosleep_time64 connect epoll_create
    epoll_create1 epoll_ctl epoll_pwait epoll_pwait2 epoll_wait eventfd eventfd2 faccessat
    faccessat2 fadvise64 fadvise64_64 fallocate fchmod fchmodat fchmodat2 fchown fchown32 fchownat
    fdatasync fgetxattr flistxattr fremovexattr fsetxattr fstat fstat64 fstatat64 fstatfs fstatfs64
    fsync ftruncate ftruncate64 futex futex_time64 futex_waitv futimesat get_mempolicy
    get_robust_list getcpu getcwd getdents getdents64 getegid getegid32 geteuid geteuid32 getgid
    getgid32 getgroups getitimer getpeername getpgid getpgrp getpid getppid getpriority getrandom
    getresgid getresuid getrlimit getrusage getsid getsockname getsockopt gettid gettimeofday getuid
    getuid32 getxattr inotify_add_watch inotify_init inotify_init1 inotify_rm_watch io_cancel
    io_destroy io_getevents io_setup io_submit ioprio_get ioprio_set kill lchown lgetxattr listen
    listxattr llistxattr lremovexattr lsetxattr lstat lstat64 madvise mbind membarrier
    mincore mkdir mkdirat mknod mknodat mlock mlock2 mlockall mmap mmap2 mprotect mremap msgctl
    msgget msgrcv msgsnd msync munlock munlockall munmap nanosleep newfstatat _newselect pause
    personality pidfd_open pidfd_send_signal pipe pipe2 pkey_alloc pkey_free pkey_mprotect poll
    ppoll prctl pread64 preadv prlimit64 pselect6 pwrite64 pwritev readahead readlink readlinkat
    recv recvfrom recvmmsg recvmsg removexattr restart_syscall rmdir rseq rt_sigaction rt_sigpending
    rt_sigprocmask rt_sigqueueinfo rt_sigreturn rt_sigsuspend rt_sigtimedwait sched_get_priority_max
    sched_get_priority_min sched_getaffinity sched_getattr sched_getparam sched_getscheduler
    sched_setaffinity sched_setattr sched_setparam sched_setscheduler sched_yield seccomp select
    semctl semget semop semtimedop send sendmmsg sendmsg sendto set_mempolicy set_robust_list
    set_thread_area set_tid_address setfsgid setfsuid setgid setgroups setitimer setpgid setpriority
    setregid setresgid setresuid setreuid setrlimit setsid setsockopt setuid setxattr shmat shmctl
    shmdt shmget shutdown sigaltstack signalfd signalfd4 sigreturn socket socketpair stat stat64
    statfs statfs64 statx symlink symlinkat sync sync_file_range syncfs sysinfo tee tgkill time
    timer_create timer_delete timer_getoverrun timer_gettime timer_settime timerfd_create
    timerfd_gettime timerfd_settime times tkill truncate ugetrlimit umask uname utime utimensat
    utimes vmsplice wait4 waitid waitpid
    """.words()
    .map(name => copy name)
)

// The commands of fcntl that only ask about locks, or that have nothing to do with them.
const commands: Set<Text> = Set.of(
  """
    F_ADD_SEALS F_GETFD F_GETFL F_GETLEASE F_GETLK F_GETLK64 F_GETOWN F_GETOWN_EX F_GETPIPE_SZ
    F_GETSIG F_GET_SEALS F_NOTIFY F_OFD_GETLK F_SETOWN F_SETOWN_EX F_SETPIPE_SZ F_SETSIG
    """.words()
    .map(name => copy name)
)

internal fn has_call(name: Str) -> Bool { calls.has(name) }

internal fn has_command(name: Str) -> Bool { commands.has(name) }
