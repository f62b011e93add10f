// Loaded into the job by stepped.rs. Before each call that touches a file, it sends the call's name to the
// test, over a socket that stands in for standard input, and waits to hear whether the call is to fail.
#define _GNU_SOURCE
#include <dlfcn.h>
#include <errno.h>
#include <stdarg.h>
#include <stdbool.h>
#include <string.h>
#include <sys/file.h>
#include <sys/socket.h>
#include <unistd.h>

#define REAL(function) ((__typeof__(function) *)dlsym(RTLD_NEXT, #function))

static bool fails(const char *call) {
    char answer;
    if (send(0, call, strlen(call), 0) < 0 || recv(0, &answer, 1, 0) != 1) _exit(99); // The test has gone.
    if (answer) errno = ENOSPC;
    return answer;
}

int open64(const char *path, int flags, ...) {
    va_list rest;
    va_start(rest, flags);
    int mode = flags & O_CREAT ? va_arg(rest, int) : 0;
    va_end(rest);
    return fails("open\n") ? -1 : REAL(open64)(path, flags, mode);
}

ssize_t read(int file, void *bytes, size_t size) {
    return fails("read\n") ? -1 : REAL(read)(file, bytes, size);
}

ssize_t write(int file, const void *bytes, size_t size) {
    if (file != STDERR_FILENO && fails(file == STDOUT_FILENO ? "print\n" : "write\n")) return -1;
    return REAL(write)(file, bytes, size);
}

int ftruncate64(int file, off64_t size) { return fails("resize\n") ? -1 : REAL(ftruncate64)(file, size); }
int rename(const char *from, const char *to) { return fails("rename\n") ? -1 : REAL(rename)(from, to); }
int unlink(const char *path) { return fails("remove\n") ? -1 : REAL(unlink)(path); }

// The tests make thousands of runs and never cut the power, so this doesn't wait for the disk.
int fsync(int file) { return fails("sync\n") ? -1 : 0; }

// A run never blocks, so that one thread can step two of them. It says "wait" until the lock is free.
int flock(int file, int kind) {
    if (fails("lock\n")) return -1;
    while (REAL(flock)(file, kind | LOCK_NB) < 0) {
        if (errno != EWOULDBLOCK || kind & LOCK_NB || fails("wait\n")) return -1;
    }

    return 0;
}
