// test/mishaps.sh preloads this into the small caller, to make something go wrong as it saves. The
// calls below are counted from 1, and at the one whose number is in STEP, it makes the folder REACHED
// and does what MISHAP says. If HARD_LINKS is `no`, the disk has none, as on a memory stick.
#include <dlfcn.h>
#include <signal.h>
#include <sys/file.h>
#include <sys/stat.h>
#include <sys/uio.h>
#include <unistd.h>

#include <cerrno>
#include <cstdio>
#include <cstdlib>
#include <cstring>

static bool is_set(const char *name, const char *value) { return std::strcmp(std::getenv(name), value) == 0; }

// Returns whether this call is to fail.
static bool step() {
  static int count = 0;
  int past = ++count - std::atoi(std::getenv("STEP"));
  if (past == 0) {
    mkdir(std::getenv("REACHED"), 0700);
    if (is_set("MISHAP", "kill")) raise(SIGKILL);
    if (is_set("MISHAP", "interrupt")) raise(SIGTERM);
    if (is_set("MISHAP", "stall")) usleep(100'000);
  }
  bool fails = (past == 0 && is_set("MISHAP", "fail")) || (past >= 0 && is_set("MISHAP", "keep_failing"));
  if (fails) errno = EIO;
  return fails;
}

#define REAL(name) reinterpret_cast<decltype(&name)>(dlsym(RTLD_NEXT, #name))

extern "C" {

ssize_t write(int file, const void *data, size_t size) { return step() ? -1 : REAL(write)(file, data, size); }
ssize_t writev(int file, const iovec *parts, int count) { return step() ? -1 : REAL(writev)(file, parts, count); }
int flock(int file, int how) { return step() ? -1 : REAL(flock)(file, how); }
char *mkdtemp(char *pattern) { return step() ? nullptr : REAL(mkdtemp)(pattern); }
int chmod(const char *path, mode_t mode) { return step() ? -1 : REAL(chmod)(path, mode); }
int rename(const char *from, const char *to) { return step() ? -1 : REAL(rename)(from, to); }

int linkat(int from_folder, const char *from, int to_folder, const char *to, int flags) {
  if (step()) return -1;
  if (is_set("HARD_LINKS", "no")) return errno = EPERM, -1;
  return REAL(linkat)(from_folder, from, to_folder, to, flags);
}

}
