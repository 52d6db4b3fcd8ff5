// Starts and stops other programs, and counts what they hold.
#pragma once
#include <dirent.h>
#include <signal.h>
#include <sys/prctl.h>
#include <sys/resource.h>
#include <sys/wait.h>
#include "../check.h"

// `set_up_log` runs in the new process. `most_open` limits its descriptors, unless that's 0. The program
// is killed when this one ends, even by a failed check.
static inline pid_t start_program(char **arguments, void (*set_up_log)(void), rlim_t most_open) {
  pid_t child = fork();
  CHECK(child >= 0);
  if (child > 0) return child;
  CHECK(prctl(PR_SET_PDEATHSIG, SIGKILL) == 0);
  set_up_log();
  CHECK(most_open == 0 || setrlimit(RLIMIT_NOFILE, &(struct rlimit){most_open, most_open}) == 0);
  execvp(arguments[0], arguments);
  _exit(127);
}

// Returns false if it had ended already.
static inline bool stop(pid_t child) {
  int status;
  CHECK(kill(child, SIGKILL) == 0 && waitpid(child, &status, 0) == child);
  return WIFSIGNALED(status) && WTERMSIG(status) == SIGKILL;
}

// Waits for it to exit by itself.
static inline int exit_code_of(pid_t child) {
  int status;
  CHECK(waitpid(child, &status, 0) == child && WIFEXITED(status));
  return WEXITSTATUS(status);
}

static inline int entries_in(pid_t process, const char *folder) {
  char path[64];
  snprintf(path, sizeof path, "/proc/%d/%s", process, folder);
  DIR *entries = opendir(path);
  CHECK(entries);
  int count = 0;
  for (struct dirent *entry; (entry = readdir(entries));) count += entry->d_name[0] != '.';
  closedir(entries);
  return count;
}

static inline int descriptors_of(pid_t process) { return entries_in(process, "fd"); }
static inline int threads_of(pid_t process) { return entries_in(process, "task"); }
