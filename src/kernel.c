// The C side of kernel.stet.
// cc:
#include "stet.h"
#include <linux/kcmp.h>
#include <sys/syscall.h>
#include <unistd.h>

static Comparison kernel_compare(int32_t pid, int32_t fd, int32_t other_pid, int32_t other_fd) {
  long order = syscall(SYS_kcmp, (long)pid, (long)other_pid, (long)KCMP_FILE, (long)fd, (long)other_fd);
  if (order < 0) return Comparison_unknown;
  return order == 0 ? Comparison_same : Comparison_different;
}
