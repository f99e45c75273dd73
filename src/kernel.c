// The C side of kernel.stet.
// cc:
#include "stet.h"
#include <errno.h>
#include <fcntl.h>
#include <limits.h>
#include <linux/kcmp.h>
#include <string.h>
#include <sys/syscall.h>
#include <unistd.h>

static Comparison ask_kcmp(long kind, long thread, long fd, long other_thread, long other_fd) {
  long order = syscall(SYS_kcmp, thread, other_thread, kind, fd, other_fd);
  if (order < 0) return Comparison_unknown;
  return order == 0 ? Comparison_same : Comparison_different;
}

static Comparison kernel_compare(int32_t thread, int32_t fd, int32_t other_thread,
                                 int32_t other_fd) {
  return ask_kcmp(KCMP_FILE, thread, fd, other_thread, other_fd);
}

static Comparison kernel_compare_tables(int32_t thread, int32_t other_thread) {
  return ask_kcmp(KCMP_FILES, thread, 0, other_thread, 0);
}

static HandleLookup kernel_file_handle(Bytes path) {
  char name[PATH_MAX];
  if (path.size >= sizeof name) return (HandleLookup){.kind = HandleLookup_unknown};
  memcpy(name, path.data, path.size);
  name[path.size] = 0;

  union {
    struct file_handle handle;
    char room[sizeof(struct file_handle) + MAX_HANDLE_SZ];
  } found;
  found.handle.handle_bytes = MAX_HANDLE_SZ;
  int mount;
  if (name_to_handle_at(AT_FDCWD, name, &found.handle, &mount, 0) != 0) {
    HandleLookupKind kind = errno == EOPNOTSUPP ? HandleLookup_unsupported : HandleLookup_unknown;
    return (HandleLookup){.kind = kind};
  }

  FileHandle handle = {
    .mount = mount,
    .kind_ = (uint32_t)found.handle.handle_type,
    .bytes = stet_bytes(found.handle.f_handle, found.handle.handle_bytes),
  };
  return (HandleLookup){.kind = HandleLookup_found, .found = handle};
}
