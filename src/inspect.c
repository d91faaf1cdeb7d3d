// The C side of inspect.stet.
// cc: -D_GNU_SOURCE
#include <stdio.h>
#include <stdlib.h>
#include <sys/stat.h>
#include <sys/uio.h>
#include "stet.h"

static BytesOrNone inspect_memory(int64_t thread, uint64_t address, uint32_t size) {
  BytesOrNone result = {0};
  struct iovec here = {malloc((size_t)size + 1), size}, there = {(void *)address, size};
  if (!here.iov_base) abort();
  if (process_vm_readv(thread, &here, 1, &there, 1, 0) == (ssize_t)size) {
    result = (BytesOrNone){true, stet_bytes(here.iov_base, size)};
  }
  free(here.iov_base);
  return result;
}

static IntOrNone inspect_device(int64_t thread, int64_t descriptor) {
  char path[64];
  struct stat file;
  snprintf(path, sizeof path, "/proc/%lld/fd/%lld", (long long)thread, (long long)descriptor);
  if (stat(path, &file) != 0 || !S_ISCHR(file.st_mode)) return (IntOrNone){0};
  return (IntOrNone){true, file.st_rdev};
}
