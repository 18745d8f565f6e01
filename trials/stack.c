// Calls stack.stet on a thread whose stack has as many KiB as the argument says.

#include <pthread.h>
#include <stdlib.h>

#include "stack.h"

static void *try_sorts(void *is_right) {
  *(bool *)is_right = stack_try_sorts();
  return NULL;
}

int main(int count, char **arguments) {
  bool is_right = false;
  pthread_attr_t attributes;
  pthread_t thread;
  if (count != 2
      || pthread_attr_init(&attributes)
      || pthread_attr_setstacksize(&attributes, strtoul(arguments[1], NULL, 10) * 1024)
      || pthread_create(&thread, &attributes, try_sorts, &is_right)
      || pthread_join(thread, NULL)) {
    return 2;
  }

  return !is_right;
}
