// Fails each of a call's allocations in turn. Go reports that as an error, and promises that the
// columns haven't moved, but a proof says nothing about a call that runs out of memory.

#include <assert.h>
#include <stdlib.h>
#include <string.h>

#include "trips.h"

// With this many rows, each list of them is a block of its own.
enum { size = 20000 };

static int64_t before[4][size], columns[4][size];
static int allocations_left, blocks_held;

static void *allocate(void *context, size_t bytes) {
  if (allocations_left-- <= 0) return NULL;
  blocks_held++;
  return malloc(bytes);
}

static void release(void *context, void *block) {
  blocks_held--;
  free(block);
}

static trips_MutableIntSlice column(int at) { return (trips_MutableIntSlice){columns[at], size}; }

// Returns true if that many allocations were enough.
static bool arranges_within(int allocations) {
  memcpy(columns, before, sizeof columns);
  allocations_left = allocations;

  trips_Heap heap = {.allocate = allocate, .release = release};
  trips_ArrangementOrProblem result;
  bool returned = trips_RETURNED
    == trips_try_arrange(&heap, column(0), column(1), column(2), column(3), 20, &result);
  trips_free_heap(&heap);

  bool moved = memcmp(columns, before, sizeof columns) != 0;
  assert(moved == returned);
  assert(returned || allocations_left < 0);
  assert(blocks_held == 0);
  return returned;
}

int main(void) {
  for (int row = 0; row < size; row++) {
    for (int at = 0; at < 4; at++) before[at][row] = rand() % (at == 2 ? 4 : 1000);
  }

  int allocations = 0;
  while (!arranges_within(allocations)) allocations++;
  assert(allocations > 0);
}
