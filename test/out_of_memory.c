// Go reports a lack of memory as an error, and promises that the columns haven't moved. A proof
// says nothing about a call that runs out of memory, so this tests it, in two ways:
// - With a heap, as Go calls it, each allocation fails in turn.
// - A heap serves small requests from blocks that it already has, so failing a block can miss one.
//   Without a heap every request reaches the allocator, and none may come once a column has moved.

#include <stdio.h>
#include <stdlib.h>
#include <string.h>

#include "trips.h"

// With this many rows, each list of them is a block of its own.
enum { most_rows = 20000 };

// Each of these takes another path through the library.
typedef enum { scattered, repeated, one_layer, a_layer_each, huge_counts, shape_count } Shape;

static Shape shape;
static int size, page_size;
static trips_MarginsOrNone margins;
static trips_IntOrNone saved_source;
static int64_t before[4][most_rows], columns[4][most_rows];
static int allocations_left, blocks_held, requests_seen;

static void expect(bool holds, const char *rule) {
  if (holds) return;
  fprintf(stderr, "with %d rows of shape %d, a page of %d, %s and %s: %s\n", size, shape, page_size,
          margins.is_some ? "margins" : "no margins",
          saved_source.is_some ? "a saved trip" : "none saved", rule);
  exit(1);
}

static int64_t make_count(int at, int row) {
  int64_t trade_off[4] = {size - row, row, row % 3, row * 7 % 10};
  switch (shape) {
    case scattered: return rand() % (at == 2 ? 4 : 1000);
    case repeated: return rand() % 2;
    case one_layer: return trade_off[at];
    case a_layer_each: return size - row;
    case huge_counts: return trade_off[at] << 40;
    default: abort();
  }
}

// The first row is dearer than the last, so a call that returns has to move something.
static void make_rows(void) {
  for (int row = 0; row < size; row++) {
    for (int at = 0; at < 4; at++) before[at][row] = make_count(at, row);
  }

  if (before[0][0] <= before[0][size - 1]) before[0][0] = before[0][size - 1] + 1;
}

static bool has_moved(void) {
  for (int at = 0; at < 4; at++) {
    if (memcmp(columns[at], before[at], size * sizeof(int64_t)) != 0) return true;
  }

  return false;
}

static trips_MutableIntSlice column(int at) { return (trips_MutableIntSlice){columns[at], size}; }

// Returns true if the call returned. A heap frees the result, so this only does if there's none.
static bool arranges(trips_Heap *heap) {
  for (int at = 0; at < 4; at++) memcpy(columns[at], before[at], size * sizeof(int64_t));

  trips_ArrangementOrProblem result;
  bool returned = trips_RETURNED == trips_try_arrange(
    heap, column(0), column(1), column(2), column(3), page_size, margins, saved_source, &result);
  if (returned && !heap) trips_drop_Arrangement(&result.ok);
  return returned;
}

static void *allocate_block(void *context, size_t bytes) {
  if (allocations_left-- <= 0) return NULL;
  blocks_held++;
  return malloc(bytes);
}

static void release_block(void *context, void *block) {
  blocks_held--;
  free(block);
}

// Returns true if that many allocations were enough.
static bool arranges_within(int allocations) {
  allocations_left = allocations;

  trips_Heap heap = {.allocate = allocate_block, .release = release_block};
  bool returned = arranges(&heap);
  trips_free_heap(&heap);

  expect(has_moved() == returned, "the columns must move if the call returns, and only then");
  expect(returned || allocations_left < 0, "a call must only stop for lack of memory");
  expect(blocks_held == 0, "a call must leak nothing");
  return returned;
}

static void fail_each_allocation(void) {
  int allocations = 0;
  while (!arranges_within(allocations)) allocations++;
  expect(allocations > 0, "the test must see a call fail");
}

static void see_request(void) {
  requests_seen++;
  expect(!has_moved(), "nothing may be allocated once a column has moved");
}

static void *watch_allocate(size_t bytes) {
  see_request();
  return malloc(bytes);
}

static void *watch_allocate_zeros(size_t bytes) {
  see_request();
  return calloc(1, bytes);
}

static void *watch_resize(void *block, size_t bytes) {
  see_request();
  return realloc(block, bytes);
}

static void watch_each_request(void) {
  requests_seen = 0;

  expect(arranges(NULL) && has_moved(), "a call with enough memory must move the columns");
  expect(requests_seen > 0, "the test must see the call's requests");
}

static void test_search(int rows, int page) {
  size = rows;
  page_size = page;
  make_rows();

  // Wide margins leave few leads. Narrow ones leave many, which is slow in the largest search.
  int64_t unit = shape == huge_counts ? 1LL << 40 : 1;
  const trips_Margins wide = {.duration = rows / 4 * unit, .stops = unit}, narrow = {0};
  const trips_MarginsOrNone choices[] = {{.is_some = false}, {true, wide}, {true, narrow}};
  for (int choice = 0; choice < (rows < most_rows ? 3 : 2); choice++) {
    margins = choices[choice];
    for (int is_saved = 0; is_saved < 2; is_saved++) {
      saved_source = (trips_IntOrNone){.is_some = is_saved, .value = page * 7 % rows};
      fail_each_allocation();
      watch_each_request();
    }
  }
}

int main(void) {
  static const trips_Allocator watcher = {watch_allocate, watch_allocate_zeros, watch_resize, free};
  trips_use_allocator(&watcher);

  for (shape = 0; shape < shape_count; shape++) {
    test_search(most_rows, 20);
    for (int page = 1; page <= 10000; page *= 10) test_search(3000, page);

    // These pages end in each layer, and after the last.
    for (int rows = 2; rows <= 50; rows++) {
      for (int page = 1; page <= 51; page++) test_search(rows, page);
    }
  }
}
