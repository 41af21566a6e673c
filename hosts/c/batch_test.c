// Tests that a call which stops costs batch.c just its own worksheet, and that nothing leaks.
#include <assert.h>
#include <stdlib.h>

#define main example_main
#include "batch.c"
#undef main

enum { JOBS = 4 };

// The library's blocks are counted, and one can be refused. A freed block is spoiled and kept until
// the batch ends, so that a use after free gives wrong pages.
typedef struct Header { _Alignas(max_align_t) struct Header *next; size_t size; bool is_freed; } Header;

static Header *blocks;
static size_t asked, refused;

static void *allocate(size_t size) {
  if (++asked == refused) return NULL;

  Header *header = calloc(1, sizeof *header + size);
  assert(header);
  *header = (Header){.next = blocks, .size = size};
  blocks = header;
  return header + 1;
}

static void release(void *block) {
  if (!block) return;

  Header *header = (Header *)block - 1;
  assert(!header->is_freed);
  header->is_freed = true;
  memset(block, 0xdd, header->size);
}

static void *resize(void *block, size_t size) {
  void *moved = allocate(size);
  if (!moved || !block) return moved;

  size_t old_size = ((Header *)block - 1)->size;
  memcpy(moved, block, size < old_size ? size : old_size);
  release(block);
  return moved;
}

static void expect_no_leak(void) {
  while (blocks) {
    Header *header = blocks;
    assert(header->is_freed);
    blocks = header->next;
    free(header);
  }
}

// Worksheet n isn't UTF-8 if bit n of `bad` is set. Allocations count from 1, so 0 refuses none.
static void check_batch(unsigned bad, size_t allocation_to_refuse) {
  static const char *const texts[JOBS] = {"the cat", "", "the dog", "then"};
  static const char *const files[JOBS] = {"  ! CAT\r\n\f", "", "  ! DOG\r\n\f", "  !N\r\n\f"};

  Job jobs[JOBS];
  for (int i = 0; i < JOBS; i++) jobs[i] = (Job){.text = bad >> i & 1 ? "caf\xe9" : texts[i]};

  char printed[100] = "", expected[100] = "";
  FILE *out = fmemopen(printed, sizeof printed, "w");
  assert(out);
  asked = 0;
  refused = allocation_to_refuse;
  bool has_table = run_batch("the 2346 anywhere\n", jobs, JOBS, out);
  fclose(out);
  expect_no_leak();

  int starved = !has_table;
  for (int i = 0; has_table && i < JOBS; i++) {
    if (jobs[i].status == braille_OUT_OF_MEMORY) starved++;
    else assert(jobs[i].status == (bad >> i & 1 ? braille_PANICKED : braille_RETURNED));
    if (jobs[i].status == braille_RETURNED) strcat(expected, files[i]);
  }

  assert(starved == (refused != 0));
  assert(strcmp(printed, expected) == 0);
}

int main(void) {
  static const braille_Allocator allocator = {allocate, allocate, resize, release};
  braille_use_allocator(&allocator);

  // Every mix of good and bad worksheets, with memory running out at each allocation in turn.
  for (unsigned bad = 0; bad < 1 << JOBS; bad++) {
    check_batch(bad, 0);
    size_t count = asked;
    assert(count > 0);
    for (size_t at = 1; at <= count; at++) check_batch(bad, at);
  }
}
