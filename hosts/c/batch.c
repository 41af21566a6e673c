// Translates a batch of worksheets, and carries on after a bad one.
#include <stdio.h>
#include <string.h>
#include "braille.h"

typedef struct {
  const char *text;
  braille_Heap heap;  // This starts zeroed, and mustn't move once it has been used.
  braille_TryStatus status;
  braille_DocumentOrBadLayout made;  // Use this only while the status is braille_RETURNED.
} Job;

static void translate(Job *job, const braille_Table *table) {
  braille_Block block = {.kind = braille_Block_paragraph, .paragraph = {job->text, strlen(job->text), 0}};
  braille_Layout layout = {.cells_per_line = 40, .lines_per_page = 1, .has_page_numbers = false};
  job->status = braille_try_translate(&job->heap, table, (braille_BlockSlice){&block, 1}, &layout, &job->made);
  if (job->status != braille_RETURNED) fprintf(stderr, "stopped: %s\n", braille_stopped());
}

static void print(Job *job, FILE *out) {
  if (job->status != braille_RETURNED || job->made.kind != braille_DocumentOrBadLayout_ok) return;

  braille_Text file;
  job->status = braille_try_Document_brf(&job->heap, &job->made.ok, &file);
  if (job->status != braille_RETURNED) fprintf(stderr, "stopped: %s\n", braille_stopped());
  else if (file.size > 0) fwrite(file.data, 1, file.size, out);
}

// Returns false if there's no table. Otherwise each job has its own status.
static bool run_batch(const char *rules, Job *jobs, size_t count, FILE *out) {
  braille_Heap table_heap = {0};  // No later call is given this, so none can lose the table.
  braille_TableOrBadTable table;
  braille_TryStatus status = braille_try_parse_table(&table_heap, (braille_Str){rules, strlen(rules)}, &table);
  bool has_table = status == braille_RETURNED && table.kind == braille_TableOrBadTable_ok;
  if (has_table) {
    for (size_t i = 0; i < count; i++) translate(&jobs[i], &table.ok);
    for (size_t i = 0; i < count; i++) print(&jobs[i], out);
    for (size_t i = 0; i < count; i++) braille_free_heap(&jobs[i].heap);
  }

  braille_free_heap(&table_heap);
  return has_table;
}

int main(void) {
  // The second is in Latin-1, so this prints ! CAT and ! DOG.
  Job jobs[] = {{.text = "the cat"}, {.text = "caf\xe9"}, {.text = "the dog"}};
  return run_batch("the 2346 anywhere\n", jobs, 3, stdout) ? 0 : 1;
}
