// Tests the calls that emboss.c doesn't make, and that threads can share a table.
#include <assert.h>
#include <pthread.h>
#include <string.h>
#include "braille.h"

#define TEXT(literal) {literal, sizeof literal - 1, 0}

_Static_assert(braille_Role_letter == 0 && braille_Role_space == 8 && braille_Role_page_number == 11,
               "callers may have stored the roles' numbers");

// Compares a result, and frees it.
static void expect_text(braille_Text text, const char *expected) {
  assert(text.size == strlen(expected) && memcmp(text.data, expected, text.size) == 0);
  braille_drop_Text(&text);
}

static void *translate_many_times(void *table) {
  braille_Block block = {.kind = braille_Block_question, .question = {3, TEXT("eat team ☃")}};
  braille_Layout layout = {.cells_per_line = 20, .lines_per_page = 1, .has_page_numbers = false};
  for (int i = 0; i < 1000; i++) {
    braille_DocumentOrBadLayout made = braille_translate(table, (braille_BlockSlice){&block, 1}, &layout);
    assert(made.kind == braille_DocumentOrBadLayout_ok);
    expect_text(braille_Document_brf(&made.ok), "#C4 EAT T1M ;;?\r\n\f");

    braille_Cell cell = made.ok.pages.data[0].lines.data[0].cells.data[9];
    assert(cell.role.kind == braille_Role_contraction && cell.role.contraction == 0);
    assert(cell.source.is_some && cell.source.value.start == 5 && cell.source.value.end == 7);
    assert(made.ok.flags.size == 1 && made.ok.flags.data[0].reason == braille_Reason_no_sign);
    braille_drop_Document(&made.ok);
  }

  return NULL;
}

int main(void) {
  uint8_t dot_2[] = {0x02};
  braille_Contraction entries[] = {
    {.print = TEXT("ea"), .cells = {dot_2, 1, 0}, .places = {.middle = true}},
    {.print = TEXT("oo"), .cells = {dot_2, 1, 0}, .places = {.middle = true}},
  };

  braille_TableOrBadTable refused = braille_Table_new((braille_ContractionSlice){entries, 2});
  assert(refused.kind == braille_TableOrBadTable_failed && refused.failed.entry == 2);
  expect_text(braille_BadTable_message(&refused.failed), "entry 1 has the same cells in the same position");

  braille_TableOrBadTable table = braille_Table_new((braille_ContractionSlice){entries, 1});
  assert(table.kind == braille_TableOrBadTable_ok);

  uint8_t team[] = {0x1e, 0x02, 0x0d}, eight_dots[] = {0xff};
  expect_text(braille_read_cells(&table.ok, (braille_Bytes){team, 3}), "team");

  // A bad argument stops that call, and the table is still good.
  braille_Text unused;
  assert(braille_try_read_cells(NULL, &table.ok, (braille_Bytes){eight_dots, 1}, &unused) == braille_PANICKED);

  pthread_t threads[4];
  for (int i = 0; i < 4; i++) assert(pthread_create(&threads[i], NULL, translate_many_times, &table.ok) == 0);
  for (int i = 0; i < 4; i++) assert(pthread_join(threads[i], NULL) == 0);
  braille_drop_Table(&table.ok);
}
