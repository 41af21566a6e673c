// A small production program. It keeps the files, and the library does the braille.
#include <errno.h>
#include <inttypes.h>
#include <stdio.h>
#include <stdlib.h>
#include <string.h>
#include "braille.h"

enum { FAILED = 1, BAD_USAGE = 2, FLAGGED = 3 };

static const char usage[] =
  "usage: emboss write TABLE WORKSHEET [CELLS LINES]   prints the embosser's file\n"
  "       emboss map   TABLE WORKSHEET [CELLS LINES]   prints each cell beside its print\n"
  "       emboss read  TABLE BRF                       prints an embosser's file as print\n";

// Everything that the library makes is in this heap, and is lost if any call stops. That only suits
// a program that then exits. batch.c shows how to carry on.
static braille_Heap heap;

static _Noreturn void die(const char *about, const char *why) {
  fprintf(stderr, "emboss: %s: %s\n", about, why);
  exit(FAILED);
}

// A call stops if its text isn't UTF-8, or if memory runs out.
static void check(braille_TryStatus status, const char *about) {
  if (status == braille_RETURNED) return;
  if (status == braille_PANICKED) fprintf(stderr, "emboss: %s: check that it's UTF-8\n", about);
  die(about, braille_stopped());
}

static void *resize(void *memory, size_t size) {
  memory = realloc(memory, size);
  if (!memory) die("memory", strerror(errno));
  return memory;
}

// The contents have a zero byte after them, and the caller frees them.
static braille_Str read_file(const char *path) {
  FILE *file = fopen(path, "rb");
  if (!file) die(path, strerror(errno));

  char *data = NULL;
  size_t size = 0;
  for (size_t room = 4096; !feof(file); room *= 2) {
    data = resize(data, room + 1);
    size += fread(data + size, 1, room - size, file);
    if (ferror(file)) die(path, strerror(errno));
  }

  fclose(file);
  data[size] = 0;
  return (braille_Str){data, size};
}

static braille_Table load_table(const char *path) {
  braille_Str text = read_file(path);
  braille_TableOrBadTable table;
  check(braille_try_parse_table(&heap, text, &table), path);
  free((void *)text.data);
  if (table.kind == braille_TableOrBadTable_ok) return table.ok;

  braille_Text why;
  check(braille_try_BadTable_message(&heap, &table.failed, &why), path);
  fprintf(stderr, "emboss: %s:%" PRId64 ": %.*s\n", path, table.failed.entry, (int)why.size, why.data);
  exit(FAILED);
}

// The white space that separates words, apart from a line's end.
static const char *const spaces[] = {
  " ", "\t", "\v", "\f", "\xc2\x85", "\u00a0", "\u1680", "\u2000", "\u2001", "\u2002", "\u2003", "\u2004",
  "\u2005", "\u2006", "\u2007", "\u2008", "\u2009", "\u200a", "\u2028", "\u2029", "\u202f", "\u205f",
  "\u3000", NULL,
};

// Returns the size of the character that's here if it's one of these, or else 0.
static size_t match(const char *at, const char *const *characters) {
  for (; *characters; characters++) {
    if (strncmp(at, *characters, strlen(*characters)) == 0) return strlen(*characters);
  }

  return 0;
}

static const char *skip_invisibles(const char *at) {
  static const char *const invisibles[] = {"\u00ad", "\u200b", "\u2060", "\ufeff", NULL};
  for (size_t size; (size = match(at, invisibles)) > 0;) at += size;
  return at;
}

// "# " begins a heading. A number, a period and any white space begin a question. Invisible
// characters before or among those make no difference.
static braille_Block parse_block(const char *line, size_t size) {
  const char *at = skip_invisibles(line), *end = line + size;
  if (*at == '#' && *skip_invisibles(at + 1) == ' ') {
    const char *text = skip_invisibles(at + 1) + 1;
    return (braille_Block){.kind = braille_Block_heading, .heading = {text, end - text, 0}};
  }

  // A number that a label couldn't repeat exactly, such as 007, stays in a paragraph.
  int64_t number = 0;
  if (*at != '0') {
    for (int digits = 0; digits < 15 && *at >= '0' && *at <= '9'; digits++) {
      number = 10 * number + (*at - '0');
      at = skip_invisibles(at + 1);
    }
  }

  if (number > 0 && *at == '.') {
    at = skip_invisibles(at + 1);
    const char *text = at + match(at, spaces);
    braille_Question question = {.number = number, .text = {text, end - text, 0}};
    if (text > at) return (braille_Block){.kind = braille_Block_question, .question = question};
  }

  return (braille_Block){.kind = braille_Block_paragraph, .paragraph = {line, size, 0}};
}

// Each line is a block, so a block's index gives its line. An empty block takes no room in braille.
static braille_BlockSlice parse_worksheet(braille_Str text) {
  const char *at = text.data, *end = at + text.size;

  // parse_block would pass over a byte order mark too, but only to tell the line's kind. A paragraph
  // would keep it in its text, and its first word would be flagged for what an editor put there.
  if (strncmp(at, "\xef\xbb\xbf", 3) == 0) at += 3;

  braille_Block *blocks = NULL;
  size_t count = 0, room = 0;
  while (at < end) {
    size_t size = 0;
    while (at + size < end && at[size] != '\n' && at[size] != '\r') size++;
    if (count == room) blocks = resize(blocks, (room = 2 * room + 16) * sizeof *blocks);
    blocks[count++] = parse_block(at, size);
    at += size + (strncmp(at + size, "\r\n", 2) == 0 ? 2 : 1);
  }

  return (braille_BlockSlice){blocks, count};
}

static void print_source(braille_Source source, braille_BlockSlice blocks) {
  const braille_Block *block = &blocks.data[source.block];
  char label[24];
  const char *text = block->kind == braille_Block_heading     ? block->heading.data
                     : block->kind == braille_Block_paragraph ? block->paragraph.data
                                                              : block->question.text.data;
  if (source.part == braille_Part_label) {
    snprintf(label, sizeof label, "%" PRId64 ".", block->question.number);
    text = label;
  }

  printf(" %" PRId64 " \"%.*s\"", source.block + 1, (int)(source.end - source.start), text + source.start);
}

static void print_map(const braille_Document *document, braille_BlockSlice blocks) {
  static const char *const roles[] = {
    [braille_Role_letter] = "letter",
    [braille_Role_digit] = "digit",
    [braille_Role_punctuation] = "punctuation",
    [braille_Role_contraction] = "contraction",
    [braille_Role_placeholder] = "placeholder",
    [braille_Role_capital_indicator] = "capital-indicator",
    [braille_Role_number_indicator] = "number-indicator",
    [braille_Role_grade_1_indicator] = "grade-1-indicator",
    [braille_Role_space] = "space",
    [braille_Role_margin] = "margin",
    [braille_Role_continuation] = "continuation",
    [braille_Role_page_number] = "page-number",
    [braille_Role_fraction_line] = "fraction-line",
    [braille_Role_level_indicator] = "level-indicator",
    [braille_Role_grouping_indicator] = "grouping-indicator",
  };

  for (size_t page = 0; page < document->pages.size; page++) {
    braille_LineList lines = document->pages.data[page].lines;
    for (size_t line = 0; line < lines.size; line++) {
      for (size_t column = 0; column < lines.data[line].cells.size; column++) {
        braille_Cell cell = lines.data[line].cells.data[column];
        if (cell.role.kind == braille_Role_margin) continue;

        // The three bytes are the UTF-8 of U+2800 + dots.
        printf("%zu:%zu:%zu \xe2\xa0%c %s", page + 1, line + 1, column + 1, 0x80 | cell.dots,
               roles[cell.role.kind]);
        if (cell.source.is_some) print_source(cell.source.value, blocks);
        putchar('\n');
      }
    }
  }
}

// Returns whether any flag is for more than typography.
static bool report_flags(braille_FlagList flags, const char *path) {
  static const char *const reasons[] = {
    [braille_Reason_no_sign] = "no sign",
    [braille_Reason_typography] = "typography",
    [braille_Reason_misread] = "misread",
  };

  bool is_serious = false;
  for (size_t i = 0; i < flags.size; i++) {
    braille_Flag flag = flags.data[i];
    fprintf(stderr, "%s:%" PRId64 ": %s: %.*s reads back as %.*s (page %" PRId64 ", line %" PRId64 ")\n",
            path, flag.source.block + 1, reasons[flag.reason], (int)flag.print.size, flag.print.data,
            (int)flag.read_back.size, flag.read_back.data, flag.page, flag.line);
    is_serious |= flag.reason != braille_Reason_typography;
  }

  return is_serious;
}

static int translate(const braille_Table *table, const char *path, braille_Layout layout, bool is_map) {
  static const char *const problems[] = {
    [braille_BadLayout_cells_per_line] = "a line has to have 8 to 1000 cells",
    [braille_BadLayout_lines_per_page] = "a page has to have 2 to 1000 lines",
    [braille_BadLayout_too_many_pages] = "a page's number is longer than a line",
  };

  braille_Str text = read_file(path);
  braille_BlockSlice blocks = parse_worksheet(text);
  braille_DocumentOrBadLayout document;
  check(braille_try_translate(&heap, table, blocks, &layout, &document), path);
  if (document.kind == braille_DocumentOrBadLayout_failed) die("layout", problems[document.failed]);

  if (is_map) {
    print_map(&document.ok, blocks);
  } else {
    braille_Text file;
    check(braille_try_Document_brf(&heap, &document.ok, &file), path);
    if (file.size > 0) fwrite(file.data, 1, file.size, stdout);
  }

  free((void *)blocks.data);
  free((void *)text.data);
  return report_flags(document.ok.flags, path) ? FLAGGED : 0;
}

static void read_back(const braille_Table *table, const char *path) {
  braille_Str file = read_file(path);
  braille_TextOrNotBraille print;
  check(braille_try_read_brf(&heap, table, file, true, &print), path);
  free((void *)file.data);
  if (print.kind == braille_TextOrNotBraille_failed) {
    fprintf(stderr, "emboss: %s: page %" PRId64 ", line %" PRId64 " isn't Braille ASCII\n", path,
            print.failed.page, print.failed.line);
    exit(FAILED);
  }

  if (print.ok.size > 0) fwrite(print.ok.data, 1, print.ok.size, stdout);
}

// The library checks the range, which also catches a number that's too large for strtoll.
static int64_t parse_size(const char *text) {
  char *end;
  int64_t size = strtoll(text, &end, 10);
  if (end == text || *end) die(text, "not a number");
  return size;
}

int main(int argc, char **argv) {
  const char *command = argc > 1 ? argv[1] : "";
  bool is_map = strcmp(command, "map") == 0, is_read = strcmp(command, "read") == 0;
  bool is_known = is_map || is_read || strcmp(command, "write") == 0;
  if (!is_known || !(argc == 4 || (argc == 6 && !is_read))) {
    fputs(usage, stderr);
    return BAD_USAGE;
  }

  braille_Layout layout = {
    .cells_per_line = argc == 6 ? parse_size(argv[4]) : 40,
    .lines_per_page = argc == 6 ? parse_size(argv[5]) : 25,
    .has_page_numbers = true,
  };

  braille_Table table = load_table(argv[2]);
  int status = 0;
  if (is_read) read_back(&table, argv[3]);
  else status = translate(&table, argv[3], layout, is_map);

  braille_free_heap(&heap);
  if (fflush(stdout) != 0 || ferror(stdout)) die("output", strerror(errno));
  return status;
}
