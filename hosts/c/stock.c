// A small stand-in for the workshop's stock program. It reads one tire's markings from each line
// of standard input, and prints its label and tubes, or why it has no label. With --sidewall, a
// line may also have the tire's words, pressures and rim codes.

#define _POSIX_C_SOURCE 200809L

#include "tires.h"

#include <inttypes.h>
#include <stdbool.h>
#include <stdio.h>
#include <stdlib.h>
#include <string.h>

static _Noreturn void die(const char *what) {
  perror(what);
  exit(1);
}

static void *resize(void *block, size_t size) {
  block = realloc(block, size);
  if (!block) die("stock");
  return block;
}

// The caller frees the result's data.
static tires_Bytes read_file(const char *path) {
  FILE *file = fopen(path, "rb");
  if (!file) die(path);

  uint8_t *data = NULL;
  size_t size = 0;
  for (size_t capacity = 4096; !feof(file); capacity *= 2) {
    data = resize(data, capacity);
    size += fread(data + size, 1, capacity - size, file);
    if (ferror(file)) die(path);
  }

  fclose(file);
  return (tires_Bytes){data, size};
}

// The lines point into `text`. The caller frees the result's data.
static tires_BytesSlice split_lines(tires_Bytes text) {
  tires_Bytes *lines = NULL;
  size_t count = 0, capacity = 0;
  for (size_t start = 0; start < text.size;) {
    const uint8_t *line = text.data + start;
    const uint8_t *end = memchr(line, '\n', text.size - start);
    size_t size = end ? (size_t)(end - line) : text.size - start;
    if (count == capacity) {
      capacity = capacity * 2 + 16;
      lines = resize(lines, capacity * sizeof *lines);
    }

    lines[count++] = (tires_Bytes){line, size};
    start += size + 1;
  }

  return (tires_BytesSlice){lines, count};
}

// The library's text has no zero byte after it.
static void print_text(FILE *out, const char *before, tires_Text text, const char *after) {
  fputs(before, out);
  fwrite(text.data, 1, text.size, out);
  fputs(after, out);
}

static tires_SizeTable load_table(const char *path) {
  tires_Bytes contents = read_file(path);
  tires_SizeTableOrBadTable table = tires_SizeTable_read(contents);
  free((void *)contents.data);
  if (table.kind == tires_SizeTableOrBadTable_ok) return table.ok;

  fprintf(stderr, "%s:%" PRId64, path, table.failed.line);
  print_text(stderr, ": ", table.failed.message, "\n");
  tires_drop_BadTable(&table.failed);
  exit(1);
}

static void print_sizes(tires_TireSizeList sizes) {
  for (size_t i = 0; i < sizes.size; i++) {
    printf("%s%" PRId64 "-%" PRId64, i ? " or " : "", sizes.data[i].width, sizes.data[i].rim);
  }

  putchar('\n');
}

static void print_tubes(const char *heading, tires_IntList positions, tires_BytesSlice stock) {
  for (size_t i = 0; i < positions.size; i++) {
    tires_Bytes tube = stock.data[positions.data[i]];
    printf("  %s %" PRId64 ": ", heading, positions.data[i] + 1);
    fwrite(tube.data, 1, tube.size, stdout);
    putchar('\n');
  }
}

static void print_identified(tires_Identified tire, const tires_SizeTable *table,
                             tires_BytesSlice stock) {
  printf("Fits a %" PRId64 " mm rim.\n", tire.size.rim);
  print_text(stdout, "  label: ", tire.label, "\n");

  tires_Tubes tubes = tires_find_tubes(table, &tire.size, stock);
  if (tubes.suitable.size == 0) puts("  no suitable tube in stock");
  print_tubes("suitable tube", tubes.suitable, stock);
  print_tubes("doubtful tube", tubes.doubtful, stock);
  print_tubes("unreadable tube", tubes.unreadable, stock);
  tires_drop_Tubes(&tubes);
}

static void print_undecided(tires_Undecided choices) {
  printf("Undecided. Look for another marking.\n  possible sizes: ");
  print_sizes(choices.sizes);
  printf("  possible rims: ");
  for (size_t i = 0; i < choices.rims.size; i++) {
    printf("%s%" PRId64, i ? " or " : "", choices.rims.data[i]);
  }

  puts(" mm");
}

static void print_conflict(tires_ReadingList readings) {
  puts("The markings disagree.");
  for (size_t i = 0; i < readings.size; i++) {
    print_text(stdout, "  ", readings.data[i].marking, " means ");
    print_sizes(readings.data[i].sizes);
  }
}

static void print_refusal(tires_BadMarking refusal) {
  switch (refusal.kind) {
  case tires_BadMarking_blank:
    puts("Type a marking, such as 700x28C.");
    break;
  case tires_BadMarking_unreadable:
    print_text(stdout, "\"", refusal.unreadable, "\" isn't a tire marking.\n");
    break;
  case tires_BadMarking_not_in_table:
    print_text(stdout, "\"", refusal.not_in_table.marking, "\" isn't in the size table.\n");
    if (refusal.not_in_table.closest.size > 0) {
      printf("  closest sizes: ");
      print_sizes(refusal.not_in_table.closest);
    }
    break;
  }
}

static void print_verdict(tires_Verdict verdict, const tires_SizeTable *table,
                          tires_BytesSlice stock) {
  switch (verdict.kind) {
  case tires_Verdict_identified:
    print_identified(verdict.identified, table, stock);
    break;
  case tires_Verdict_undecided:
    print_undecided(verdict.undecided);
    break;
  case tires_Verdict_conflicting:
    print_conflict(verdict.conflicting);
    break;
  }
}

static void print_codes(tires_RimCodeList codes) {
  for (size_t i = 0; i < codes.size; i++) {
    print_text(stdout, i ? ", " : "  look for: ", codes.data[i].code, "");
    printf(" (%" PRId64 ")", codes.data[i].rim);
  }

  if (codes.size > 0) putchar('\n');
}

static void print_ignored(tires_TextList ignored) {
  for (size_t i = 0; i < ignored.size; i++) {
    print_text(stdout, i ? "; " : "  ignored: ", ignored.data[i], "");
  }

  if (ignored.size > 0) putchar('\n');
}

static void report_tire(tires_Bytes typed, const tires_SizeTable *table, tires_BytesSlice stock) {
  tires_VerdictOrBadMarking verdict = tires_identify(table, typed);
  if (verdict.kind == tires_VerdictOrBadMarking_failed) {
    print_refusal(verdict.failed);
    tires_drop_BadMarking(&verdict.failed);
    return;
  }

  print_verdict(verdict.ok, table, stock);
  tires_drop_Verdict(&verdict.ok);
}

static void report_sidewall(tires_Bytes typed, const tires_SizeTable *table,
                            tires_BytesSlice stock) {
  tires_SidewallVerdictOrBadMarking answer = tires_identify_sidewall(table, typed);
  if (answer.kind == tires_SidewallVerdictOrBadMarking_failed) {
    print_refusal(answer.failed);
    tires_drop_BadMarking(&answer.failed);
    return;
  }

  print_verdict(answer.ok.verdict, table, stock);
  print_codes(answer.ok.look_for);
  print_ignored(answer.ok.ignored);
  tires_drop_SidewallVerdict(&answer.ok);
}

int main(int argc, char **argv) {
  bool reads_sidewalls = argc > 1 && strcmp(argv[1], "--sidewall") == 0;
  if (argc != (reads_sidewalls ? 4 : 3)) {
    fputs("usage: stock [--sidewall] SIZES.csv TUBES.txt\n", stderr);
    return 2;
  }

  tires_SizeTable table = load_table(argv[argc - 2]);
  tires_Bytes tubes_file = read_file(argv[argc - 1]);
  tires_BytesSlice stock = split_lines(tubes_file);

  char *line = NULL;
  size_t capacity = 0;
  for (ssize_t size; (size = getline(&line, &capacity, stdin)) >= 0;) {
    tires_Bytes typed = {(const uint8_t *)line, (size_t)size};
    if (reads_sidewalls) {
      report_sidewall(typed, &table, stock);
    } else {
      report_tire(typed, &table, stock);
    }

    if (fflush(stdout) != 0) die("standard output");
  }

  if (!feof(stdin)) die("standard input");
  free(line);
  free((void *)stock.data);
  free((void *)tubes_file.data);
  tires_drop_SizeTable(&table);
  return 0;
}
