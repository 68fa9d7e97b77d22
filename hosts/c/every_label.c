// Tests that the label of every possible size reads back as that size, both as a label and when
// it's typed as a marking.

#include "tires.h"

#include <assert.h>
#include <stdio.h>
#include <string.h>

enum { max_millimeters = 999 };

static bool same_size(tires_TireSize a, tires_TireSize b) {
  return a.width == b.width && a.rim == b.rim;
}

static tires_SizeTable table_of_every_width(int rim) {
  char csv[sizeof "size,markings\n" + max_millimeters * sizeof "998-999,\n"];
  int size = sprintf(csv, "size,markings\n");
  for (int width = 1; width < rim; width++) size += sprintf(csv + size, "%d-%d,\n", width, rim);

  tires_SizeTableOrBadTable table =
      tires_SizeTable_read((tires_Bytes){(const uint8_t *)csv, (size_t)size});
  assert(table.kind == tires_SizeTableOrBadTable_ok);
  return table.ok;
}

static void check_label(const tires_SizeTable *table, tires_TireSize size) {
  tires_Text label = tires_write_label(&size);
  tires_Bytes printed = {(const uint8_t *)label.data, label.size};

  tires_TireSizeOrNone read = tires_read_label(printed);
  assert(read.is_some && same_size(read.value, size));

  tires_VerdictOrBadMarking verdict = tires_identify(table, printed);
  assert(verdict.kind == tires_VerdictOrBadMarking_ok);
  assert(verdict.ok.kind == tires_Verdict_identified);
  tires_Identified tire = verdict.ok.identified;
  assert(same_size(tire.size, size));
  assert(tire.label.size == label.size && memcmp(tire.label.data, label.data, label.size) == 0);

  tires_drop_Verdict(&verdict.ok);
  tires_drop_Text(&label);
}

int main(void) {
  for (int rim = 2; rim <= max_millimeters; rim++) {
    tires_SizeTable table = table_of_every_width(rim);
    for (int width = 1; width < rim; width++) {
      check_label(&table, (tires_TireSize){.width = width, .rim = rim});
    }

    tires_drop_SizeTable(&table);
  }

  return 0;
}
