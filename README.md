# Bicycle tire markings

Tires with similar markings can fit different rims. This library works out which rim a donated tire fits, from whatever a volunteer can read on it. It checks the inch, French and metric sizes against your size table, and returns the possible sizes, a shelf label and the tubes that suit the tire.

It's written in Stet, for a workshop's stock program in C. That program keeps the files, the inventory and the printer.

## Try it

These commands build the library and a small stock program, and give it two tires, one on each line:

    stet build --lib c tires.stet -o dist/c
    cc -O2 -iquote dist/c hosts/c/stock.c dist/c/libtires.a -pthread -o dist/stock
    printf '26 x 1 3/8\n26 x 1 3/8; 650A\n' | dist/stock examples/sizes.csv examples/tubes.txt

The first tire could fit two rims. The second has another marking that settles it:

    Undecided. Look for another marking.
      possible sizes: 37-597 or 37-590
      possible rims: 590 or 597 mm
    Fits a 590 mm rim.
      label: ETRTO 37-590
      suitable tube 7: 26 x 1 1/4-1 3/8; 32/37-590/597
      doubtful tube 6: 26 x 1 3/8

The label means a tire 37 mm wide on a 590 mm rim. A tube's number is its line in the file of tubes. A doubtful tube may fit, but could be meant for another rim or width.

With `--sidewall`, a line may also have the tire's brand, pressures and rim codes:

    echo 'Kenda 26 x 1 3/8 55 PSI' | dist/stock --sidewall examples/sizes.csv examples/tubes.txt

The answer then says what was skipped, and which codes would settle the rim:

    Undecided. Look for another marking.
      possible sizes: 37-597 or 37-590
      possible rims: 590 or 597 mm
      look for: EA3 (590), EA1 (597), S-6 (597)
      ignored: Kenda; 55 PSI

With no arguments, the program prints its usage and exits with 2. If a file is missing or the table is refused, it names the file and exits with 1.

## Call it from C

Include `tires.h`, and start from [hosts/c/stock.c](hosts/c/stock.c).

| Function | What it does |
|-|-|
| `tires_SizeTable_read(csv)` | It returns a table, or the line that's wrong and why. |
| `tires_identify(&table, typed)` | It returns `identified` with a size and a label, `undecided` with the possible sizes and rims, or `conflicting` with what each marking means. It fails if there's no marking, or one is unreadable or not in the table. |
| `tires_identify_sidewall(&table, typed)` | It does the same for a whole sidewall, and adds what was `ignored` and, if several rims remain, the codes to `look_for`. |
| `tires_find_tubes(&table, &size, stock)` | It returns the positions of the suitable, doubtful and unreadable tubes. |
| `tires_write_label(&size)` | It returns the size's label. |
| `tires_read_label(label)` | It returns the size on a label, or none. |

Text is UTF-8 with a size, and has no zero byte after it. Free each result with its `tires_drop_…` function. A size that you build yourself needs `1 <= width < rim <= 999`, or the call aborts.

## The size table

The table is a CSV file. Each row has a metric size, and the inch and French names that it's sold under. The column `codes` is optional, and has the codes of the row's rim. Put `;` between names and between codes, and quote a cell that has a comma in it.

    size,markings,codes
    37-590,26 x 1 3/8; 650x35A,EA3
    37-597,26 x 1 3/8,S-6

List a name under every size that it can mean, even one that you never stock. Without the second row, every 26 x 1 3/8 would be labeled 37-590. Likewise, list a code on at least one row of every rim that it can mean.

[examples/sizes.csv](examples/sizes.csv) is a sample, which hasn't been checked against a maker's chart. The examples on this page use it.

## What volunteers can type

| Kind | On a tire | On a tube |
|-|-|-|
| Metric | `28-622`, `622x28`, `ETRTO 28-622` | `37-590`, `28/47-622/635` |
| French | `700x28C`, `700C x 28`, `700x28` | `700x25-32C`, `700x25/32C` |
| Decimal | `26 x 1.75`, `26 x 1,75` | `26 x 1.75-2.125`, `26 x 1.75 x 2.125`, `27.5/29 x 2.1-2.4` |
| Fractional | `26 x 1 3/8`, `26x1-3/8`, `26 x 1⅜`, `28 x 1 5/8 x 1 3/8` | `26 x 1 3/8`, `27 x 1-1 1/4` |
| Partly worn | `26`, `26"`, `650A`, `28mm`, `?-590`, `37-?`, `? x 1 3/8` | Not accepted |

Put `;` between markings, though a space will do between full ones. Write decimals with a point, or with a comma and no space. A lone `28` may be inches or millimeters, so type `28"` or `28mm` if you can tell. Leave out a tube's valve.

On a tube, two decimal widths with an `x` between them are a range if the smaller comes first. Any other two, as in `26 x 1.75 x 2`, name one size, as they always do on a tire or in the table. A tube's `1.1/2` or `3/4` is a fraction, so type such a range as `1.1-2` or `3-4`.

A metric tube covers the rims between its ends, so `47-559/622` includes 571. An inch tube only covers the diameters that are printed, so `26-29 x 2.1` leaves out 27.5.

### A whole sidewall

A sidewall may also have the following, set off by spaces, line breaks, `;`, `,` or parentheses. Each divides markings as `;` does. So does a slash after a pressure, and a spaced dash before a whole number and `x`, as in `28 x 1.40 - 700x35C`.

- A rim code, such as `EA3` or `S-6`, means every size on its rims, and is refused if the table lacks it. It has two to six letters and digits, with at least one digit, and begins with a letter other than A to D or X. Case, dots and dashes don't count.
- A pressure, such as `6,0 bar` or `35 to 55psi`, is skipped. It has one or two numbers, each at most 200 psi, at most 15 bar, or from 100 to 1500 kPa.
- A word, such as `Kenda` or `Max.`, is skipped. It has two or more letters and no digit, and isn't a unit or part of a marking.

A tubular needs another kind of rim, so `tubular`, `tubulars`, `sew-up`, `sewup`, `boyau` and `tubolare` are unreadable. So is a unit without its numbers, and a number beside a word, as in `max 35`. If that number is a size, type `Kenda; 26`.

### The closest sizes

No table lists every width, so a `not_in_table` refusal may come with the `closest` sizes. They're only a hint, and the tire gets no label.

    echo '26 x 1.90' | dist/stock examples/sizes.csv examples/tubes.txt

This prints:

    "26 x 1.90" isn't in the size table.
      closest sizes: 50-559

The marking has to be the line's only marking or code, and have an inch diameter and one width, with nothing worn away. A name in the table is close if it has the same diameter and one width, at most 0.1 inch from the typed one. The hint has the sizes of the nearest close names, with all that tie, once each and in the table's order.

A typed decimal is only close to a decimal, since other kinds of width can mean other rims. A typed fraction may be close to a fraction or a whole width, and a typed whole width to any kind.

## Limits

### These can give a wrong label

In the table:

- Nothing checks that a name is under the right size, or that a size is real. The row `37-59,26 x 1 3/8` loads, and gives the label ETRTO 37-59.
- A comma with no space after it can join two names. The cell `"26 x 2,26 x 2.00"` is the one name 26 x 2.26 x 2.00, so a `26 x 2` may be labeled as another row's size. With a space after the comma, it's two names.
- If a cell with a comma isn't quoted, the rest of it can slip into another column and be ignored.
- `275 x 2`, for `27.5 x 2`, loads as a French name, and leaves its size without the inch name.
- A ditto mark never repeats the cell above, and a row that's typed inside quotes on the same line as another is lost.

In what's typed:

- A comma and a space divide markings if `x` follows the next number. So `28 x 1, 50 x 1,75` is two markings, even if `1,50` was meant.
- A pressure that's typed alone with no unit is taken for a size. `26 x 1 3/8; 35` is labeled 37-590, since that's also sold as 650x35A.

On a sidewall:

- Any length in millimeters is taken for a size, so `26 x 1 3/8 valve 35mm` is labeled 37-590.
- A code whose digit is worn away is skipped as a word, so `26 x 1 3/4 EA?` is labeled 47-571.
- A space after a decimal comma can turn the rest of a width into a pressure, so `28 x 1, 75 psi` is labeled 25-622.
- A French letter is skipped with a word if no punctuation joins them, or if more than spaces come before it. So `650 x 35 BTL` and `650 x 35 (B/TL)` are labeled 37-590, which is a 650A. It's also skipped after one number alone, as in `650mm B/TL`.
- Only the six names above mark a tubular. `700x23C` gets an ordinary label with `sew up`, with `boyaux`, or with a `sew‑up` that has a non-breaking hyphen (U+2011).
- A code such as `ISO26` loads in the table, but is read as the number 26 when it's typed.

### These can give a wrong list of tubes, or a poor hint

- A valve can't be told from a range in `700C x 25/48mm`, which suits every width from 25 to 48.
- A French diameter after a rim makes a range of rims, so `37-590/650` suits 37-597, 37-622 and 37-642 as well as 37-590.
- A slash divides markings if a number and then `x` or a dash follow it. So `700x28/47-622/635` only suits 47-622, and `26 x 1.75/2.125 x 2` only 47-559.
- A tube that's read as a size that the table lacks is in no list, not even as unreadable. That happens to `26 x 1 1/4 x 1 3/8` and `18-23 x 700`.
- A comma between digits, straight after what looks like a fraction, is a point if the tube can be read that way. So `26 x 3/4,8` is a range from 3 to 4.8, but `28 x 7/8,18/25-622` is read with 8.18 and isn't listed for 23-622.
- That comma still divides markings if its next number has `x` or a dash after it, so `26 x 2.1/2,25-559` suits 25-559. It may also divide them if a point would make a width of 6 inches or more, as in `28 x 7/8,18/23/25-622`.
- Names with two widths give no hint, so `28 x 1 5/16` only gets the rare 37-642.

### These are refused, though they may be right

In the table:

- A French name whose diameter is under 90 mm refuses the table. That catches a lost point, as in `26 x 20`.
- A cell with both a line break and a comma refuses the table, at the line where its row begins. That catches `"` as a ditto mark, which would hide rows, so keep a real cell with a comma on one line.

On a sidewall:

- A number that isn't a size or a pressure is unreadable, as in `Continental Grand Prix 5000 700x25C`, `700x25C 60 TPI` and `26 x 1.75 55 lbs`. Leave it out.
- A tread's number, such as `K35`, is taken for a rim code that the table lacks. Leave it out too.
- `37 - 622,85 psi` is unreadable. Put a space after the comma.
- A French marking with no letter is unreadable before a lone letter from A to D that punctuation joins to a word. Nothing tells the B of `650 x 35 B/TL` from that of `700x28 B/W` or `622x28 B/W`, so type `650 x 35B TL` or `700x28; B/W`.

On a tube:

- A French marking has to end with its letter if it has more than two widths, or if an earlier width has the letter. So `700x18-25C/60mm` and `700x25/28/32` are unreadable.
- A range of widths with a slash and then a dash is unreadable, whether it's `26 x 1/2,25-2,5` or `26 x 1/2.25-2.5`.
- After a fraction, a comma is a point if that would end a range under 6 inches and a slash follows, even if the tube is then unreadable. So `26 x 1-1/2,40/44/47-584` and `28 x 3/4,18/23/25-622` need a `;` in place of the comma.
- A byte order mark in the stock program's file of tubes makes the first tube unreadable.

## What's proved, and what's only tested

To check it all, run `stet prove --thorough`, and then `stet test --thorough --scripts`. `stet prove --list-claims` lists every claim.

These are proved, for any table and any text. The proofs on tires, hints and tubes start from how each marking was read.

- No table or typed text makes the library panic, short of running out of memory.
- Every label reads back as the same size.
- A tire's marking keeps each of its numbers and letters, or is refused. Outside a sidewall, only spaces, ETRTO, ISO and the signs between markings are passed over.
- An inch width keeps its notation, and only matches a name in that notation. Two widths only match a name with the same two, and a French letter only a name with that letter.
- The sizes that are offered are exactly those on which every marking and code agrees. A rim is declared exactly when there's one such size, and it's never another rim than a marking such as `37-590` gives.
- A bare number of two or three digits still matches every size that its whole marking did.
- A tire is refused exactly when it has no marking, or one that's unreadable or matches no size. The refusal names the first unreadable one, or else the first that matches none. A conflict shows just what each marking can mean.
- A hint has exactly the sizes that [its rules](#the-closest-sizes) give, and never changes a verdict or a refusal.
- Text that `tires_identify` accepts gets the same verdict as a sidewall. Apart from dividers, all of an accepted sidewall is used or listed as ignored. A skipped word has no digit from 0 to 9, and a skipped pressure ends with a unit.
- Each code to look for belongs to the possible rim beside it, and to no other possible rim.
- A tube with metric markings is suitable exactly when one includes the tire's width and rim. Any other is suitable exactly when one marking includes the tire and could mean no other rim in the table, and is otherwise doubtful if a marking may include it. [src/tube_rules.stet](src/tube_rules.stet) has these rules in full.
- A tube is unreadable exactly when it has no marking, or one that can't be read. Each list of tubes is in the stock's order, with no repeats.
- A tube's inch range never has both a decimal and a fraction, and only includes widths in a notation that it uses. A French range keeps its letter, and if any width has the letter, the widest does. No French or metric width reaches 152 mm.
- Every row of a table that loads is read, and no cell has a row from a later line inside it. Every marking in a `markings` cell becomes a name, and joining rows loses and adds nothing. No French name has a diameter under 90 mm.

These are only tested:

- Tests check where each marking begins and ends, which spellings are readable, and what each number is worth. They also check which number is the width, the diameter or the end of a range, even in a worn marking.
- Tests check which of a tube's commas are points, when its `x` makes a range, and that more than two French widths have to end with the letter.
- Tests check what counts as a word, a pressure or a code. That includes that none cuts a marking short or takes its French letter, that a tubular and a number beside a word are refused, and that words and pressures at either end of a line change no verdict.
- Tests check which spellings are the same code, and that no code to look for is left out. They also check the order and spelling of what a verdict lists.
- Tests check how a row's cells, size and codes are read, and when a table is refused.
- `test/hosts.sh` tests the C side, and types the label of every possible size back in as a marking.

The limits on a size that C builds are checked on every call.
