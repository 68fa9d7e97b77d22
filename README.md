# Bicycle tire markings

A library for a workshop's stock program in C. It reads the inch, French and metric sizes on a donated tire, checks them against your size table, and returns the possible sizes, a shelf label and the tubes that suit it. Your program keeps the files, the inventory and the printer.

## Try it

    stet build --lib c tires.stet -o dist/c
    cc -O2 -iquote dist/c hosts/c/stock.c dist/c/libtires.a -pthread -o dist/stock
    printf '26 x 1 3/8\n26 x 1 3/8; 650A\n' | dist/stock examples/sizes.csv examples/tubes.txt

Each line is one tire, and this prints:

    Undecided. Look for another marking.
      possible sizes: 37-597 or 37-590
      possible rims: 590 or 597 mm
    Fits a 590 mm rim.
      label: ETRTO 37-590
      suitable tube 7: 26 x 1 1/4-1 3/8; 32/37-590/597
      doubtful tube 6: 26 x 1 3/8

With `--sidewall` as its first argument, it reads [a whole sidewall](#a-whole-sidewall). Then `Kenda 26 x 1 3/8 55 PSI` prints:

    Undecided. Look for another marking.
      possible sizes: 37-597 or 37-590
      possible rims: 590 or 597 mm
      look for: EA3 (590), EA1 (597), S-6 (597)
      ignored: Kenda; 55 PSI

## Call it from C

Include `tires.h`, and start from [hosts/c/stock.c](hosts/c/stock.c).

| Function | Returns |
|-|-|
| `tires_SizeTable_read(csv)` | A table, or the line that's wrong and why |
| `tires_identify(&table, typed)` | `identified` with a size and a label, `undecided` with the possible sizes and rims, or `conflicting` with what each marking means. It fails if there's no marking, or one is unreadable or not in the table. A `not_in_table` has that `marking`, and any [`closest` sizes](#the-closest-sizes) |
| `tires_identify_sidewall(&table, typed)` | The same verdicts and refusals for a whole sidewall. A verdict comes with the words and pressures that were `ignored`, and if several rims remain, the codes to `look_for` |
| `tires_find_tubes(&table, &size, stock)` | The positions of the suitable, doubtful and unreadable tubes. A doubtful one may fit, but could be meant for another rim or width |
| `tires_write_label(&size)` | A label such as `ETRTO 37-590`, for a tire 37 mm wide on a 590 mm rim |
| `tires_read_label(label)` | The size on a label, or none |

Text is UTF-8 with a size, and has no zero byte after it. Free each result with its `tires_drop_…` function. A size that you build yourself needs `1 <= width < rim <= 999`, or the call aborts.

## What volunteers can type

| Kind | On a tire | On a tube |
|-|-|-|
| Metric | `28-622`, `622x28`, `ETRTO 28-622` | `37-590`, `28/47-622/635` |
| French | `700x28C`, `700C x 28`, `700x28` | `700x25-32C`, `700x25/32C` |
| Decimal | `26 x 1.75`, `26 x 1,75` | `26 x 1.75-2.125`, `26 x 1.75 x 2.125`, `27.5/29 x 2.1-2.4` |
| Fractional | `26 x 1 3/8`, `26x1-3/8`, `26 x 1⅜`, `28 x 1 5/8 x 1 3/8` | `26 x 1 3/8`, `27 x 1-1 1/4` |
| Partly worn | `26`, `26"`, `650A`, `28mm`, `?-590`, `37-?`, `? x 1 3/8` | Not accepted |

Put `;` between markings, though a space will do between full ones. A lone `28` may be inches or millimeters, so type `28"` or `28mm` if you can tell. Leave out a tube's valve, and leave out brands and pressures unless it's a whole sidewall.

**A comma divides markings if `x` follows the next number.** So `28 x 1, 50 x 1,75` is a 28 x 1 and a 50 x 1,75, even if `1,50` was meant. Put no space after a decimal comma.

A tube's French marking has to end with its letter if it has more than two widths, or if an earlier width has the letter after it. So `700x18-25C/60mm`, with its valve's length, is unreadable, and so is `700x25/28/32`. **A valve can't be told from a range in `700C x 25/48mm`,** which is read as every width from 25 to 48, since there's no limit on how far a tube stretches.

On a tube, two decimal widths with an `x` between them, the smaller first, are a range, just as with a dash. An `x` between any other two, as in `26 x 1.75 x 2` or `26 x 2.125 x 1.75`, names one size, as it always does on a tire or in the table. A tube's `1.1/2` or `3/4` is a fraction, so type such a range with a dash, as `1.1-2` or `3-4`.

On a tube, a comma between digits straight after what looks like a fraction is a decimal point whenever the tube can be read that way. So `26 x 3/4,8` is a range from 3 to 4.8, but `26 x 1 1/2,40/47-584` is two markings. The rule has limits, which a `;` between markings and a point in decimals both avoid:

- **A comma whose next number has `x` or a dash after it still divides markings,** as in `28 x 7/8,23-622`. So `26 x 2.1/2,25-559` suits 25-559, and `26 x 1/2,25-2,5` is unreadable.
- **A comma that was meant to divide may be taken for a point.** `28 x 7/8,18/25-622` is read as 28 x 7/8.18 and 25-622, so it isn't listed for 23-622.
- **If a point would end a range under 6 inches and a slash follows, it's a point even if the tube is then unreadable.** So `26 x 3/4,8 / 100/120-559` is unreadable, as it is with `4.8`, and so is `28 x 3/4,18/23/25-622`. No tire is as wide as 8.18, so `28 x 7/8,18/23/25-622` is two markings, and a real range of 6 inches or more would be cut there too.

A metric tube covers the rims between its ends, so `47-559/622` includes 571. An inch tube only covers the diameters that are printed, so `26-29 x 2.1` leaves out 27.5.

## A whole sidewall

A sidewall may also have these, set off by spaces, line breaks, `;`, `,` or parentheses. Each divides markings as `;` does. So does a slash after a pressure, and a dash with a space on each side before a whole number and `x`, as in `28 x 1.40 - 700x35C`.

| Kind | Such as | What it is | What happens |
|-|-|-|-|
| Rim code | `EA3`, `e.a.3`, `S-6` | Two to six letters and digits, with at least one digit, beginning with a letter other than A to D or X. Case, dots and dashes don't count | It means every size on its rims. It's refused if the table lacks it |
| Pressure | `6,0 bar`, `35 to 55psi`, `240-380 kPa` | One or two numbers and a unit. Each is at most 200 psi, at most 15 bar, or from 100 to 1500 kPa | It's skipped |
| Word | `Kenda`, `Max.` | Two or more letters and no digit, unless it's a unit or part of a marking | It's skipped |

`tubular`, `tubulars`, `sew-up`, `sewup`, `boyau` and `tubolare` are unreadable, since that tire needs another kind of rim. So is a unit without its numbers, and a number beside a word, as in `max 35` or `Sprint 28`. If that number is a size, type `Kenda; 26`.

A French marking with no letter is unreadable if only spaces come between it and a lone letter from A to D that punctuation joins to a word. Nothing tells the B of `650 x 35 B/TL`, a 650B, from that of `700x28 B/W`, so type `650 x 35B TL` or `700x28; B/W`. That goes for `622x28 B/W` too, since its 622 could be French.

- **A letter is still skipped with its word if no punctuation joins them, or if more than spaces come before it.** So `650 x 35 BTL` and `650 x 35 (B/TL)` are labeled 37-590, which is a 650A. It's also skipped after one number alone, as in `650mm B/TL`.
- **Leave out a tread's number, such as `K35`.** It can't be told from a rim code, so it refuses the line.
- **A pressure that's typed alone with no unit is still taken for a size.** `26 x 1 3/8; 35` is labeled 37-590, since that's also sold as 650x35A.
- **Any other name for a tubular is skipped as a word.** So `700x23C sew up` and `700x23C boyaux` get an ordinary label.
- **A code such as `ISO26` can't be typed as a code.** The table loads, but what's typed is read as the number 26.

## The closest sizes

No table lists every width. So with or without `--sidewall`, `26 x 1.90` prints:

    "26 x 1.90" isn't in the size table.
      closest sizes: 50-559

It's only a hint, and the tire gets no label and no tubes. The marking has to be the line's only marking or code, and have an inch diameter and one width, with nothing worn away. A name in the table is close if it has the same diameter and one width, at most 0.1 inch from the typed one. The hint has the sizes of the nearest close names, with all that tie, in the table's order. If no name is close, there's no hint.

**A decimal and a fraction are never close,** since they can mean different rims. So `26 x 1.375` gets no hint from 26 x 1 3/8. Nor is a whole width in the table close to a typed decimal, so `26 x 2.05` gets none from 26 x 2. It may be close to a typed fraction, and a typed whole width may be close to either kind.

## The size table

It's a CSV file with a metric size on each row, and the inch and French markings that it's sold under. The column `codes` is optional, and has the codes of the row's rim, with `;` between them:

    size,markings,codes
    37-590,26 x 1 3/8; 650x35A,EA3
    37-597,26 x 1 3/8,S-6

Quote a cell that has a comma in it, such as `"26 x 1,75"`, or the rest of it can slip into another column and be ignored. A French name whose diameter is under 90 mm refuses the table, which catches a lost point such as `26 x 20` for `26 x 2.0`. **It doesn't catch `275 x 2` for `27.5 x 2`,** which loads as a French name and leaves that size without its inch name.

A cell that has both a line break and a comma refuses the table, at the line where its row begins. That catches `"` as a ditto mark, which makes one cell of the rows from one mark to the next. **It also refuses a real cell with both,** such as a long note, or `26 x 1,75` on one line and `650x47` on the next. So keep such a cell on one line. A ditto mark never repeats the cell above, and a row that's typed inside quotes on the same line as another isn't caught.

**List a marking under every size that it can mean,** even one that you never stock. Without the second row, every 26 x 1 3/8 would be labeled 37-590. **List a code under every rim that it can mean,** too, or it will rule out the others. One row of each rim is enough. [examples/sizes.csv](examples/sizes.csv) is a sample, which hasn't been checked against a maker's chart.

## What's proved, and what's tested

These are proved, for any table and any text. The proofs on tires, hints and tubes start from how each marking was read, and much of that reading is only tested, as the last list says.

**Labels**
- A label reads back as the same size.

**Typed text** (on a sidewall, this goes for what's left between the words, pressures, codes and dividers)
- All of it goes into the markings. The exceptions are spaces, ETRTO and ISO with or without a colon, and a `;`, `,`, parenthesis, slash or line break outside a marking.
- A tire's marking keeps each of its numbers and letters, or else is refused.
- The letters A to D, and whole numbers with no inch mark, are read as what they spell.
- An inch width keeps its notation, on a tire or a tube. It's whole if it's all digits, decimal if it has only a point or comma besides, and otherwise fractional.

**Tires**
- A marking matches a size exactly when each part that could be read agrees with that size, or with one of its names. An inch width only matches in its own notation, and a French letter only a name with that letter. A marking with two inch widths only matches a name with those same two, in either order, and one width matches a name that has it.
- If all that's left of a marking is a bare number of two or three digits, such as the 28 of `28-630`, it still matches every size that the marking did. It may be typed alone or as `28 x ?`.
- The sizes that are offered are exactly those in the table on which every marking agrees. A rim is declared exactly when there's one of them, and it's never another rim than a marking such as `37-590` gives.
- An undecided verdict has each of its sizes' rims once, from the smallest up. A conflict has every marking, in order, with just the sizes that it can mean.
- Text is refused exactly when it has no marking, or one that's unreadable or matches no size. The refusal names the first unreadable one, or else the first that matches none.

**The closest sizes**
- A marking that the table lacks comes with exactly the sizes that [the rules above](#the-closest-sizes) give, once each and in the table's order.
- Each of them has a name in the table with the typed diameter, and that name is a decimal if a decimal was typed, and isn't one if a fraction was.
- The rules for tires hold whether or not there's a hint, so it never changes a verdict, or which marking is refused and why.

**Sidewalls**
- Text that `tires_identify` accepts gets the same verdict, with nothing ignored.
- Unless it's refused, all of the text is kept as markings or codes, or listed as ignored, apart from a slash or dash that divides markings. What's skipped as a word has no digit from 0 to 9, and what's skipped as a pressure ends with a unit.
- The rules for tires, above, hold for the markings and codes that are found. A code matches exactly the sizes on its rims, so no size is offered against one.
- Only an undecided verdict has codes to look for. Each belongs to the rim beside it, which is a possible one, and to no other possible rim.

**Tubes** (the rules are in [src/tube_rules.stet](src/tube_rules.stet))
- A tube with metric markings is suitable exactly when one of them includes the tire's width and rim, and is never doubtful.
- Any other tube is suitable exactly when one marking includes the tire and could mean no other rim in the table. Failing that, it's doubtful exactly when a marking includes the tire, or an inch range includes one of the two widths in the tire's name.
- A marking with two widths, such as `28 x 1 5/8 x 1 3/8`, only includes a tire whose name has those same two.
- Nothing in a tube's text is changed before it's read, except that a comma between digits may become a point.
- A tube is unreadable exactly when it has no marking, or one that can't be read. Each list is in the stock's order, with no repeats.
- Every width in a French or metric range is under 152 mm, so a rim of that size or more is never taken for a width.
- If any width in a French range has the letter straight after it, so does the widest.
- Two decimal widths with the smaller first are never read as one name with two widths, as `28 x 1 5/8 x 1 3/8` is.
- An inch range never has both a decimal and a fraction, and only includes widths in a notation that it uses. A French range keeps its letter, and then only includes names with that letter.

**The table**
- As many rows are read as the file has after its header. A quoted cell may run over several lines, which then count as one row.
- No cell of a table that loads has both a line break and a comma, even in the header, so none has a row from a later line inside it.
- When a row's `markings` cell is read, every marking in it becomes a name.
- Joining the rows that were read neither loses nor adds a size, a name or a code's rim.
- No French name in a table that loads has a diameter under 90 mm.

**Crashes**
- No table or typed text makes the library panic, short of running out of memory.

These are only tested:

- Where one marking ends and the next begins, and how it's spelled in a refusal or a conflict.
- Which spellings are readable, what kind of marking each is, and which number is the width, the diameter or the end of a range.
- That what's left of a worn marking is read as the right part, apart from a bare number. Given that, it's proved that wear loses no size.
- That a tube's French marking with more than two widths has to end with its letter, and that an `x` between two rising decimals gives the same range as a dash.
- Which of a tube's commas are decimal points, and so that the digits after one aren't taken for another marking's width.
- What counts as a word, a pressure or a code, and where each begins and ends. So it's only tested that none cuts a marking short or takes its French letter, that the six names for a tubular and a number beside a word are refused, and that adding words and pressures at either end of a line changes no verdict.
- Which spellings are the same code, such as `EA3` and `e.a.3`, and that different codes are kept apart.
- That no code to look for is left out, and the order and spelling of those codes and of what's ignored.
- The value of a decimal, a fraction, or a number with an inch mark, such as `26"`.
- That each row's names go under its own size, and its codes under its own rim. That includes finding its cells, and reading its size and its codes.
- When and how a table is refused.
- That a verdict's sizes are listed in the table's order.
- The C side, by `test/hosts.sh`, which also types the label of every possible size back in as a marking.

The limits on a size that C builds are checked on every call. Nothing checks that a name in your table is under the right size.
