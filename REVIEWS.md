# Reviews

## 2027-01-08, at 425cf56

I found two small bugs. Neither gives a wrong rim with the sample table, which every case here uses unless it says otherwise.

### What I tried
All of it went through the stock program.
- About 350 tires, sidewalls and tubes by hand, and 30 odd tables: cut short, with stray quotes, repeated columns, other line ends and a byte order mark.
- 400,000 random lines. None crashed it or broke rule 10 or 11 of NOTES.md.
- 200,000 sidewalls built from a known size, with words and pressures in any order. Each got the right verdict, or was refused as in bug 2.
- 63,300 inch markings on 150 random tables, against a separate model of the closest sizes. Every hint agreed.
- 48 lines that repeat one piece 300,000 times. None took over 1.5 s.

### Bugs
**1. A marking with the same width twice matches names that have another width.**
- Input: the tube `28 x 1 5/8 x 1 5/8`, and the tires `28-622`, `32-622`, `37-622`, `40-622` and `47-622`.
- Right answer: it's suitable for none of them. README.md says that such a marking names one size, and no row has that name. Each of the five shares just one of its two widths with the tube. The tube `28 x 1 5/8` is only doubtful for them, and `28 x 1 5/8 x 1 3/4` only suits 47-622.
- What it did: it called the tube suitable for all five, from 28 to 47 mm.
- Tires do it too. `28 x 1 1/8 x 1 1/8` isn't in the table, but is labeled ETRTO 28-622, which is sold as 28 x 1 5/8 x 1 1/8. With just the rows `47-622,28 x 1 5/8 x 1 3/4` and `44-622,28 x 1 5/8 x 1 5/8`, the tire `28 x 1 5/8 x 1 5/8` should be labeled 44-622, but is undecided between the two.

**2. The word `CX` refuses a sidewall if it has a marking before it and a number after it.** So do `AX`, `BX` and `DX`.
- Input, with `--sidewall`: `Vittoria 700x23C CX 120 psi`.
- Right answer: the label ETRTO 23-622, with `Vittoria`, `CX` and `120 psi` ignored, as with `SC` in place of `CX`. By README.md and NOTES.md, it's a word unless it could be part of a marking where it stands. It can't be here, since `700x23C` already has its width and letter, and the 120 is a pressure.
- What it did: `"700x23C CX" isn't a tire marking.` It also refuses `Vittoria 23-622 CX 700x23C` and `26 x 1.75 DX 65 psi`.

### For the owner to decide
These follow the written rules, but could hurt a user. The worst are first.

**A wrong label, with no warning**
- **Two ditto marks in the table hide a row.** Take the header `size,markings,note` and the rows `37-590,26 x 1 3/8,"` and `37-597,26 x 1 3/8,"`. That's valid CSV with one row, whose note has two lines. So it loads, and every `26 x 1 3/8` is labeled 37-590.
- **A pressure with no unit settles a rim.** `26 x 1 3/8; 35` and the sidewall `26 x 1 3/8 max (35)` are labeled 37-590, though they may be for 597 mm.
- **Other names for a tubular get an ordinary label,** as with `700x23C sew up`, `sew-ups`, `boyaux` or `tubolari`. So does `sew‑up` with a non-breaking hyphen, which looks just like the name that's refused.
- **A space after a decimal comma can lose the width.** The sidewall `28 x 1, 75 - 65 psi` is labeled 25-622, since `75 - 65 psi` passes for a pressure though it runs backward. `28 x 1,75` is 47-622.
- **An unquoted decimal comma in the table can load.** Under the header `size,markings,note`, the row `47-622,28 x 1,75` gets a `28 x 1` labeled 47-622.

**Tubes**
- **A valve's length can be taken for a width.** `700C x 25/48mm` is suitable for 47-622.
- **Some tubes are left out of every list, and aren't called unreadable.** `26 x 1 1/4 x 1 3/8`, `26 x 2 x 2.125` and `18-23 x 700` are listed for no tire. `26 x 1.75/2.125 x 2` is divided at its slash, so it's only listed for 47-559.

**Hints**
- **A whole width brings in another rim** (the second open question in NOTES.md). `26 x 1.10` gets 25-571 before 25-559, and `26 x 2.05` gets 50-584 before two sizes on 559 mm.
- **Leaving out names with two widths can leave only a rare rim.** `28 x 1 5/16` gets 37-642 alone, though `28 x 1 1/4` is labeled 32-622 and `28 x 1 3/8` may be 37-622.
- **A decimal and a fraction are never close,** which departs from the ticket (the first open question). I'd keep it, since `20 x 1.80` would otherwise point to the 419 mm rim too.
