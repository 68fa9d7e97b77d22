# Reviews

## 2027-01-08, at 425cf56

I found two small bugs. Neither gives a wrong rim with the sample table, which every case here uses unless it says otherwise.

### What I tried
All of it went through the stock program.
- About 350 tires, sidewalls and tubes by hand, and 30 odd tables: cut short, with stray quotes, repeated columns, other line ends and a byte order mark.
- 400,000 random lines. None crashed it or broke rule 10 or 11 of NOTES.md.
- 200,000 sidewalls built from a known size, with words and pressures in any order. Each got the right verdict, or was refused as in bug 2.
- 63,300 inch markings on 150 random tables, against a separate model of the closest sizes. Every hint agreed.
- 48 lines that repeat one piece 300,000 times. None took over 1.5 s.

### Bugs
**1. A marking with the same width twice matches names that have another width.**
- Input: the tube `28 x 1 5/8 x 1 5/8`, and the tires `28-622`, `32-622`, `37-622`, `40-622` and `47-622`.
- Right answer: it's suitable for none of them. README.md says that such a marking names one size, and no row has that name. Each of the five shares just one of its two widths with the tube. The tube `28 x 1 5/8` is only doubtful for them, and `28 x 1 5/8 x 1 3/4` only suits 47-622.
- What it did: it called the tube suitable for all five, from 28 to 47 mm.
- Tires do it too. `28 x 1 1/8 x 1 1/8` isn't in the table, but is labeled ETRTO 28-622, which is sold as 28 x 1 5/8 x 1 1/8. With just the rows `47-622,28 x 1 5/8 x 1 3/4` and `44-622,28 x 1 5/8 x 1 5/8`, the tire `28 x 1 5/8 x 1 5/8` should be labeled 44-622, but is undecided between the two.

**2. The word `CX` refuses a sidewall if it has a marking before it and a number after it.** So do `AX`, `BX` and `DX`.
- Input, with `--sidewall`: `Vittoria 700x23C CX 120 psi`.
- Right answer: the label ETRTO 23-622, with `Vittoria`, `CX` and `120 psi` ignored, as with `SC` in place of `CX`. By README.md and NOTES.md, it's a word unless it could be part of a marking where it stands. It can't be here, since `700x23C` already has its width and letter, and the 120 is a pressure.
- What it did: `"700x23C CX" isn't a tire marking.` It also refuses `Vittoria 23-622 CX 700x23C` and `26 x 1.75 DX 65 psi`.

### For the owner to decide
These follow the written rules, but could hurt a user. The worst are first.

**A wrong label, with no warning**
- **Two ditto marks in the table hide a row.** Take the header `size,markings,note` and the rows `37-590,26 x 1 3/8,"` and `37-597,26 x 1 3/8,"`. That's valid CSV with one row, whose note has two lines. So it loads, and every `26 x 1 3/8` is labeled 37-590.
- **A pressure with no unit settles a rim.** `26 x 1 3/8; 35` and the sidewall `26 x 1 3/8 max (35)` are labeled 37-590, though they may be for 597 mm.
- **Other names for a tubular get an ordinary label,** as with `700x23C sew up`, `sew-ups`, `boyaux` or `tubolari`. So does `sew‑up` with a non-breaking hyphen, which looks just like the name that's refused.
- **A space after a decimal comma can lose the width.** The sidewall `28 x 1, 75 - 65 psi` is labeled 25-622, since `75 - 65 psi` passes for a pressure though it runs backward. `28 x 1,75` is 47-622.
- **An unquoted decimal comma in the table can load.** Under the header `size,markings,note`, the row `47-622,28 x 1,75` gets a `28 x 1` labeled 47-622.

**Tubes**
- **A valve's length can be taken for a width.** `700C x 25/48mm` is suitable for 47-622.
- **Some tubes are left out of every list, and aren't called unreadable.** `26 x 1 1/4 x 1 3/8`, `26 x 2 x 2.125` and `18-23 x 700` are listed for no tire. `26 x 1.75/2.125 x 2` is divided at its slash, so it's only listed for 47-559.

**Hints**
- **A whole width brings in another rim** (the second open question in NOTES.md). `26 x 1.10` gets 25-571 before 25-559, and `26 x 2.05` gets 50-584 before two sizes on 559 mm.
- **Leaving out names with two widths can leave only a rare rim.** `28 x 1 5/16` gets 37-642 alone, though `28 x 1 1/4` is labeled 32-622 and `28 x 1 3/8` may be 37-622.
- **A decimal and a fraction are never close,** which departs from the ticket (the first open question). I'd keep it, since `20 x 1.80` would otherwise point to the 419 mm rim too.

## 2027-01-08, second review, at 452c46f

I found two more small bugs, both at a comma. Neither gives a tire a wrong label. The code hasn't changed since the review above, so its bugs and questions still stand. Every case uses the sample table unless it says otherwise.

### What I tried
I looked where the first review didn't: at direct calls from C, and at tubes, tables and worn markings built from known answers.
- A caller of my own, with the address and undefined-behavior sanitizers: odd labels, empty input, text of several lines, results kept after their input and table were freed, and 8 threads on one table. Nothing leaked or crashed, and the threads agreed.
- 60,000 tubes in many spellings on 150 random tables, against a separate model. They only differed where a slash could also make a fraction, as in `26 x 1/2` or `12.5/16 x 1.75`. That led to bug 1.
- 60,000 worn and combined markings on those tables, with and without `--sidewall`. None lost its real size.
- 4,536 sidewalls, with each kind of divider between a marking and a word or pressure. Apart from bug 2, the only refusals were at a comma that could be a decimal point.
- About 350 lines and 45 tables by hand. A table of 40,000 different sizes loaded and answered in 1.4 s.

### Bugs
**1. A tube's range is cut at its decimal comma if it begins like a fraction, and the rest can widen the next marking.**
- Input: the fat tube `26 x 3/4,8 / 100-559`, for 3 to 4.8 inches, and the tire `25-559`.
- Right answer: it doesn't fit, since its metric marking is for 100 mm. That's the answer for `26 x 3/4.8 / 100-559` and `26 x 3,0/4,8 / 100-559`, and README.md takes a comma for a decimal point.
- What it did: it called the tube suitable for all six sizes on the 559 mm rim, from 25 to 57 mm, with no warning.
- With no marking after it, such a tube is unreadable. `26 x 1/2,125` is, though `26 x 1/2.125` is read as a range.

**2. A comma after a rim doesn't set off a pressure if there's a space before the rim.**
- Input, with `--sidewall`: `37 - 622,85 psi`.
- Right answer: the label ETRTO 37-622, with `85 psi` ignored, as for `37-622,85 psi` and `37 - 622, 85 psi`. By NOTES.md, a comma only fails to set off a pressure if it may be a decimal point, and 622,85 is neither a size nor a pressure in psi.
- What it did: `"85 psi" isn't a tire marking.` It also refuses `Kenda 47 - 559,4.5 bar` and `26 x 1 3/8 (ISO 590,55 psi)`.

### For the owner to decide
These could be meant, but could hurt a user. The worst are first.

**A wrong label, with no warning**
- **A comma with no space can join two names in the table.** With the header `size,markings` and the rows `50-559,"26 x 2,26 x 2.00"` and `50-584,26 x 2`, every `26 x 2` is labeled 50-584. The first cell loads as one name, 26 x 2.26 x 2.00. README.md and NOTES.md say that a comma divides markings if `x` follows the next number, and don't say that this one needs a space. But `26 x 1,75 x 2` needs the present reading.
- **A French letter that's joined to a word is skipped with it.** The sidewalls `650 x 35 B/TL` and `650 x 35 B-Confort` are labeled 37-590, which is a 650A, though 650B is a 584 mm rim. `650 x 35 B` and `650 x 35B/TL` are refused.
- **Any length in millimeters on a sidewall is taken for a size,** even beside a word. `700C max rim 25mm` is labeled 25-622, and `26 x 1 3/8 valve 35mm` is labeled 37-590.
- **A code whose digit is worn away is skipped as a word.** `26 x 1 3/4 EA?` is labeled 47-571, though neither EA1 nor EA3 is for that rim. `S-?` refuses the line.
- **A size in the table may have any rim.** The row `37-59,26 x 1 3/8`, with a digit lost, loads and gives the label ETRTO 37-59. A French name or a tube with a diameter under 90 mm is refused.

**Tubes**
- **A French diameter after a rim makes a range of rims.** `37-590/650` is suitable for 37-597, 37-622 and 37-642.
- **A French range that ends with its rim keeps only its last width.** `700x28/47-622/635` is divided at its first slash, so it's listed for 47-622 alone, and isn't called unreadable.
- **A byte order mark makes the first tube unreadable** in the stock program, though the table may have one.
