# Notes

## Rules that must always hold
1. A decimal width is never taken for a fractional one, or the reverse, so 26 x 1.75 isn't 26 x 1 3/4. That goes for a tube's range too, however its ends are joined.
2. A rim is declared only when every marking and code agrees and one size remains. No size is offered against one of them, and none is skipped or cut short, even if it can't be read or found.
3. No size that fits every marking is left out of the possible sizes.
4. Every label reads back as the same whole-millimeter size.
5. A marking with two widths never matches a name that has other widths, or only one.
6. Text that `identify` accepts gets the same verdict as a sidewall.
7. Words and pressures never decide a size: adding skipped ones at either end of a line, set off by `;`, changes no verdict.
8. A hint only has sizes that the table lists under the typed diameter, and never changes a verdict or a refusal.
9. A tube is never called suitable if its marking could be meant for another rim instead.
10. A number with no letter never extends a tube's range past a width that has its letter.
11. A tube is never called suitable because the digits after its decimal comma were taken for another marking's width, unless an `x` or a dash follows them.
12. In a table that loads, no row is hidden inside another row's cell, and no French name has a diameter under 90 mm.
13. Nothing that a volunteer types can crash the stock program.

## Other rules

### Markings
- One candidate is one size, width included. `700C` leaves several widths, so it declares no rim, though they're all on 622 mm.
- A tire's metric marking that the table lacks is refused, since `28-662` is more likely a slip than a new rim. A real size that's missing needs a row.
- Nothing is converted between inches and millimeters. An inch or French marking only means a size by a name that the table lists for it, except that a diameter with no letter, as in `622x28`, may be the rim's own.
- A whole inch width is a notation of its own, so `26 x 2` matches neither `26 x 2.0` in the table nor a tube's `1.75-2.125`. A diameter goes by its value alone, so 12 1/2 is 12.5.
- Fractions are halves, quarters, eighths or sixteenths, in lowest terms, and `1.1/2` is one and a half. Any other spelling, such as `13/8`, `1,3/8` or `1.3 / 8`, is refused.
- `20 x 2, 20` and `20 x 2, 20"` are refused, since they may be decimals.
- A whole number with more than three digits is refused, even if it begins with zeros.
- The two widths of `28 x 1 5/8 x 1 3/8` may come in either order, and `28 x 1 3/8` may be that marking with one worn away.
- A lone `28` or `28 x ?` may be a diameter in inches, or any French or metric width or diameter, but `?x28` is only millimeters. Beside a dash and a `?`, a number is the metric width if it comes first and otherwise the rim, so `622-?` matches nothing.
- Outside a sidewall, the only words that are skipped are ETRTO and ISO, with or without a colon. A sidewall doesn't list them as ignored.
- An undecided verdict has its sizes in the table's order, and each of their rims once, from the smallest up. A conflict has its markings in the order that they were typed.
- A name that isn't close never hides one that is. So the hint for `26 x 1.40` is the size of 26 x 1.50, though 26 x 1 3/8 is nearer.

### Tubes
- A tube's markings are alternatives. A range that has only one of the two widths in a tire's name is doubtful. A tube with a metric marking is never doubtful, since only its metric ones count.
- An `x` between two rising decimals under 10 is a dash wherever it stands. So `26 x 1.5 x 1.75 x 2.125` is one range, and `1.75 x 2.125`, which has no diameter, is unreadable.
- A tube is unreadable if a range of widths or rims runs backward, goes from a decimal to a fraction, or reaches a rim that's half as large again. So is one with a width over 150 mm, which is more likely a rim, as in `700x23C-622`.
- `700x25/28-32C` is divided at its slash, and so is unreadable. `700x28C / 28/47-622` is unreadable too, since either slash could be the divider.
- Each comma after what looks like a fraction is settled by itself, so one tube may have both a point and a divider there. Its next number may be a fraction or a decimal, which has one place if it has a comma. So the first comma of `28 x 7/8,27,5 x 2` divides markings, and that of `26 x 3/4,8,26 x 4` is a point.

### The table
- One bad row refuses the whole table, and so does having no rows. Rows for the same size are joined, and other columns are ignored.
- A line break and a comma in one cell refuse the table even in the header, and a carriage return by itself counts as a line break.
- The `codes` cell may be empty, or have spaces around a code or a spare `;`. A code's letters are A to Z.

### Sidewalls
- Codes to look for go by rim, and then in the order of that rim's rows. Each is spelled as it first is anywhere in the table.
- A word's letters may be of any alphabet. A sign such as `⅜` counts as a digit, and bytes that aren't UTF-8 are refused.
- Neither case nor punctuation makes a word of a tubular's name, a unit or `mm`, so `Tubular.` and `bar/psi` are unreadable. The dash of `sew-up` may be `–`.
- What could be part of a marking where it stands isn't a word or a code. So `700 Cx 28`, `28 mm-622` and `ISO622` are markings, but the `CX` of `Schwalbe CX Comp` is a word.
- `AX`, `BX`, `CX` and `DX` are words after a whole marking, which is an unworn one with a diameter, a width and, if it may be French, a letter. So `700x23C CX 120 psi` is labeled, but `650 x 35 BX 65 psi`, `622x23 CX 120 psi` and `700C CX 120 psi` are unreadable.
- A lone letter that punctuation joins to a word refuses the line after a worn French marking too, as in `650 x ? B/TL` and `? x 35 B/TL`. Any sign counts as punctuation, as in `B+TL`.
- A number beside a word is only unreadable if it has no unit, so `Kenda 27.5` is and `Kenda 26"` isn't.
- A comma between digits doesn't set off a pressure if it may be a decimal point. So `26 x 1,75 psi` and `700x28,85 psi` are unreadable, but `37-622,85 psi` and `26 x 2, 65 psi` aren't.
- A dash only divides markings if a width follows the `x`, so `28 - 622 X-King` is one marking and a word.
