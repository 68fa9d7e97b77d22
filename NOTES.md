# Notes

## Rules that must always hold
1. A decimal width is never taken for a fractional one, or the reverse: 26 x 1.75 isn't 26 x 1 3/4.
2. A rim is declared only when every marking agrees and one size remains. A marking that can't be read or found is never skipped.
3. No size that fits every marking is left out of the possible sizes.
4. Every label reads back as the same whole-millimeter size.
5. A tube is never called suitable if its marking could be meant for another rim instead.
6. Nothing that a volunteer types can crash the stock program.
7. A number with no letter never extends a tube's range past a width that has its letter.
8. A tube's decimal range never covers a fractional width, however its ends are joined.
9. No French name in a table that loads has a diameter under 90 mm.
10. Text that `identify` accepts gets the same verdict as a sidewall.
11. Words and pressures never decide a size: adding skipped ones at either end of a line, set off by `;`, changes no verdict.
12. No size is offered against a code or marking that was typed, and none of them is skipped or cut short.
13. A hint of the closest sizes never changes a verdict or a refusal.
14. A hint only has sizes that the table lists under the typed diameter.
15. No row of a table that loads is hidden inside another row's cell.
16. A marking with two widths never matches a name that has other widths, or only one.
17. A tube is never called suitable because the digits after its decimal comma were taken for another marking's width, unless an `x` or a dash follows them.

## Other rules
- One candidate is one size, width included. `700C` leaves several widths, so it declares no rim, though they're all on 622 mm.
- A tire's metric marking that the table lacks is refused, since `28-662` is more likely a slip than a new rim. A real size that's missing needs a row.
- A whole inch width is a notation of its own, so `26 x 2` matches neither `26 x 2.0` in the table nor a tube's `1.75-2.125`. A diameter goes by its value alone, so 12 1/2 is 12.5.
- Fractions are halves, quarters, eighths or sixteenths, in lowest terms. `13/8` is refused, and `1.1/2` is one and a half. On a tube too, `1.1/2` and `3/4` are fractions and not ranges.
- A fraction that's spaced or joined in another way, such as `1,3/8` or `1.3 / 8`, is refused. So are `20 x 2, 20` and `20 x 2, 20"`, which may be decimals.
- A whole number with more than three digits is refused, even if it begins with zeros.
- The two widths of `28 x 1 5/8 x 1 3/8` may come in either order, and `28 x 1 3/8` may be that marking with one worn away. A tube's range that has only one of the two is doubtful.
- An `x` between two rising decimals under 10 is a dash wherever it stands on a tube. So `26 x 1.5 x 1.75 x 2.125` is one range, and `1.75 x 2.125`, which has no diameter, is unreadable.
- A diameter in millimeters with no letter, as in `700x28`, may be French or the rim's own.
- A lone `28` or `28 x ?` may be a diameter in inches, or any French or metric width or diameter. `28"` is only inches, and `28mm` and `?x28` are only millimeters. Beside a dash and a `?`, a number is the metric width if it comes first and otherwise the rim, so `622-?` matches nothing.
- Nothing is converted between inches and millimeters. An inch or French tube only fits a size by a marking that the table lists for it, or by the rim's own diameter.
- A tire's markings all have to agree, but a tube's are alternatives. If a tube has a metric marking, only its metric ones count.
- A metric tube covers the rims between its ends, and an inch tube only the diameters that are printed.
- A tube is unreadable if a range of widths or rims runs backward, goes from a decimal to a fraction, or reaches a rim that's half as large again. So is one with a width over 150 mm, which is more likely a rim, as in `700x23C-622`.
- A slash divides two markings if a number and then `x` or `-` follow it, as in `28-622/700x28C`. So a tube's `700x25/28-32C` is unreadable, though `700x25/28/32C` is a range. `700x28C / 28/47-622` is unreadable too, since either slash could be the divider.
- A comma and a space divide markings if an `x` follows the next number, so `28 x 1, 50 x 1,75` is two markings. With no space it's a point wherever it makes a decimal, so `26 x 2,26 x 2.00` is one.
- The tube `28 x 3/4,18/23/25-622` is unreadable, since it has the shape of `26 x 2.1/2,25/54/57-559` (rule 17). A `;` mends it.
- Each comma after what looks like a tube's fraction is settled by itself, so one tube may have both a point and a divider there. Its next number may be a fraction or a decimal, which has one place if it has a comma. So the first comma of `28 x 7/8,27,5 x 2` divides markings, and that of `26 x 3/4,8,26 x 4` is a point.
- Outside a sidewall, the only words that are skipped are ETRTO and ISO. Any other is refused, since one such as `S-6` can change the rim.
- Any French name of 90 mm or more loads, even `275 x 2`.
- A cell with both a line break and a comma refuses the table even in the header, and a carriage return by itself counts as a line break.
- One bad row refuses the whole table, and so does having no rows. Rows for the same size are joined, and other columns are ignored.

## Other rules for sidewalls and rim codes
- A code's letters are A to Z. The `codes` cell may be empty, or have spaces around a code or a spare `;`.
- A rim's codes to look for are in the order of that rim's rows. Each is spelled as it first is anywhere in the table.
- A word's letters may be of any alphabet. A sign such as `⅜` counts as a digit, and bytes that aren't UTF-8 are refused.
- A code means every size on its rims, so `S-7` also means the sample's 23-571 and 25-571.
- A table's code such as `ISO26` loads, but it's read as the number 26 when it's typed (rule 10).
- `tubular`, `tubulars`, `sew-up`, `sewup`, `boyau` and `tubolare` are unreadable, in any case, and the dash may be `–`. Any other name for one, such as `sew up` or `boyaux`, is skipped.
- Punctuation doesn't make a word of those six, a unit or `mm`, so `Tubular.` and `bar/psi` are unreadable.
- What could be part of a marking where it stands isn't a word or a code. So `700 Cx 28`, `28 mm-622` and `ISO622` are markings, but the `CX` of `Schwalbe CX Comp` is a word.
- `AX`, `BX`, `CX` and `DX` are words after a whole marking, which is an unworn one with a diameter, a width and, if it may be French, a letter. So `700x23C CX 120 psi` is labeled, but `650 x 35 BX 65 psi`, `622x23 CX 120 psi` and `700C CX 120 psi` are unreadable.
- ETRTO and ISO aren't listed as skipped.
- A lone letter that punctuation joins to a word refuses the line after a worn French marking too, so `650 x ? B/TL` and `? x 35 B/TL` are unreadable. Any sign counts as punctuation, as in `B+TL`.
- "Just a number" is a whole number, decimal or fraction with no unit, so `Kenda 27.5` is unreadable and `Kenda 26"` isn't.
- A comma between digits doesn't set off a pressure if it may be a decimal point. So `26 x 1,75 psi` and `700x28,85 psi` are unreadable, but `37-622,85 psi` and `26 x 2, 65 psi` aren't.
- A dash only divides markings if a width follows the `x`, so `28 - 622 X-King` is one marking and a word.

## Other rules for the closest sizes
- A marking that the table lacks gets a hint only if it's the line's only marking or code, and has an inch diameter and one width, with nothing worn away. So `26 x 1.90 x ?` gets none, and nor does a marking that's typed twice.
- A name is close if it has the same diameter and one width, at most 0.1 inch from the typed one, in a notation that may be close. The hint is the sizes that have the nearest close names, once each and in the table's order.
- A decimal and a fraction are never close. A whole width in the table is close to a typed fraction but not to a typed decimal, and a typed whole width is close to both kinds.
- A name that isn't close never hides one that is. So `26 x 1.40` gets the size of 26 x 1.50, though 26 x 1 3/8 is nearer.
