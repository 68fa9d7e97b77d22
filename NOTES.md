# Notes

## Open questions
- **Is "one candidate" one size, or one rim?** `700C` leaves several widths, all on a 622 mm rim. The library takes the stricter reading: it declares a rim only when one size remains, width included. Otherwise it lists the possible sizes and rims, even if that's a single rim.
- **Should a metric marking that the table lacks be believed?** It isn't, since `28-662` is more likely a slip than a new rim. A real size that's missing needs a row in the table.

## Rules that must always hold
1. A decimal width is never taken for a fractional one, or the reverse: 26 x 1.75 isn't 26 x 1 3/4.
2. A rim is declared only when every marking agrees and one size remains. A marking that can't be read or found is never skipped.
3. No size that fits every marking is left out of the possible sizes.
4. Every label reads back as the same whole-millimeter size.
5. A tube is never called suitable if its marking could be meant for another rim instead.
6. Nothing that a volunteer types can crash the stock program.
