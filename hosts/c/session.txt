> 26 x 1 3/8
Undecided. Look for another marking.
  possible sizes: 37-597 or 37-590
  possible rims: 590 or 597 mm
> 26 x 1 3/8; 650A
Fits a 590 mm rim.
  label: ETRTO 37-590
  suitable tube 7: 26 x 1 1/4-1 3/8; 32/37-590/597
  doubtful tube 6: 26 x 1 3/8
> 700x28C
Fits a 622 mm rim.
  label: ETRTO 28-622
  suitable tube 2: 700x28-32C; 27 x 1 1/8-1 1/4
  suitable tube 3: 28/47-622/635
> 26 x 1.75
Fits a 559 mm rim.
  label: ETRTO 47-559
  suitable tube 5: 26 x 1.75-2.125
> 26 x 1 3/4
Fits a 571 mm rim.
  label: ETRTO 47-571
  no suitable tube in stock
> 700x35C
Undecided. Look for another marking.
  possible sizes: 35-622 or 37-622
  possible rims: 622 mm
> 37-622 (28 x 1⅜ x 1⅝ / 700x35C)
Fits a 622 mm rim.
  label: ETRTO 37-622
  suitable tube 3: 28/47-622/635
> 26 x 1 3/4; 47-559
The markings disagree.
  26 x 1 3/4 means 47-571
  47-559 means 47-559
> 26 x 1.375
"26 x 1.375" isn't in the size table.
> 26 x 1.90
"26 x 1.90" isn't in the size table.
  closest sizes: 50-559
> 28 x 1.30
"28 x 1.30" isn't in the size table.
  closest sizes: 32-622 or 35-622
> 26 x 1.90; 50-559
"26 x 1.90" isn't in the size table.
> 26 x 13/8
"26 x 13/8" isn't a tire marking.
> ETRTO 32-630
Fits a 630 mm rim.
  label: ETRTO 32-630
  suitable tube 2: 700x28-32C; 27 x 1 1/8-1 1/4
  suitable tube 3: 28/47-622/635
>
Type a marking, such as 700x28C.
> Schwalbe Marathon 37-622 (28 x 1.40 - 700x35C) Max. 6,0 bar/85 psi
"Schwalbe Marathon" isn't a tire marking.
