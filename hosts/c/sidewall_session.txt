> Schwalbe Marathon 37-622 (28 x 1.40 - 700x35C) Max. 6,0 bar/85 psi
Fits a 622 mm rim.
  label: ETRTO 37-622
  suitable tube 3: 28/47-622/635
  ignored: Schwalbe; Marathon; Max.; 6,0 bar; 85 psi
> 26 x 1 3/8 E.A.3
Fits a 590 mm rim.
  label: ETRTO 37-590
  suitable tube 7: 26 x 1 1/4-1 3/8; 32/37-590/597
  doubtful tube 6: 26 x 1 3/8
> EA3
Undecided. Look for another marking.
  possible sizes: 32-590 or 37-590
  possible rims: 590 mm
> Kenda 26 x 1 3/8 55 PSI
Undecided. Look for another marking.
  possible sizes: 37-597 or 37-590
  possible rims: 590 or 597 mm
  look for: EA3 (590), EA1 (597), S-6 (597)
  ignored: Kenda; 55 PSI
> Schwinn 26 x 1.75 S-7
The markings disagree.
  26 x 1.75 means 47-559
  S-7 means 23-571 or 25-571 or 47-571 or 47-419
  ignored: Schwinn
> Kenda 700x23C Tubular
"700x23C Tubular" isn't a tire marking.
> 27 x 1 1/4 K35
"K35" isn't in the size table.
> 26 x 1.90
"26 x 1.90" isn't in the size table.
  closest sizes: 50-559
> Kenda 26 x 1.90 40-65 PSI
"26 x 1.90" isn't in the size table.
  closest sizes: 50-559
> 26 x 1.90 S-7
"26 x 1.90" isn't in the size table.
> Kenda 65 PSI
Type a marking, such as 700x28C.
> Vittoria 700x23C CX 120 psi
Fits a 622 mm rim.
  label: ETRTO 23-622
  suitable tube 1: 700x18-25C
  ignored: Vittoria; CX; 120 psi
