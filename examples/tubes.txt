700x18-25C
700x28-32C; 27 x 1 1/8-1 1/4
28/47-622/635
27.5/29 x 2.1-2.4
26 x 1.75-2.125
26 x 1 3/8
26 x 1 1/4-1 3/8; 32/37-590/597
20 x 1.75/2.125
