size,markings,codes,note
40-635,28 x 1 1/2; 700x38B,,Roadsters
25-630,27 x 1,,
28-630,27 x 1 1/8,,
32-630,27 x 1 1/4,,Older road bikes
23-622,700x23C; 28 x 0.90; 28 x 7/8,,
25-622,700x25C; 28 x 1.00; 28 x 1,,
28-622,700x28C; 28 x 1.10; 28 x 1 5/8 x 1 1/8,,
32-622,700x32C; 28 x 1.25; 28 x 1 5/8 x 1 1/4,,
35-622,700x35C; 28 x 1.35,,
37-622,700x35C; 700x37C; 28 x 1.40; 28 x 1 5/8 x 1 3/8,,
40-622,700x38C; 700x40C; 28 x 1.50; 28 x 1 5/8 x 1 1/2,,
47-622,700x45C; 28 x 1.75; 28 x 1 5/8 x 1 3/4,,
54-622,29 x 2.10,,
57-622,29 x 2.25,,
37-642,28 x 1 3/8; 700x35A,,
32-597,26 x 1 1/4,EA1,British lightweights
37-597,26 x 1 3/8,S-6,Schwinn S-6
32-590,26 x 1 1/4; 650x32A,,
37-590,26 x 1 3/8; 650x35A,EA3,English three-speeds
40-584,26 x 1 1/2; 650x38B; 27.5 x 1.50,,
50-584,26 x 2; 650x50B; 27.5 x 2.00,,
54-584,27.5 x 2.10; 650x54B,,
23-571,650x23C; 26 x 7/8,,
25-571,650x25C; 26 x 1,,
47-571,26 x 1 3/4; 650x45C,S-7,Schwinn S-7
25-559,26 x 1.00; 26 x 1,,
40-559,26 x 1.50,,
47-559,26 x 1.75; 26 x 1.75 x 2,,
50-559,26 x 1.95; 26 x 2.00; 26 x 2,,
54-559,26 x 2.10,,
57-559,26 x 2.125; 26 x 2.25,,
37-540,24 x 1 3/8,,Wheelchairs
47-507,24 x 1.75,,
28-451,20 x 1 1/8,,
37-451,20 x 1 3/8,,
47-419,20 x 1 3/4,S-7,Schwinn S-7
28-406,20 x 1.10; 20 x 1 1/8,,
47-406,20 x 1.75,,
57-406,20 x 2.125,,
37-349,16 x 1 3/8,,Folding bikes
47-305,16 x 1.75,,
62-203,12 1/2 x 2 1/4,,
