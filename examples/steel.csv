# A made-up steel bar: 200 GPa, 350 MPa at 0.2% offset, 0.11 mm of slack, and some noise.
Load (kN),Extension (mm)
0.001,0.00005
0.015,0.02004
0.004,0.03999
0.030,0.06001
0.392,0.07078
0.803,0.08050
1.187,0.08921
1.564,0.09698
1.942,0.10369
2.329,0.10949
2.745,0.11424
3.141,0.11795
3.531,0.12076
3.937,0.12247
4.311,0.12367
4.702,0.12491
5.080,0.12629
5.460,0.12753
5.893,0.12874
6.287,0.13002
6.689,0.13124
7.056,0.13248
7.442,0.13375
7.838,0.13504
8.213,0.13621
8.620,0.13742
9.057,0.13865
9.416,0.13998
9.838,0.14117
10.222,0.14247
10.595,0.14372
11.000,0.14495
11.381,0.14626
11.804,0.14740
12.191,0.14879
12.552,0.15001
12.945,0.15132
13.348,0.15249
13.734,0.15374
14.127,0.15496
14.555,0.15617
14.858,0.15750
15.305,0.15876
15.697,0.15999
16.098,0.16129
16.478,0.16249
16.908,0.16377
17.255,0.16509
17.675,0.16623
18.037,0.16751
18.434,0.16871
18.820,0.16999
19.250,0.17125
19.602,0.17255
20.019,0.17382
20.429,0.17505
20.800,0.17634
21.177,0.17768
21.609,0.17900
21.976,0.18037
22.360,0.18181
22.759,0.18337
23.151,0.18508
23.555,0.18712
23.924,0.18936
24.335,0.19236
24.716,0.19591
25.111,0.20067
25.498,0.20697
25.900,0.21551
26.298,0.22719
26.667,0.24342
27.078,0.26606
27.479,0.29747
27.874,0.34135
28.258,0.40222
28.646,0.48679
29.053,0.60365
29.443,0.76488
29.818,0.98648
30.235,1.28969
30.616,1.70346
30.997,2.26571
31.253,2.76564
31.405,3.36574
31.094,4.06566
29.835,4.66568
27.484,5.06574
0.003,5.11568
