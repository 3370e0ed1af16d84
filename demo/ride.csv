time,latitude,longitude
# A made-up ride, east from the suburbs
2027-01-07T18:54:02Z,52.514997,13.348366
2027-01-07T18:54:04Z,52.514994,13.348711
2027-01-07T18:54:06Z,52.514983,13.349061
2027-01-07T18:54:08Z,52.515001,13.349426
2027-01-07T18:54:10Z,52.515015,13.349784
2027-01-07T18:54:12Z,52.515017,13.350141
2027-01-07T18:54:14Z,52.514991,13.350512
2027-01-07T18:54:16Z,52.515000,13.350872
2027-01-07T18:54:18Z,52.514977,13.351181
2027-01-07T18:54:20Z,52.514970,13.351528
2027-01-07T18:54:22Z,52.514980,13.351885
2027-01-07T18:54:24Z,52.514991,13.352229
2027-01-07T18:54:26Z,52.514997,13.352598
2027-01-07T18:54:28Z,52.514989,13.352993
2027-01-07T18:54:30Z,52.514998,13.353369
2027-01-07T18:54:32Z,52.514990,13.353697
2027-01-07T18:54:34Z,52.514988,13.354045
2027-01-07T18:54:36Z,52.514999,13.354402
2027-01-07T18:54:38Z,52.514993,13.354732
2027-01-07T18:54:40Z,52.514987,13.355115
2027-01-07T18:54:42Z,52.514979,13.355471
2027-01-07T18:54:44Z,52.514989,13.355788
2027-01-07T18:54:46Z,52.514992,13.356175
2027-01-07T18:54:48Z,52.514966,13.356519
2027-01-07T18:54:50Z,52.514972,13.356854
2027-01-07T18:54:52Z,52.514984,13.357210
2027-01-07T18:54:54Z,52.514967,13.357585
2027-01-07T18:54:56Z,52.514983,13.357959
2027-01-07T18:54:58Z,52.515006,13.358316
2027-01-07T18:55:00Z,52.515006,13.358636
2027-01-07T18:55:02Z,52.515013,13.358978
2027-01-07T18:55:04Z,52.515005,13.359308
2027-01-07T18:55:06Z,52.514991,13.359659
2027-01-07T18:55:08Z,52.515010,13.359978
2027-01-07T18:55:10Z,52.514988,13.360354
2027-01-07T18:55:12Z,52.515010,13.360733
2027-01-07T18:55:14Z,52.514982,13.361039
2027-01-07T18:55:16Z,52.514991,13.361394
2027-01-07T18:55:18Z,52.514977,13.361787
2027-01-07T18:55:20Z,52.514997,13.362154
# A red light
2027-01-07T18:55:22Z,52.515004,13.362180
2027-01-07T18:55:24Z,52.515046,13.362209
2027-01-07T18:55:26Z,52.515051,13.362229
2027-01-07T18:55:28Z,52.514999,13.362277
2027-01-07T18:55:30Z,52.515025,13.362283
2027-01-07T18:55:32Z,52.514966,13.362235
2027-01-07T18:55:34Z,52.514996,13.362145
2027-01-07T18:55:36Z,52.514992,13.362199
2027-01-07T18:55:38Z,52.514958,13.362268
2027-01-07T18:55:40Z,52.514981,13.362245
2027-01-07T18:55:42Z,52.514994,13.362262
2027-01-07T18:55:44Z,52.514998,13.362298
2027-01-07T18:55:46Z,52.514981,13.362257
2027-01-07T18:55:48Z,52.515013,13.362244
2027-01-07T18:55:50Z,52.514986,13.362275
2027-01-07T18:55:52Z,52.515029,13.362238
2027-01-07T18:55:54Z,52.514986,13.362221
2027-01-07T18:55:56Z,52.514985,13.362201
2027-01-07T18:55:58Z,52.515026,13.362153
2027-01-07T18:56:00Z,52.515054,13.362103
2027-01-07T18:56:02Z,52.515022,13.362148
2027-01-07T18:56:04Z,52.515048,13.362194
2027-01-07T18:56:06Z,52.515048,13.362199
# On toward the Centre
2027-01-07T18:56:08Z,52.515076,13.362564
2027-01-07T18:56:10Z,52.515102,13.362920
2027-01-07T18:56:12Z,52.515140,13.363270
2027-01-07T18:56:14Z,52.515180,13.363634
2027-01-07T18:56:16Z,52.515236,13.363990
2027-01-07T18:56:18Z,52.515255,13.364330
2027-01-07T18:56:20Z,52.515283,13.364702
2027-01-07T18:56:22Z,52.515308,13.365059
2027-01-07T18:56:24Z,52.515365,13.365350
2027-01-07T18:56:26Z,52.515377,13.365716
2027-01-07T18:56:28Z,52.515415,13.366079
2027-01-07T18:56:30Z,52.515441,13.366450
2027-01-07T18:56:32Z,52.515479,13.366792
2027-01-07T18:56:34Z,52.515546,13.367156
2027-01-07T18:56:36Z,52.515566,13.367507
# An impossible jump
2027-01-07T18:56:38Z,52.551539,13.330917
2027-01-07T18:56:40Z,52.515593,13.368215
2027-01-07T18:56:42Z,52.515589,13.368559
2027-01-07T18:56:44Z,52.515643,13.368890
2027-01-07T18:56:46Z,52.515679,13.369273
2027-01-07T18:56:48Z,52.515727,13.369662
2027-01-07T18:56:50Z,52.515739,13.370004
2027-01-07T18:56:52Z,52.515774,13.370369
2027-01-07T18:56:54Z,52.515828,13.370660
2027-01-07T18:56:56Z,52.515878,13.370990
2027-01-07T18:56:58Z,52.515921,13.371324
2027-01-07T18:57:00Z,52.515955,13.371722
2027-01-07T18:57:02Z,52.515985,13.372089
2027-01-07T18:57:04Z,52.516029,13.372453
2027-01-07T18:57:06Z,52.516059,13.372845
2027-01-07T18:57:08Z,52.516106,13.373190
2027-01-07T18:57:10Z,52.516174,13.373518
2027-01-07T18:57:12Z,52.516210,13.373870
2027-01-07T18:57:14Z,52.516236,13.374245
2027-01-07T18:57:16Z,52.516265,13.374614
2027-01-07T18:57:18Z,52.516272,13.374932
2027-01-07T18:57:20Z,52.516314,13.375270
2027-01-07T18:57:22Z,52.516332,13.375600
2027-01-07T18:57:24Z,52.516385,13.375984
2027-01-07T18:57:26Z,52.516437,13.376325
2027-01-07T18:57:28Z,52.516466,13.376664
2027-01-07T18:57:30Z,52.516507,13.377067
2027-01-07T18:57:32Z,52.516525,13.377459
2027-01-07T18:57:34Z,52.516571,13.377806
2027-01-07T18:57:36Z,52.516576,13.378189
2027-01-07T18:57:38Z,52.516612,13.378522
2027-01-07T18:57:40Z,52.516655,13.378882
2027-01-07T18:57:42Z,52.516711,13.379209
2027-01-07T18:57:44Z,52.516758,13.379597
2027-01-07T18:57:46Z,52.516807,13.379941
2027-01-07T18:57:48Z,52.516824,13.380314
2027-01-07T18:57:50Z,52.516857,13.380664
2027-01-07T18:57:52Z,52.516908,13.381006
2027-01-07T18:57:54Z,52.516905,13.381348
2027-01-07T18:57:56Z,52.516916,13.381719
2027-01-07T18:57:58Z,52.516962,13.382055
2027-01-07T18:58:00Z,52.517001,13.382427
2027-01-07T18:58:02Z,52.517041,13.382806
2027-01-07T18:58:04Z,52.517078,13.383174
2027-01-07T18:58:06Z,52.517136,13.383552
2027-01-07T18:58:08Z,52.517160,13.383909
# Parked at a cash machine as the evening begins, with a wandering signal
2027-01-07T18:58:10Z,52.517092,13.383828
2027-01-07T18:58:12Z,52.517035,13.383890
2027-01-07T18:58:14Z,52.517015,13.383876
2027-01-07T18:58:16Z,52.517037,13.383863
2027-01-07T18:58:18Z,52.517040,13.383869
2027-01-07T18:58:20Z,52.517128,13.383862
2027-01-07T18:58:22Z,52.517153,13.383913
2027-01-07T18:58:24Z,52.517147,13.383820
2027-01-07T18:58:26Z,52.517129,13.383884
2027-01-07T18:58:28Z,52.517076,13.383836
2027-01-07T18:58:30Z,52.517129,13.383880
2027-01-07T18:58:32Z,52.517135,13.383916
2027-01-07T18:58:34Z,52.517146,13.383828
2027-01-07T18:58:36Z,52.517092,13.383789
2027-01-07T18:58:38Z,52.517138,13.383762
2027-01-07T18:58:40Z,52.517110,13.383728
2027-01-07T18:58:42Z,52.517064,13.383740
2027-01-07T18:58:44Z,52.517041,13.383778
2027-01-07T18:58:46Z,52.516979,13.383806
2027-01-07T18:58:48Z,52.516992,13.383695
2027-01-07T18:58:50Z,52.517051,13.383704
2027-01-07T18:58:52Z,52.516993,13.383676
2027-01-07T18:58:54Z,52.517036,13.383678
2027-01-07T18:58:56Z,52.517089,13.383751
2027-01-07T18:58:58Z,52.517127,13.383784
2027-01-07T18:59:00Z,52.517181,13.383831
2027-01-07T18:59:02Z,52.517193,13.383706
2027-01-07T18:59:04Z,52.517218,13.383806
2027-01-07T18:59:06Z,52.517195,13.383782
2027-01-07T18:59:08Z,52.517258,13.383686
2027-01-07T18:59:10Z,52.517255,13.383856
2027-01-07T18:59:12Z,52.517202,13.383890
2027-01-07T18:59:14Z,52.517261,13.383869
2027-01-07T18:59:16Z,52.517261,13.383913
2027-01-07T18:59:18Z,52.517208,13.383890
2027-01-07T18:59:20Z,52.517208,13.383925
2027-01-07T18:59:22Z,52.517197,13.383893
2027-01-07T18:59:24Z,52.517153,13.383857
2027-01-07T18:59:26Z,52.517186,13.383856
2027-01-07T18:59:28Z,52.517150,13.383800
2027-01-07T18:59:30Z,52.517247,13.383872
2027-01-07T18:59:32Z,52.517253,13.383708
2027-01-07T18:59:34Z,52.517256,13.383759
2027-01-07T18:59:36Z,52.517297,13.383797
2027-01-07T18:59:38Z,52.517267,13.383833
2027-01-07T18:59:40Z,52.517175,13.383892
2027-01-07T18:59:42Z,52.517184,13.383836
2027-01-07T18:59:44Z,52.517226,13.383940
2027-01-07T18:59:46Z,52.517162,13.383877
2027-01-07T18:59:48Z,52.517172,13.383877
2027-01-07T18:59:50Z,52.517155,13.383808
2027-01-07T18:59:52Z,52.517232,13.383873
2027-01-07T18:59:54Z,52.517174,13.383783
2027-01-07T18:59:56Z,52.517232,13.383849
2027-01-07T18:59:58Z,52.517283,13.383892
2027-01-07T19:00:00Z,52.517227,13.383893
2027-01-07T19:00:02Z,52.517135,13.383835
2027-01-07T19:00:04Z,52.517138,13.383863
2027-01-07T19:00:06Z,52.517116,13.383847
2027-01-07T19:00:08Z,52.517141,13.383865
2027-01-07T19:00:10Z,52.517167,13.383868
2027-01-07T19:00:12Z,52.517154,13.383906
2027-01-07T19:00:14Z,52.517157,13.383840
2027-01-07T19:00:16Z,52.517134,13.383836
2027-01-07T19:00:18Z,52.517135,13.383843
2027-01-07T19:00:20Z,52.517140,13.383849
2027-01-07T19:00:22Z,52.517139,13.383769
2027-01-07T19:00:24Z,52.517158,13.383842
2027-01-07T19:00:26Z,52.517174,13.383827
2027-01-07T19:00:28Z,52.517187,13.383769
2027-01-07T19:00:30Z,52.517113,13.383783
2027-01-07T19:00:32Z,52.517088,13.383834
2027-01-07T19:00:34Z,52.517063,13.383677
2027-01-07T19:00:36Z,52.517045,13.383799
2027-01-07T19:00:38Z,52.517054,13.383723
# North
2027-01-07T19:00:40Z,52.517262,13.383843
2027-01-07T19:00:42Z,52.517486,13.383949
2027-01-07T19:00:44Z,52.517717,13.384063
2027-01-07T19:00:46Z,52.517922,13.384170
2027-01-07T19:00:48Z,52.518148,13.384282
2027-01-07T19:00:50Z,52.518359,13.384343
2027-01-07T19:00:52Z,52.518552,13.384450
2027-01-07T19:00:54Z,52.518744,13.384561
2027-01-07T19:00:56Z,52.518950,13.384664
2027-01-07T19:00:58Z,52.519142,13.384800
2027-01-07T19:01:00Z,52.519356,13.384866
2027-01-07T19:01:02Z,52.519551,13.384998
2027-01-07T19:01:04Z,52.519740,13.385084
2027-01-07T19:01:06Z,52.519949,13.385151
2027-01-07T19:01:08Z,52.520127,13.385226
2027-01-07T19:01:10Z,52.520330,13.385325
2027-01-07T19:01:12Z,52.520537,13.385397
2027-01-07T19:01:14Z,52.520743,13.385484
2027-01-07T19:01:16Z,52.520939,13.385561
2027-01-07T19:01:18Z,52.521129,13.385654
# A tunnel
2027-01-07T19:02:20Z,52.527620,13.387627
2027-01-07T19:02:22Z,52.527685,13.387979
2027-01-07T19:02:24Z,52.527742,13.388293
2027-01-07T19:02:26Z,52.527796,13.388627
2027-01-07T19:02:28Z,52.527862,13.388967
2027-01-07T19:02:30Z,52.527906,13.389268
2027-01-07T19:02:32Z,52.527956,13.389587
2027-01-07T19:02:34Z,52.527998,13.389921
2027-01-07T19:02:36Z,52.528050,13.390258
2027-01-07T19:02:38Z,52.528116,13.390581
2027-01-07T19:02:40Z,52.528204,13.390907
2027-01-07T19:02:42Z,52.528269,13.391242
2027-01-07T19:02:44Z,52.528332,13.391520
2027-01-07T19:02:46Z,52.528368,13.391866
2027-01-07T19:02:48Z,52.528425,13.392254
2027-01-07T19:02:50Z,52.528479,13.392606
2027-01-07T19:02:52Z,52.528538,13.392945
2027-01-07T19:02:54Z,52.528593,13.393256
2027-01-07T19:02:56Z,52.528647,13.393551
2027-01-07T19:02:58Z,52.528711,13.393852
2027-01-07T19:03:00Z,52.528760,13.394228
2027-01-07T19:03:02Z,52.528804,13.394547
2027-01-07T19:03:04Z,52.528868,13.394868
2027-01-07T19:03:06Z,52.528904,13.395194
2027-01-07T19:03:08Z,52.528962,13.395531
2027-01-07T19:03:10Z,52.529001,13.395888
2027-01-07T19:03:12Z,52.529076,13.396200
2027-01-07T19:03:14Z,52.529128,13.396505
2027-01-07T19:03:16Z,52.529196,13.396808
2027-01-07T19:03:18Z,52.529251,13.397120
2027-01-07T19:03:20Z,52.529287,13.397462
2027-01-07T19:03:22Z,52.529354,13.397784
2027-01-07T19:03:24Z,52.529392,13.398124
2027-01-07T19:03:26Z,52.529441,13.398451
2027-01-07T19:03:28Z,52.529512,13.398796
2027-01-07T19:03:30Z,52.529552,13.399162
2027-01-07T19:03:32Z,52.529603,13.399487
2027-01-07T19:03:34Z,52.529645,13.399793
2027-01-07T19:03:36Z,52.529674,13.400144
2027-01-07T19:03:38Z,52.529751,13.400423
2027-01-07T19:03:40Z,52.529730,13.400377
2027-01-07T19:03:42Z,52.529750,13.400366
2027-01-07T19:03:44Z,52.529749,13.400361
2027-01-07T19:03:46Z,52.529747,13.400339
2027-01-07T19:03:48Z,52.529748,13.400314
