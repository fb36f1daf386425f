# A made-up village. Heights are whole centimeters above the gauge's zero.
# A place is COLUMN,ROW, and 1,1 is the top left cell.
title Heron Bend

river 1,9 7,7 14,8 20,12 24,18 25,25 29,31 36,35 45,36 53,34 60,35

# The ring around the rice fields
bank 320 39,12 46,12 52,18 52,23 46,29 39,29 32,22 32,19 39,12

# The east side
path 17,4 22,5 24,5
boardwalk 230 24,5 30,5
path 30,5 38,7 46,8 54,5
path 46,8 46,12 39,12 32,19 28,19
path 46,12 44,17 41,22
path 44,17 48,21
path 46,12 52,18 52,23 56,29
path 28,19 30,26 35,31

# The bridge, and the west side
boardwalk 280 28,19 19,19
path 19,19 15,14 9,13
path 19,19 20,28 13,33 4,37
path 20,28 24,35

# The school and the temple
refuge 54,5
refuge 4,37

house 17,4 330 Boatbuilder
house 38,7 380 Teacher
house 28,19 360 Ferry house
house 41,22 240 Rice barn
house 48,21 350 Weaver
house 35,31 270 Net mender
house 56,29 400 Duck keeper
house 9,13 290 Eel fisher
house 13,33 420 Midwife
house 24,35 310 Potter
house 11,21 340 Heron watcher

# The ground, a row of cells on each line
 170  172  173  174  174  173  170  165  158  153  148  145  144  145  147  151  156  162  170  177  185  191  195  197  188  165  151  172  203  221  230  236  242  246  249  250  251  252  254  260  268  280  295  314  337  362  390  421  453  486  518  548  573  593  607  614  614  607  592  570
 180  184  186  188  189  187  183  176  169  162  157  153  151  150  152  154  157  161  167  173  180  186  190  191  177  144  125  154  196  220  232  240  247  252  255  256  256  256  258  262  269  279  294  313  335  361  390  423  457  492  527  559  586  608  624  633  633  626  610  587
 194  199  202  202  199  193  186  180  175  170  166  163  161  161  162  164  164  164  166  170  175  180  184  183  166  132  120  155  196  219  231  240  248  254  257  259  259  259  260  263  269  279  292  310  332  358  388  421  456  493  530  563  591  615  633  642  644  636  620  597
 207  209  207  200  188  170  156  156  156  157  157  158  160  163  167  171  173  172  171  171  172  174  176  173  152  118  115  154  193  214  226  236  245  252  257  259  260  260  261  264  269  278  291  307  329  354  383  416  452  490  526  559  589  614  632  642  644  637  622  598
 203  196  183  162  134   99   71   80   90   99  108  117  125  134  146  165  177  181  180  177  174  171  170  162  136  103  108  151  187  205  218  228  238  246  252  256  258  259  261  263  269  277  288  304  324  349  377  410  445  482  517  550  580  605  623  633  635  629  613  590
 162  139  107   68   24  -20  -54  -40  -25   -9    7   23   40   56   84  131  163  180  186  185  180  174  167  153  121   90  102  146  178  195  207  218  229  238  245  250  253  256  258  262  267  274  285  300  319  342  370  401  435  470  503  535  564  588  606  616  618  611  596  574
  66   26  -17  -58  -91 -113 -120 -119 -114 -108  -99  -87  -74  -59  -11   58  116  156  179  188  186  178  163  143  109   79   97  140  168  183  194  206  217  227  235  241  246  250  254  258  263  271  281  295  313  335  361  391  423  454  486  516  543  566  582  591  593  586  571  549
 -59  -91 -113 -120 -113  -92  -61  -72  -86  -98 -108 -114 -119 -120  -99  -42   29   95  143  170  179  171  148  116   86   72   94  135  159  171  182  193  205  215  224  232  238  243  247  252  258  266  276  289  306  327  351  379  408  437  466  494  519  539  554  562  562  555  540  519
-120 -113  -92  -60  -22   17   55   47   29   12   -6  -23  -40  -73 -114 -114  -72   -5   64  115  139  136  118   95   82   87  106  133  151  161  171  182  193  203  213  221  228  233  239  244  250  258  269  281  298  317  341  366  391  418  444  469  492  510  522  528  527  520  505  485
 -55  -23   17   55   89  117  139  138  129  119  109   98   85   32  -39  -97 -120  -98  -43   16   56   79   94  104  113  121  129  138  146  153  162  172  182  192  201  209  216  222  228  234  240  248  259  271  287  306  328  350  373  398  422  444  464  479  489  493  491  483  468  449
  67   89  117  138  153  164  171  172  171  171  170  169  164  128   71   -1  -71 -114 -115  -83  -35   35   94  133  149  149  144  141  143  148  156  165  174  183  191  198  204  210  215  221  227  235  246  259  274  293  313  333  355  377  398  418  435  448  456  458  455  446  431  413
 151  156  165  169  171  171  170  171  175  179  184  190  192  182  155  107   37  -42 -102 -120  -85    1   90  147  167  165  154  146  144  147  153  160  168  175  181  187  192  196  200  205  211  219  230  243  259  278  296  315  335  355  375  392  407  418  423  424  419  410  396  379
 181  178  173  167  161  156  154  155  161  167  175  183  194  200  195  176  134   66  -17 -102 -115  -48   54  131  166  172  164  154  148  148  152  158  164  169  173  177  179  181  184  187  193  201  211  225  241  259  276  295  314  333  351  367  379  388  392  392  386  377  363  347
 181  173  160  145  134  133  136  142  148  154  161  170  183  196  203  203  188  153   64  -44 -115  -99   -9   88  149  173  174  165  157  153  154  158  162  165  166  167  166  166  166  168  172  179  190  204  221  237  255  274  292  311  327  342  353  360  363  361  356  346  333  318
 170  158  136  108   92   99  118  133  142  148  154  162  172  183  194  202  204  184  128   32  -73 -120  -74   26  113  162  179  177  168  161  159  160  162  162  161  158  154  150  147  146  149  156  167  182  197  214  233  252  271  288  304  317  327  333  335  333  328  319  307  294
 163  146  112   67   43   61  100  129  142  149  154  158  165  172  180  189  199  195  166   97   -6  -98 -115  -44   59  136  175  185  180  170  165  164  163  161  156  150  142  134  128  125  126  132  143  158  173  191  211  230  249  266  281  293  302  307  309  307  302  294  284  272
 163  144  104   51   22   44   91  129  146  153  157  160  163  166  170  178  188  193  182  141   61  -43 -115  -99  -10   92  162  189  188  178  171  167  165  160  153  142  131  120  110  104  104  109  120  134  150  170  190  210  228  245  259  270  278  283  284  282  278  271  263  253
 168  152  119   70   33   40   84  127  150  159  162  163  164  165  165  168  176  184  184  165  113   23  -75 -120  -58   64  154  190  194  184  176  171  167  160  150  136  122  107   95   87   85   89   98  112  130  150  171  191  209  225  238  248  255  259  261  259  256  250  244  237
 173  162  137   93   49   41   77  125  155  166  169  169  168  165  161  159  163  171  177  173  145   72  -44 -119  -73   47  145  190  197  188  179  173  168  159  147  132  115   98   83   74   70   72   81   96  114  135  156  176  193  208  220  228  234  238  239  238  235  231  226  221
 176  169  152  116   69   47   72  121  158  174  177  176  171  162  151  144  145  155  166  170  149   82  -29 -115  -87   29  134  186  198  191  181  174  168  159  145  129  110   92   76   64   59   61   70   86  104  125  146  164  181  194  204  211  215  218  218  217  215  213  210  207
 178  174  163  136   91   59   69  116  159  177  182  180  170  152  127  110  115  136  157  166  150   92  -14 -108  -99   10  121  181  198  192  181  174  167  157  144  127  108   89   73   61   56   58   67   83  101  121  140  157  172  183  191  196  199  200  200  199  197  196  194  194
 179  178  172  153  114   75   70  109  142  164  177  179  158  128   90   62   76  114  147  162  152  101    2  -99 -108   -9  107  175  195  191  180  172  165  155  142  126  108   90   75   64   59   62   71   86  103  122  140  155  167  176  181  184  185  185  184  183  181  180  180  181
 181  181  179  167  136   94   75   87  108  132  154  163  131   92   58   39   57  104  143  161  156  112   18  -89 -115  -27   92  167  192  190  180  170  161  152  140  126  110   94   81   72   68   72   81   95  111  128  143  156  165  172  175  175  175  173  171  169  167  167  168  170
 184  185  186  179  157  123  102   90   88   98  117  132   95   66   53   59   80  115  146  163  160  123   35  -76 -119  -43   77  155  186  191  182  170  159  149  139  126  112  100   89   83   81   85   95  108  122  137  149  160  167  170  171  169  167  164  160  158  156  156  157  160
 189  191  193  192  183  168  150  127  104   89   88   96   73   68   80  100  120  137  154  167  166  134   53  -61 -120  -76   24  116  170  188  185  172  158  147  137  126  115  106   99   95   95  100  109  122  134  147  157  165  169  171  169  166  162  157  153  150  148  147  149  152
 198  200  203  205  205  202  193  172  146  117   94   80   83  100  121  138  148  153  161  171  173  149   84  -13  -99 -115  -44   60  139  177  185  175  160  147  136  127  118  111  107  106  108  114  123  135  146  156  164  170  172  172  169  165  160  155  150  146  143  142  143  146
 211  213  215  218  221  222  217  206  187  161  130  105  117  139  154  160  161  160  164  173  179  171  134   58  -44 -115  -99   -8   92  155  179  178  165  152  140  130  122  117  115  115  119  126  135  145  155  164  170  174  176  175  172  168  163  157  151  146  143  141  142  144
 229  230  232  234  235  235  231  224  212  195  171  153  155  166  170  169  165  162  164  171  182  185  169  119   29  -73 -120  -73   28  117  164  176  171  161  149  138  129  124  122  124  129  136  144  153  162  170  176  180  182  182  180  178  173  166  159  154  150  148  147  148
 252  253  253  253  253  248  242  234  225  213  198  186  180  178  175  170  165  162  162  168  179  190  190  164   99   -4  -98 -114  -41   62  133  155  165  164  158  150  141  134  134  136  141  147  154  162  170  178  185  189  192  193  192  190  186  180  174  168  165  162  161  161
 279  280  279  277  272  264  255  244  233  222  209  198  188  181  174  168  164  161  161  166  176  189  198  191  153   71  -38 -114  -98  -10   50   98  131  149  157  157  153  150  150  153  157  162  168  174  181  189  195  199  201  201  198  193  187  184  182  179  178  177  177  178
 310  310  308  303  294  283  270  257  242  228  214  201  189  179  172  166  162  160  161  164  172  184  198  204  188  135   37  -71 -120 -102  -57    2   57  101  130  148  156  158  161  165  169  175  181  186  191  196  199  199  195  189  179  165  154  158  163  167  172  176  180  184
 342  343  340  331  319  305  289  271  253  235  218  203  190  178  170  164  160  159  160  162  168  179  193  206  205  177  108    3  -67 -110 -119  -94  -45   12   65  107  136  141  147  155  162  170  177  183  187  185  179  169  154  136  113   88   67   79   94  108  121  134  146  157
 375  376  370  360  345  328  308  287  266  245  225  207  192  179  169  163  159  158  159  161  166  174  186  200  209  200  163  107   45  -23  -82 -116 -116  -84  -32   26   65   77   89  101  113  125  136  146  150  134  114   89   61   30   -1  -32  -57  -42  -24   -5   14   34   54   73
 406  406  399  387  371  351  329  304  280  256  233  213  195  181  171  163  159  158  158  161  164  170  179  191  204  208  198  176  139   87   23  -42  -94 -119 -111  -73  -47  -34  -20   -6    9   24   39   53   61   31    0  -32  -61  -85 -104 -116 -120 -119 -114 -107  -98  -85  -70  -53
 434  433  426  413  395  373  348  321  294  267  242  220  201  186  174  166  161  159  159  161  164  167  173  182  192  201  203  199  185  159  120   66    3  -58 -103 -120 -119 -117 -112 -106  -99  -90  -80  -68  -59  -84 -104 -116 -120 -116 -105  -86  -63  -75  -87  -98 -107 -114 -119 -120
 455  455  447  434  415  391  364  335  306  278  251  228  208  192  179  170  165  162  162  162  164  166  169  173  180  186  191  195  194  187  171  144  103   49  -13  -57  -69  -80  -90  -98 -106 -112 -116 -119 -120 -116 -104  -86  -63  -37   -9   20   48   39   25   10   -5  -20  -37  -52
 471  470  463  449  429  404  376  346  316  287  260  236  215  199  186  177  171  167  166  166  166  167  167  168  170  172  175  179  183  185  184  177  161  134   92   67   56   44   31   18    3  -12  -27  -42  -55  -31   -3   24   49   72   93  111  128  126  121  115  108   99   88   78
 479  479  471  457  437  412  383  353  323  293  266  242  222  206  193  184  178  174  172  170  169  169  168  166  165  163  163  163  166  170  175  179  180  174  161  156  153  149  143  135  126  114  101   86   71   87  106  121  132  141  148  154  160  162  164  166  167  168  167  165
 481  481  473  458  438  413  384  354  325  296  270  247  228  213  201  192  186  182  179  177  175  172  170  167  163  159  156  153  153  155  160  167  175  181  185  189  192  195  196  196  193  188  181  171  161  163  167  168  167  166  164  163  163  166  171  176  182  187  191  194
 477  476  468  453  432  407  380  351  322  295  271  250  232  218  208  200  194  190  187  184  181  178  174  169  164  158  153  148  145  145  147  153  161  171  180  187  194  201  206  209  210  209  206  201  195  190  185  179  172  166  161  157  155  157  162  168  175  181  186  189
