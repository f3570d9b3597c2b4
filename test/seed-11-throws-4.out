Seed 11: 7 generations of 21 trials, 4 throws each

  ancestor            8.890 m
  generation 1       17.981 m
  generation 2       25.886 m
  generation 5       49.814 m
  generation 7       49.814 m

Champion 9d5054dbf2962aa7, born in generation 4

  nose folds              3
  fold depth          26.53 mm
  corner folds        95.00 %       ⡤⠤⢄⣀⡀
  keel depth          31.37 mm      ⡗⠒⠒⠒⢺⠉⠑⠒⠤⠤⣀⡀
  winglet height      17.71 mm      ⡇   ⢸      ⠈⠉⠑⠒⠢⠤⣀⣀
  dihedral             9.80 deg     ⣏⣉⣉⣉⣉⣀⣀⣀⣀⣀⣀⣀⣔⣄⣀⣀⣀⣀⣀⣉⣑⣒⣢⣤⣄⡀
  nose droop          14.30 deg     ⡧⠤⠤⠤⢤       ⠑⠁   ⣀⣀⠤⠔⠒⠊⠉⠁
  elevator depth      37.57 mm      ⡇   ⢸     ⣀⡠⠤⠔⠒⠊⠉
  elevator angle      15.79 deg     ⡗⠒⢒⣒⡺⠤⠔⠒⠉⠉
  paper clip           0.00 g       ⠉⠉⠁
  clip position       66.89 %
  throw angle         19.17 deg

   7 m ┤
       │                    ⢀⡤⠞⠓⢦
       │                  ⣠⠴⠋   ⠈⢳⡀
       │              ⢀⣠⠴⠋⠁       ⠙⢦⡀
       │         ⢀⣀⡤⠖⠊⠉             ⠙⢦⡀
       │    ⢀⣀⡤⠖⠊⠉                    ⠉⠳⢤⣀
       │ ⣀⡤⠞⠉                            ⠈⠉⠓⠲⠤⠤⠤⠤⠤⠤⠤⠴⠒⠒⠒⠒⠦⣄⡀
       │⠚⠁                                                 ⠉⠲⣄⡀
       │                                                      ⠉⠓⠦⣄⡀
       │                                                          ⠈⠉⠓⠒⠲⠤⠤⠤⠤⠤⣄⡀
   0 m └──────────────────────────────────────────────────────────────────────
        0 m                                                               50 m

It flew 49.737 m in 9.4 s, and reached a height of 6.2 m.
Over 4 throws it averaged 49.814 m, from 48.907 m to 50.325 m.
Take most care with the throw angle: at 16.17 deg it flies 45.687 m.
