Seed 3: 1 generation of 9 trials

  ancestor            7.761 m
  generation 1       24.112 m

Champion 3373eddc5eb99485, born in generation 1

  nose folds              2         ⣀⣀⡀
  fold depth          20.30 mm      ⣇⣀⣈⠉⠒⠤⢄⣀
  corner folds        95.00 %       ⡇ ⢸     ⠉⠑⠒⠤⣀⡀
  keel depth          19.04 mm      ⡇ ⢸          ⠈⠉⠒⠢⠤⣀
  winglet height       0.00 mm      ⡧⠤⠼                ⠉⠑⠒⠤⢄⣀
  dihedral            17.92 deg     ⣇⣀⣀⣀⣀⣀⣀⣀⣀⣀⣀⣀⣀⣀⣀⣀⣔⣄⣀⣀⣀⣀⣀⣀⣀⣉⣒⣢⣤⣀
  nose droop          13.16 deg     ⡇               ⠑⠁     ⢀⣀⠤⠔⠊⠉
  elevator depth      20.62 mm      ⡏⠉⢹               ⣀⡠⠔⠒⠉⠁
  elevator angle      14.20 deg     ⡇ ⢸         ⢀⡠⠤⠒⠊⠉
  paper clip           2.76 g       ⣇⣀⣸   ⢀⣀⠤⠔⠒⠉⠁
  clip position       25.19 %       ⣇⣀⡠⠤⠒⠊⠁
  throw angle          1.46 deg

   2 m ┤   ⣀⣀⣀⣀⣀⣀⣀⣀⣀⡤⠤⠤⠤⠤⠤⠤⠤⠤⠴⠒⠒⠒⠒⠒⠒⠒⠒⠒⠒⠒⠒⠒⠒⠒⠒⠒⠒⠦⠤⢤⣀⣀
       │⠉⠉⠉                                         ⠈⠉⠓⠲⢤⣀
       │                                                 ⠈⠙⠲⢤⡀
       │                                                     ⠉⠳⣄⡀
       │                                                        ⠙⢦⡀
       │                                                          ⠙⢦⡀
       │                                                            ⠙⢢⡀
       │                                                              ⠙⢦⡀
       │                                                                ⠙⣆
       │                                                                 ⠈⠳⡄
   0 m └──────────────────────────────────────────────────────────────────────
        0 m                                                               25 m

It flew 24.112 m in 2.9 s, and reached a height of 2.0 m.
