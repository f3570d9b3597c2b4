Seed 7: 5 generations of 40 trials

  ancestor            5.736 m
  generation 1       17.597 m
  generation 2       31.682 m
  generation 5       35.337 m

Champion 62ac0d31cdf9e2e1, born in generation 5

  nose folds              1
  fold depth          18.50 mm
  corner folds        94.92 %
  keel depth          33.28 mm      ⡯⠭⢭⠒⠒⠒⠤⠤⢄⣀⣀⡀
  winglet height      25.18 mm      ⡇ ⢸        ⠈⠉⠉⠒⠒⠒⠤⠤⠤⣀⣀⡀
  dihedral            18.58 deg     ⣏⣉⣉⣀⣀⣀⣀⣀⣀⣀⣀⣀⣀⣀⣀⣀⣔⣄⣀⣀⣀⣀⣈⣉⣉⣑⣒⣒⣤⣤⣤⣀⡀
  nose droop          15.00 deg     ⡧⠤⢤             ⠑⠁  ⣀⣀⡠⠤⠤⠔⠒⠒⠉⠉⠉
  elevator depth      20.35 mm      ⡇ ⢸     ⢀⣀⣀⡠⠤⠤⠒⠒⠒⠉⠉⠉
  elevator angle      33.76 deg     ⠯⠭⠭⠒⠒⠒⠉⠉⠁
  paper clip           0.79 g
  clip position        0.00 %
  throw angle         20.71 deg

   9 m ┤             ⢰
       │             ⢸⡇
       │            ⢠⠇⢳⡀
       │           ⣠⠏  ⠙⣄
       │         ⢀⡴⠃    ⠈⠳⣄
       │       ⣀⡴⠋        ⠈⠙⠦⣄⡀          ⢀⣀⡠⠤⠤⠤⣄
       │    ⣀⡴⠚⠁              ⠉⠙⠒⠒⠦⠤⠤⠖⠒⠒⠋⠉      ⠙⠦⣄
       │⣀⡤⠖⠋⠁                                     ⠈⠙⠢⣄⣀
       │                                              ⠈⠉⠓⠒⠦⠤⠤⠤⠤⠤⠤⠤⠤⠤⠤⠤⢤⣀⡀
       │                                                                ⠉⠙⠲⢤⣀
   0 m └──────────────────────────────────────────────────────────────────────
        0 m                                                               36 m

It flew 35.337 m in 8.2 s, and reached a height of 8.7 m.
