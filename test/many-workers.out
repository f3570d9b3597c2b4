Seed 7: 1 generation of 1,500 trials

  ancestor            5.736 m
  generation 1       30.472 m

Champion 107c22663eea67b6, born in generation 1

  nose folds              3
  fold depth          24.03 mm
  corner folds        84.45 %
  keel depth          27.66 mm      ⡯⠭⠭⡍⠉⠒⠒⠤⠤⣀⣀
  winglet height      30.00 mm      ⡇  ⡇       ⠉⠉⠒⠒⠤⠤⣀⣀
  dihedral             8.96 deg     ⣏⣉⣉⣁⣀⣀⣀⣀⣀⣀⣀⣀⣠⣢⣀⣀⣀⣀⣀⣉⣉⣒⣒⣤⣤⣀⡀
  nose droop           4.48 deg     ⡧⠤⠤⡄        ⠈⠊   ⢀⣀⡠⠤⠔⠒⠊⠉⠁
  elevator depth      25.67 mm      ⡇  ⡇     ⢀⣀⡠⠤⠔⠒⠊⠉⠁
  elevator angle      19.37 deg     ⠯⠭⠭⠥⠤⠔⠒⠊⠉⠁
  paper clip           0.00 g
  clip position        7.87 %
  throw angle          6.07 deg

   8 m ┤              ⡰⢲⡀
       │              ⡇ ⡇
       │              ⣇⢰⠃
       │              ⢸⣏
       │            ⢀⡴⠋⠈⠳⣄           ⢀⡤⠖⢦⡀
       │          ⢀⡴⠋    ⠈⠙⠲⠤⣄⣀⣀⣀⣀⠤⠴⠚⠉   ⠙⣆
       │      ⢀⣠⠴⠚⠁                       ⠈⠳⢤⡀
       │⠤⠤⠴⠒⠒⠉⠁                              ⠉⠓⠲⠤⠤⠤⠤⠤⠴⠒⠒⠋⠑⠲⢤⡀
       │                                                    ⠈⠓⠦⣄⡀
       │                                                        ⠉⠉⠒⠒⠒⠒⠒⠒⠒⠤⠤⢤⣀
   0 m └──────────────────────────────────────────────────────────────────────
        0 m                                                               31 m

It flew 30.472 m in 8.3 s, and reached a height of 7.8 m.
