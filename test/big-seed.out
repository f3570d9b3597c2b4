Seed 12345678901234567891: 3 generations of 16 trials, 2 throws each

  ancestor            8.338 m
  generation 1       28.627 m
  generation 2       30.712 m
  generation 3       30.712 m

Champion f502af17b996489b, born in generation 2

  nose folds              3
  fold depth          13.62 mm
  corner folds        94.54 %       ⣀⣀⣀
  keel depth          45.00 mm      ⡗⠒⠒⡏⠉⠒⠒⠢⠤⠤⣀⣀
  winglet height       6.37 mm      ⡇  ⡇        ⠉⠉⠑⠒⠒⠤⠤⣀⣀⡀
  dihedral            11.86 deg     ⣏⣉⣉⣁⣀⣀⣀⣀⣀⣀⣀⣀⣀⣠⣢⣀⣀⣀⣀⣀⣀⣈⣉⣉⣒⣒⣤⣤⣄⣀
  nose droop           6.75 deg     ⡧⠤⠤⡄         ⠈⠊    ⢀⣀⡠⠤⠤⠒⠒⠊⠉⠁
  elevator depth      27.40 mm      ⡇  ⡇      ⣀⣀⡠⠤⠔⠒⠒⠉⠉⠁
  elevator angle      21.95 deg     ⣗⣒⣒⠧⠤⠔⠒⠊⠉⠉
  paper clip           2.14 g
  clip position       51.14 %
  throw angle         18.51 deg

   9 m ┤                 ⢀⡄
       │                 ⣸⢧
       │                ⣠⠃⠸⡄
       │              ⢀⡴⠃  ⠹⣄
       │            ⢀⡴⠋     ⠈⠳⣄
       │         ⢀⡤⠞⠉         ⠈⠙⠲⢤⣀           ⢀⣀⣀⣀⣀
       │     ⢀⣠⠴⠚⠉                ⠈⠉⠙⠒⠒⠒⠒⠒⠒⠒⠋⠉⠉   ⠈⠙⠲⣄⡀
       │⣀⡤⠴⠒⠋⠁                                        ⠉⠳⢤⣀⡀
       │                                                  ⠉⠙⠒⠦⠤⠤⣄⣀⣀⣀⣀⣀⡀
       │                                                              ⠉⠉⠉⠓⠲⠤⣄
   0 m └──────────────────────────────────────────────────────────────────────
        0 m                                                               31 m

It flew 30.650 m in 7.2 s, and reached a height of 8.5 m.
Over 2 throws it averaged 30.712 m, from 30.650 m to 30.774 m.
Take most care with the clip position: at 53.14 % it flies 28.417 m.
