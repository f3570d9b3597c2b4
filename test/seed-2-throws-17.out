Seed 2: 12 generations of 37 trials, 17 throws each

  ancestor           -3.441 m
  generation 1       16.360 m
  generation 2       20.186 m
  generation 5       25.272 m
  generation 10      32.653 m
  generation 12      32.653 m

Champion 6770b73359d54910, born in generation 8

  nose folds              2
  fold depth          10.07 mm
  corner folds        95.00 %
  keel depth          45.00 mm      ⣀⣀⣀⡀
  winglet height      24.03 mm      ⣿  ⠈⠉⠉⠉⠑⠒⠒⠒⠢⠤⠤⠤⣀⣀⣀⣀
  dihedral            19.67 deg     ⣟⣀⣀⣀⣀⣀⣀⣀⣀⣀⣀⣀⣀⣀⣀⣠⣢⣀⣀⣉⣉⣉⣑⣒⣒⣒⣢⣤⣤⣤⣄⣀⡀
  nose droop           9.27 deg     ⣷              ⣈⣊⣀⣀⠤⠤⠤⠔⠒⠒⠒⠊⠉⠉⠉⠁
  elevator depth       5.00 mm      ⣿⣀⣀⡠⠤⠤⠤⠔⠒⠒⠒⠊⠉⠉⠉
  elevator angle      17.88 deg
  paper clip           0.91 g
  clip position       20.81 %
  throw angle         -6.48 deg

   4 m ┤
       │                                          ⣀⣀⣀⣀⣀⣀⣀⣀⡀
       │                                   ⢀⣠⠤⠖⠒⠉⠉⠁       ⠉⠙⠒⠦⣄⡀
       │                              ⣀⣠⠴⠒⠋⠁                   ⠙⠲⣄⡀
       │                        ⢀⣀⡤⠴⠒⠋⠁                           ⠙⢦⡀
       │⠦⠤⣄⣀⡀            ⣀⣀⡠⠤⠔⠒⠋⠉                                   ⠉⠣⣄
       │    ⠉⠉⠉⠉⠒⠒⠒⠒⠒⠋⠉⠉⠉⠁                                            ⠈⠳⡄
       │                                                                ⠈⢦⡀
       │                                                                  ⠙⢦⡀
       │                                                                    ⠙⣄
   0 m └──────────────────────────────────────────────────────────────────────
        0 m                                                               33 m

It flew 32.944 m in 3.5 s, and reached a height of 3.3 m.
Over 17 throws it averaged 32.653 m, from 31.792 m to 33.274 m.
Take most care with the elevator angle: at 16.88 deg it flies 32.223 m.
