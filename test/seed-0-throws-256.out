Seed 0: 50 generations of 3 trials, 256 throws each

  ancestor            0.084 m
  generation 1        0.556 m
  generation 2        0.867 m
  generation 5       24.158 m
  generation 10      30.626 m
  generation 20      32.486 m
  generation 50      32.486 m

Champion 48bb1c7bcc39ca99, born in generation 11

  nose folds              3
  fold depth          14.29 mm
  corner folds        69.65 %
  keel depth          41.39 mm      ⣀⣀⣀⣀⣀⣀⣀⣀⣀⣀⡀
  winglet height      30.00 mm      ⡗⡆        ⠈⠉⠉⠒⠒⠢⠤⠤⣀⣀⡀
  dihedral            20.99 deg     ⣗⣃⣀⣀⣀⣀⣀⣀⣀⣀⣀⣀⣀⣀⣠⣢⣀⣀⣀⣀⣈⣉⣉⣒⣒⣢⣤⣤⣀⡀
  nose droop          15.00 deg     ⡗⡆            ⠈⠊  ⣀⣀⡠⠤⠤⠒⠒⠊⠉⠉
  elevator depth       8.15 mm      ⣗⣃⣀⣀⣀⣀⣀⣀⣀⣀⡠⠤⠤⠒⠒⠊⠉⠉
  elevator angle      18.01 deg
  paper clip           1.94 g
  clip position       41.35 %
  throw angle         -1.03 deg

   5 m ┤
       │                                       ⢀⣀⣀⡤⠤⠤⢤⣀⣀⡀
       │                                  ⣀⡤⠴⠒⠋⠉        ⠉⠑⠲⣄⡀
       │                             ⣀⡤⠔⠚⠉                  ⠉⠳⢄⡀
       │                       ⢀⣀⠤⠖⠚⠉⠁                         ⠙⠦⣀
       │               ⢀⣀⣀⡤⠤⠖⠚⠉⠁                                 ⠈⠳⣄
       │⠒⠒⠒⠒⠒⠒⠒⠒⠒⠒⠒⠒⠚⠉⠉⠉                                           ⠈⠳⢄⡀
       │                                                              ⠙⢦⡀
       │                                                                ⠙⢦⡀
       │                                                                  ⠙⠢⡄
   0 m └──────────────────────────────────────────────────────────────────────
        0 m                                                               34 m

It flew 33.296 m in 4.1 s, and reached a height of 4.2 m.
Over 256 throws it averaged 32.486 m, from 28.729 m to 34.099 m.
Take most care with the elevator angle: at 19.01 deg it flies 31.818 m.
