Seed 7: 3 generations of 8 trials, 4 throws each

  ancestor            5.868 m
  generation 1       11.132 m
  generation 2       20.599 m
  generation 3       27.598 m

Champion d6db6226bf00fc53, born in generation 3

  nose folds              2
  fold depth          28.00 mm
  corner folds        49.24 %       ⡖⠒⠒⠒⠒⠒⠒⠒⠒⠒⠒⠒⠒⠒⠢⢄⡀
  keel depth          19.72 mm      ⡏⠉⠉⢹            ⠈⠑⠢⢄⡀
  winglet height      25.67 mm      ⡇  ⢸                ⠈⠑⠢⢄⡀
  dihedral            13.81 deg     ⣏⣉⣉⣉⣀⣀⣀⣀⣀⣀⣀⣀⣀⣀⣀⣀⣔⣄⣀⣀⣀⣀⣀⣀⣈⣑⣢⣄
  nose droop          10.92 deg     ⡧⠤⠤⢤            ⠑⠁     ⢀⡠⠔⠊⠁
  elevator depth      28.99 mm      ⡇  ⢸               ⢀⡠⠔⠊⠁
  elevator angle      23.31 deg     ⡧⠤⠤⠼           ⢀⡠⠔⠊⠁
  paper clip           1.62 g       ⠓⠒⠒⠒⠒⠒⠒⠒⠒⠒⠒⠒⠒⠒⠊⠁
  clip position       22.41 %
  throw angle         31.19 deg

   8 m ┤           ⢰⡄
       │           ⢸⡇
       │           ⡼⡀
       │         ⢀⡞⠁⠳⣄
       │       ⢀⡴⠋   ⠈⠳⣄              ⣀⣀⣀
       │     ⣀⡴⠋       ⠈⠙⠲⠤⣄⣀⣀  ⢀⣀⣀⠤⠖⠋⠁ ⠈⢳⡀
       │  ⢀⡤⠞⠁               ⠈⠉⠉⠉         ⠙⠲⣄⡀
       │⠴⠚⠁                                  ⠉⠓⠲⠤⠤⠤⠤⠤⠤⠤⠖⠒⠲⠤⣄
       │                                                    ⠙⠲⢤⣀
       │                                                       ⠈⠉⠓⠒⠒⠦⠤⠤⠤⠤⠤⢤⣀
   0 m └──────────────────────────────────────────────────────────────────────
        0 m                                                               28 m

It flew 27.106 m in 8.0 s, and reached a height of 7.7 m.
Over 4 throws it averaged 27.598 m, from 27.106 m to 27.843 m.
Take most care with the clip position: at 24.41 % it flies 25.633 m.
