Seed 18446744073709551615: 1 generation of 1 trial

  ancestor           19.621 m
  generation 1       19.621 m

Champion d603738fc4aec7e0, born in generation 0

  nose folds              6
  fold depth          23.63 mm
  corner folds        80.61 %       ⡤⠤⠤⠤⢄⡀
  keel depth          18.76 mm      ⡗⠒⠒⡆ ⠈⠑⠢⠤⣀
  winglet height      29.44 mm      ⡇  ⡇      ⠉⠒⠤⣀⡀
  dihedral            36.51 deg     ⣏⣉⣉⣁⣀⣀⣀⣀⣀⣀⣠⣢⣀⣀⣈⣑⣢⣄⡀
  nose droop          12.09 deg     ⡧⠤⠤⡄      ⠈⠊ ⣀⡠⠔⠊⠁
  elevator depth      26.35 mm      ⡇  ⡇     ⣀⠤⠒⠉
  elevator angle      27.46 deg     ⡗⠒⠒⠃⢀⡠⠔⠊⠉
  paper clip           0.75 g       ⠉⠉⠉⠉⠁
  clip position       16.05 %
  throw angle         21.54 deg

   7 m ┤                          ⢀⣠⠖⠚⠉⠙⠲⣄
       │                        ⣠⠔⠋       ⠑⢦⡀
       │                    ⢀⣠⠴⠋⠁           ⠙⢦⡀
       │                 ⣀⡤⠖⠋                 ⠉⠳⣄
       │             ⣀⡤⠖⠋⠁                       ⠙⠦⣄
       │        ⣀⡠⠴⠒⠉⠁                              ⠙⠲⢄⡀
       │  ⢀⣀⡤⠔⠚⠉⠁                                      ⠉⠓⠦⣄⡀
       │⠒⠉⠁                                                ⠉⠓⠲⢤⣀⡀
       │                                                        ⠉⠓⠲⠤⣄⣀
       │                                                             ⠈⠉⠙⠒⠦⠤⣄⣀
   0 m └──────────────────────────────────────────────────────────────────────
        0 m                                                               20 m

It flew 19.621 m in 3.5 s, and reached a height of 7.0 m.
