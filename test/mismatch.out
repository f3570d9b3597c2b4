Seed 5: 4 generations of 12 trials

Champion 116da534a1b76ef2, born in generation 4

  nose folds              4
  fold depth          28.00 mm
  corner folds        76.55 %
  keel depth          28.21 mm      ⡯⠭⢭⠉⠉⠉⠒⠢⠤⣀⡀
  winglet height      30.00 mm      ⡇ ⢸       ⠈⠉⠒⠢⠤⣀⡀
  dihedral            11.97 deg     ⣏⣉⣉⣀⣀⣀⣀⣀⣀⣀⣀⣠⣢⣀⣀⣀⣈⣉⣒⣢⣤⣀
  nose droop          13.17 deg     ⡧⠤⢤        ⠈⠊  ⣀⡠⠤⠒⠊⠉
  elevator depth      22.88 mm      ⡇ ⢸      ⣀⡠⠤⠒⠊⠉
  elevator angle      25.97 deg     ⠯⠭⠭⠤⠤⠤⠒⠊⠉
  paper clip           0.81 g
  clip position       35.76 %
  throw angle          6.78 deg

   8 m ┤                ⢰⡄
       │                ⢸⡀
       │               ⢀⡏⢧
       │              ⢠⠎ ⠈⢧
       │            ⢀⡴⠃   ⠈⠳⣄
       │          ⣠⠴⠋       ⠈⠳⣄⡀            ⢀⣠⠤⠤⠤⣄⡀
       │      ⣀⡤⠖⠋⠁            ⠉⠓⠦⠤⣄⣀⣀⣀⣀⡤⠤⠖⠋⠉     ⠙⠦⣄
       │⠤⠤⠔⠒⠊⠉                                      ⠈⠓⠦⣄⡀
       │                                                ⠉⠙⠒⠲⠤⠤⠤⠤⠤⠤⠤⠤⠤⠤⠤⣄⣀⡀
       │                                                                 ⠉⠓⠲⢤⣀
   0 m └──────────────────────────────────────────────────────────────────────
        0 m                                                               34 m

It flew 33.895 m in 7.6 s, and reached a height of 7.8 m.
