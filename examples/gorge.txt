Natural modes, without dampers
  deck        mode     Hz  modal kg  crest at m  m/s² alone  can walkers excite it?
  bare           1  2.295      4480        14.0       3.146  yes, at 2.295 Hz
  bare           2  9.182      4480         7.0       0.011  no
  snow-laden     1  1.914      6440        14.0       2.189  yes, at 1.914 Hz
  snow-laden     2  7.658      6440         7.0       0.012  no

Dampers: 5 plates of the 24 allowed, 100 kg in all
  at m  plates  kg  spring N/m  dashpot N·s/m  tuned to Hz  damping %  travel mm
  10.5       2  40        5740           54.6        1.907        5.7         35
    14       2  40        7327          71.62        2.154        6.6         24
  17.5       1  20        4395          19.26        2.359        3.2         38

Peak acceleration in m/s², with * where it's over the limit
  rate Hz  bare before  bare after  snow before  snow after
    1.600        0.092       0.096        0.118       0.127
    1.700        0.105       0.112        0.178       0.208
    1.800        0.127       0.140        0.343       0.487
    1.849        0.141       0.158        0.598       0.676
    1.900        0.161       0.175      * 1.733       0.561
    1.915        0.168       0.180      * 2.188       0.531
    2.000        0.220       0.229        0.520       0.368
    2.100        0.342       0.337        0.269       0.231
    2.200      * 0.709       0.469        0.191       0.186
    2.296      * 3.146       0.657        0.154       0.154
    2.300      * 3.090       0.653        0.153       0.153
    2.400      * 0.734       0.675        0.131       0.143
    worst      * 3.146       0.675      * 2.188       0.676
With any part of the snow, the worst is 3.146 m/s² before and 0.676 after.

PASS: this design meets the limit of 0.700 m/s², bare and snow-laden.
The worst is 0.676 m/s², under 81 kg/m of snow, at 2.029 Hz and 14.0 m along the deck (178 walking rates checked).
