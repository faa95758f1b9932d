Natural modes, without dampers
  deck        mode     Hz  modal kg  crest at m  m/s² alone  can walkers excite it?
  bare           1  2.295      4480        14.0       3.146  yes, at 2.295 Hz
  bare           2  9.182      4480         7.0       0.011  no
  snow-laden     1  1.914      6440        14.0       2.189  yes, at 1.914 Hz
  snow-laden     2  7.658      6440         7.0       0.012  no

Dampers: 4 plates of the 24 allowed, 80 kg in all
  at m  plates  kg  spring N/m  dashpot N·s/m  tuned to Hz  damping %
  10.5       2  40        5661          53.16        1.893        5.6
    14       1  20        4411          16.72        2.364        2.8
  17.5       1  20        3947           17.9        2.236        3.2

Peak acceleration in m/s², with * where it's over the limit
  rate Hz  bare before  bare after  snow before  snow after
    1.600        0.092       0.095        0.118       0.125
    1.700        0.105       0.111        0.178       0.202
    1.800        0.127       0.137        0.343       0.448
    1.867        0.148       0.158      * 0.798       0.648
    1.900        0.161       0.167      * 1.733       0.638
    1.915        0.168       0.172      * 2.188       0.637
    2.000        0.220       0.220        0.520       0.449
    2.100        0.342       0.370        0.269       0.243
    2.193        0.658       0.648        0.195       0.172
    2.200      * 0.709       0.645        0.191       0.169
    2.296      * 3.146       0.647        0.154       0.150
    2.300      * 3.090       0.642        0.153       0.149
    2.400      * 0.734       0.647        0.131       0.144
    worst      * 3.146       0.648      * 2.188       0.648

PASS: this design meets the limit of 0.700 m/s², bare and snow-laden.
The worst is 0.648 m/s², bare, at 2.193 Hz and 14.0 m along the deck (179 walking rates checked).
