# Cells that the first version of the package wrote. Add lines, but never change one.
# The columns are: kind, bits, writes asked for, value, writes left, and the cells in hex.
register 32 100 123456789 107 0000100000000000000000000000000000000000000000000000000000000000000000000000000000000000000000000000000000000000000000080000000000000000000000000000000000000000000000000000000000000000000000000000000000000000000000000000000000000000000000000000000000000000000000000000000000000000000000000000000000000000000000000200000000000000000000000000000000000080000000000000000000000000000000000000000000000000000000000000000000000000000000000000000000000000000000000000000000000000000000
register 8 10 32 2 3f80dfc65fe03f00
register 8 100 39 65 ffffffff7f6380a72c6eb136990a5700ad62755f7810808172283ca501a45d180000000000000000000000000000000000000000000000000000000000000000
register 12 50 2445 30 fffffdff7fffbd2b008000083000401000000000000000e0ffffffbfef7eff0f00090000022020000000000000000000
register 16 20 38203 7 fff703c0ffbf00f0ff1600fcff0f00ff4b00c0ffff01f0bf2700fcff2f00
register 16 100 34087 49 ffffffffffff070000000000f0ffffffffffffffffffffeeffffffff070000200271cb180000000000000000000000000000000000000000000000c0ff8b30002207130040100440804021040140a3028002a46200080080c21210c06c00111800a4410000040200112044580005011021020a0e4bc040111020a806
register 24 7 2198601 2 0ff00b3ff0076ff1012df00b0ff0037ff103
register 32 10 3402138912 2 3f80dfc65fe03ff036f816bc057e13ff81bfc07fe0b7f00bf0096c007e02
register 32 100 1898480935 68 fffffdfffffffffff7ffffffffffff9f000651000000000000000000000000000000000000000000000000000000f07f831160010424001217081a080820060041007820e8004008be888060c0408084102080040012020220018080040004a42040024c2080608c0020e2252081f8df024011208090900090470102005208286128020e24888050090c0482260208102334000a4042482158000120802200000b40804229120000010180880100feff0100c0010104440782300000808cbb040140100901b2140000085800810008058153098040400281007004005009b030a642040a290000000a002110148000
register 64 10 7447070967899653408 2 3f80dfc65fe03ff036f816bc057e13ff81bfc07fe0b7f00bf0096c007e027f8fdfc01fe005605bb84ddc06fe006d802fc027e03ef01de809fc0b6e00
register 64 30 3237470732251711755 15 ff7f00c0272c00c0300608c026890820a101e0e88f48a501000020011001639411a8050402034020e80420010c845e2040e014f80f32002b842120a0880000111810109c8e82003a11800c02812880c0a000904b000a00a8812e2348020100062043076d0082df40400052884002812c1a0080c7094140028040032415368000829300af402c2104100008681848043000880a
counter 32 100 123456789 99 15cd5b0700000000000000000000000000
counter 8 100 49 24 e6ffffffffffffffffff07000000
counter 12 50 1271 12 d2f4ffffffff0100
counter 16 100 54396 24 31d4ffffffffffffffffff07000000
counter 32 100 123456864 24 15cd5b07ffffffffffffffffff07000000
counter 32 1000 123457539 249 15cd5b07ffffffffffffffffffffffffffffffffffffffffffffffffffffffffffffffffffffffffffffffffffffffffffffffffffffffffffffffffffffffffffffffffffffffffffffffffffffffffffffffffffffffffffffffffffffffffff3f00000000000000000000000000000000000000000000000000000000000000
counter 64 100 12345678901234567965 24 d20a1feb8ca954abffffffffffffffffff07000000
flag_set 32 100 123456789 100 15cd5b07000000000000000000000000000000000000000000000000000000000000000000000000000000000000000000000000000000000000
flag_set 8 10 72 0 d37317524803
flag_set 8 100 135 4 d3f3efc5975f1f037df976e6c7af4f5f7efc7a12e6518800000000
flag_set 12 500 1111 5 d34afff75ffc97fff7dffecf7ffd5ffff941fec7fff2bffec77ffa3fffe53ffe8ffff6fffecb7ffa1ffff3fffcb7fffa43fed3fffa1fffef3ffdc7fff15ffee707fb3fffeb3ffdbf3ff15ffedb87f98f0fe23f7da83f72200e0c000000000000000000
flag_set 16 10 19286 0 d30ac5b930d24305
flag_set 16 100 10179 5 d30ae56ee1e3e92fe8e3e2e7e6e46c0bea2de5e2e3eae1e72327ea2224266521090000000000
flag_set 16 1000 44935 7 d30ae5ffdffdff87fffff1ff9ffeffdf1f00faff17ffffe7ffdffcff93ff7ff6ffbffeffd5ff7ffbff870f00e2ff3ffcff8fff7ff5ff5ffeffc5ffbff9ff3fffffe4ff3ffdff97fffff0ff8ffeffc5fffff8ff5fffffe6ff3ffcff9fff7ff6ff5ffeffc7ff3ff9ff17ffffeaff3ffcff8ffffff4ff6ffeffd1ff7ffb7f28ffffe4ff7ffd0f9cff8ff0ff2ffeffcbffbff9ff737f00e3ff5ffc1fa0ff81f07f90fe03c8ff817a00601f006300a00c0000000000000000000000000000000000000000
flag_set 32 100 3551708192 11 d30a1febc95b1cc2c5d21dcfc6c3cecc1ec71816d4c9c45ac8cdc5c2c4c6d457cbc110d3d4ca060e49cd11030502120000000000000000000000
flag_set 32 300 2524410978 13 d30a1febc9df1e07845f7ce977e0f9c61fbef399ef8de363dffad427bef691dffceb2f3ff8d09f3ef5956ffce447a7f8c2af0ef187ff01e7059ff8cd1bfe33a6231de51b43f8c9273ef3b27101282cef08432806329461010a0403000000000000000000000000000000000000
flag_set 64 200 13759672120798227627 23 d30a1feb8ca954ab92db8003e18a8f9e43679127bef8e08c1b5e0be797efe0186caca072382db33ca2c9e99e678ef8e685bb6e89e0a0990e49e0a74d529924a588d2082694ab7258e1a32cd603618320fe492b8c64b002e20a50109901a69110880705a4000000000000000000000000000000000000000000000000000000000000
