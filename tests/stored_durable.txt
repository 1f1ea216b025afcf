# Blocks that the first version with durable layouts wrote, some with their last update cut short.
# Add lines, but never change one.
# The columns are: kind, bits, writes, value, writes left, and each block in hex.
register 1 1 0 0 040100 010000
register 8 10 139 6 39004020402000042020 00000000000000000000
register 8 10 184 6 f90f1106063814a51818 1a000404000200040208
register 16 7 4336 0 fc01c77112c7f16cc7612cd6413c 0000802010011008000000000000
register 32 12 1862579680 5 fc01073698d85162c28917071e6cd8d0e0c48512250c943820e0028003034a9878f0e0c08103 fa3f3f7e3cf8b2e5a78f0f176efc38f0e5d78f0b2d6ffcfd7462cf8f9b067efcfaf1f3e7cf1f
register 64 3 8795913233425617786 1 0a442020042411440042a00412124384211349140326412031 194de0bdecd3fde5a208fef7e810982824c10408288252a448
counter 1 1 0 0 040100 010000
counter 8 10 238 6 3900eb0300ec0300 0000000000000000
counter 8 10 225 0 f90fd5ff00d6ff00 1a00df0300e00300
counter 16 7 26265 0 fc0193663f94660f 00009a6600000000
counter 32 12 2814941432 5 fc01f298c8a73f00f398c8a70f00 fa3fe698c8a7ff03e798c8a7ff03
counter 64 3 7587704126344815531 1 0aaa638c97b3f04c6900ab638c97b3f04c6900 19a7638c97b3f04c6903a8638c97b3f04c6900
flag_set 1 1 0 0 040100 010000
flag_set 8 10 16 6 3900308600000000100000000000 0000000000000000000000000000
flag_set 8 10 187 7 f90f777585830000677583814100 1a00bb0000000000b30000000000
flag_set 16 7 13252 0 fc015073058d0700517301950700 0000e43300000000000000000000
flag_set 32 12 416972718 5 fc017ebfda38c783780504000000007effda38075278000000000000 fa3f7abfe93a9237559145690305007abfe91ad25459113568940700
flag_set 64 3 6889262802081305974 1 0a76555e8204949f5f000076555e8204949b5f0000 197e555f8204d49f5f84177e555f8204949f5f0000
