
  House 1: bridge stop bridge stop stop
    Lumps: 290 aboard (57 dented, 0 streaked), 26 by the road.
    The door is out in front, in midair.
    Places that differ: 287 from the neat house.

          ^^H^H^^
         ^^^HH^^#
       ^^^^HHH
      ^^^^^^^
     ^^^^^;##
   ^^^^^^^;;;
   ^^^^^^^^++^;
    ^^^^^^^^^#
  #^;^^^^^^#^
   ;^^;;^^^;^^
    #;++##;##        #^;#D^#D^;#D=+#;#D*DDD
  ##;;;;;;;;;       =;^;D+;#;DDD;D;DDD;;;;;;D
   ##########       ^D;;D;#;^         =======
   %%%%%%##########;^#;D#;DDD          ;#=====
   %oooo%#       #   D##                  ===D
   %oooo%#  -.-  #                        D=DD
   %oooo%#       #
   %oooo%#       #
   %%%%%%#########
   %%%%%%#########
  House 1

  The end. To see it again: --seed 1 bridge stop bridge stop stop
