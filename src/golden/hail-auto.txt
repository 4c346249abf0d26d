
  House 1: hail roundabout toll thumb goose
    Lumps: 234 aboard (57 dented, 0 streaked), 82 by the road.
    The door is upstairs.
    Places that differ: 318 from the neat house.

               ;
    ^          ;#
    ;;         ^#
   ;#;         #=#
   ^;;         ;#=
   ^;           #=
  ;;#          ##D
  ;;;+         ;;#=
   ^#+         D^H
   +^D;       D=D^^
   #DDD       D====%^ =;=
   #^^#;;   DD*####=%##==
    ;;#;;;  ;DDDDDD##%%##;
    ;  ;;   D;DDDDDD%o%##;
        ;     ;D%%%%o%;;==
        ;   ;;#%D%oooo%^;;=
        D;;;######%ooo%;;
         #       #ooo%#%;
         #  -.-  #%ooo##;
         #       #%o%%+#;
         #       #%%##++
         #########%%#+##
         ##############^
  House 1

  The end. To see it again: --seed 7 hail roundabout toll thumb goose
