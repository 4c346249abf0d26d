
  House 1: pothole goose toll bridge thumb
    Lumps: 269 aboard (89 dented, 0 streaked), 47 by the road.
    The door is upstairs.
    Places that differ: 312 from the neat house.

    D         ^
   DD         ^D
   DD         HD
  ^^D         DDD
  HD*          D=
  ;D           ^D
  DDD         ^^D
  H;^         ^;D
  ^;#;       ;H=^
   ;H;       D%=#
   ^#%;;   ;;^^DD
   ;##;;;;;;;^;^=DDDD
    ^##%;;;oo%%;=^;^^^#
     ;;;;;;;;;;;%;;;;;;;;;;;
      %;##%oooo%;^^^^^^^^;#==
       ;+#%%%%%% ;^^^^^^^^;;;
       ;;;;;;;;; ########====
           ;;;;##########=;
           #       ######=;
           #  -.-  ####+#=;
           #       #++#+#=;
           #       ######=
           #########+##+#=
           ;;;;;;;;;;;;;;;
  House 1

  The end. To see it again: --seed -3 pothole goose toll bridge thumb
