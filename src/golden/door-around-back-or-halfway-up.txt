
  House 1: roundabout roundabout
    Lumps: 302 aboard (0 dented, 0 streaked), 14 by the road.
    The door is around the back.
    Places that differ: 223 from the neat house.

  House 2: bridge pothole roundabout
    Lumps: 300 aboard (48 dented, 0 streaked), 16 by the road.
    The door is halfway up the wall.
    Places that differ: 300 from the neat house, 306 from house 1.

                                 ^^^HHH
     ^^^^^^                    ^^^HHH     DDDD
    ^^^^^^ HH                  ^^        DDDD
    ^^^^^^^^^^H                ^^^        DDDD
    ^^^#%#%o%^^^^^             ^^^^^       #;;#
     ^^^==%%%##+#^^%^^^^        ^^^^^^^^     =;;%
      ^^=%%oo%##++^^^^##^^^       ^^^^^#===   ###;
        =#Dooooo%####^^^%###        ^^^;;=;##;;++#;
      =#DD%oo%###+##^^####          ^===#;^#####;+;
  #=#DD%ooooo%%#+##^^^===          D##H^;;;#+##;%;%%
  #=#DDo%%%%%####+#^^^^===        *#D^^##;+#+;;;;oooo%#===
  #=#D%D############^^^====       DDDD^##########%ooo%#====
  =DDD%D#       #+##^^^  =       DDDDD^^#       #ooooo%; =
  =##DD%#  -.-  ##+###^  =     ;;^DDD^^;#  -.-  #%ooo%%;;=
  ###*D%#       ######^  =    ;;;^D^^^^##       #%o%%#%%#=#
  ##+DDD#       #####^^^===   #+#^^^^^^##       #%%#####====
  ##+#DD#########D#D#^# = =   #+#^^^^^^##########%%^^^^^=#==
  ^^#+DD#########D#D+^^#===    ;;^^^^^##;;;;;;;;;##^^^^^;;;;
  House 1                     House 2

  The end. To see it again: --seed 1 roundabout roundabout versus bridge pothole roundabout
