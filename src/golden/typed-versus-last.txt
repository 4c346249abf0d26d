
  House 1: stop
    Lumps: 314 aboard (4 dented, 0 streaked), 2 by the road.
    The door is on the ground floor, of all places.
    Places that differ: 110 from the neat house.

  House 2: stop roundabout pothole thumb hay
    Lumps: 295 aboard (46 dented, 85 streaked), 21 by the road.
    The door is on top of the house.
    Places that differ: 339 from the neat house, 324 from house 1.

              ^^    HH
            ^^^^^^  HH
           ^^^^^^^^ HH
        ^^^^^^^^^^^^H
      ^^^^^^^^^^^^^^^^
    ^^^^^^^^^^^^^^^^^^^^
  ^^^^^^^^^^^^^^^^^^^^^
   ###################
   ###++####++####++##
  ###++####++####++#####=#=#;;;;===#===^==
  #####################=====         ======
  %%%%%%#########DDDD##                  ===
  %oooo%#       #DDDD                     ==
  %oooo%#  -.-  #DDDD
  %oooo%#       #DD*D
  %oooo%#       #DDDD
  %%%%%%#########DDDD
  %%%%%%#########DDDD
  House 1

      D         D
     DD         D
     D*         DD
     DD         DD
     DD         DD
     DD         D^
     DDD        ^^
     DDD       ;^^
     "D;     ;^^^
     """""";^^^^^H
     D"""""""""""""^^^
       ^"""""""""""""""""""
       ^^^^^##""  """"""""""""""""""""""""""
     ^^^###     % %o""""""""""         """"""
    ^^^############%oo+#^                  ===
    ^^^####       #ooo+#                    ==
   ^^^#####  -.-  #%ooo+oo
  #^^##++##       #%o%%#o%#
  ^#^##++##       #%%##%oo##
  ^#^##############%%#+%%#%##
  ;;;;;;;;;;;;;;;;;;;;;;;;;;;
  House 2

  The end. To see it again: --seed 5 stop versus stop roundabout pothole thumb hay
