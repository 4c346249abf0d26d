
  House 1: bridge toll
    Lumps: 306 aboard (30 dented, 0 streaked), 10 by the road.
    The door is on the ground floor, of all places.
    Places that differ: 258 from the neat house.

  House 2: toll bridge
    Lumps: 302 aboard (32 dented, 0 streaked), 14 by the road.
    The door is on the ground floor, of all places.
    Places that differ: 260 from the neat house, 117 from house 1.

  House 3: home
    Lumps: 316 aboard (0 dented, 0 streaked), 0 by the road.
    The door is on the ground floor, of all places.
    Places that differ: 0 from the neat house, 258 from house 1.

        HH
      ^HHH
      ^H
      ^                           ^^HHHH
    ^^^                          ^^H^HH^=
    ^^^^^^ ^                     ^^^^^^^
   ^^^^^^^^^                    ^^^^^^^
   ^^^^^^^^^^^^                ^^^^^^^^
  ^^^^^^^^^^^^^                ^^^^^^^^^^
  ^^^^^^^^^;^^^^^              ^^^^^^^^^^^^
   ^^^^^;;;#;;;^^               #^##^^^^^^^^^
    ^^;;++####+;;               #++######^^^^^^^=
     ^##++####++#^^H     =       ##+#####+^#^^^^^^^=
     ;#####%###+#^^^^^^ ===       #+##%####+#+##+#^#^
     ###o%oo%%%##;;;;;;;;===       #;;;;;;;;;;;;;;;;;;;;;;
     #;;ooooooo%%###++###===       #;;ooooooo%%###++###===
     #;;oooo%oo%%###++###===       #;;ooooooo%%###++###====
     #;;%%%%%%%%%########====     ;#;%%%%%%%%%%########====
           #########DDDD#=;              #########DDDD#=;
           #       #DDDD#=;              #       #DDDD#=;
           #  -.-  #DDDD#=;              #  -.-  #DDDD#=;
           #       #DD*D#=;              #       #DD*D#=;
           #       #DDDD#=               #       #DDDD#=
           #########DDDD#=               #########DDDD#=
           #########DDDD#=               #########DDDD#=
  House 1                      House 2

            ^^    HH
          ^^^^^^  HH
         ^^^^^^^^ HH
       ^^^^^^^^^^^^H
     ^^^^^^^^^^^^^^^^
   ^^^^^^^^^^^^^^^^^^^^
  ^^^^^^^^^^^^^^^^^^^^^^
   ####################
   ###++####++####++###
   ###++####++####++###===
   ####################====
   %%%%%%#########DDDD#=====
   %oooo%#       #DDDD#=  =
   %oooo%#  -.-  #DDDD#=  =
   %oooo%#       #DD*D#=  =
   %oooo%#       #DDDD#=====
   %%%%%%#########DDDD#= = =
   %%%%%%#########DDDD#=====
  House 3

  The end. To see it again: --seed 1 bridge toll versus toll bridge versus home
