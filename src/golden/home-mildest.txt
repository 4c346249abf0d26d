
  House 1: home
    Lumps: 316 aboard (0 dented, 0 streaked), 0 by the road.
    The door is on the ground floor, of all places.
    Places that differ: 0 from the neat house.

  House 2: home
    Lumps: 316 aboard (0 dented, 0 streaked), 0 by the road.
    The door is on the ground floor, of all places.
    Places that differ: 0 from the neat house, 0 from house 1.

            ^^    HH                    ^^    HH
          ^^^^^^  HH                  ^^^^^^  HH
         ^^^^^^^^ HH                 ^^^^^^^^ HH
       ^^^^^^^^^^^^H               ^^^^^^^^^^^^H
     ^^^^^^^^^^^^^^^^            ^^^^^^^^^^^^^^^^
   ^^^^^^^^^^^^^^^^^^^^        ^^^^^^^^^^^^^^^^^^^^
  ^^^^^^^^^^^^^^^^^^^^^^      ^^^^^^^^^^^^^^^^^^^^^^
   ####################        ####################
   ###++####++####++###        ###++####++####++###
   ###++####++####++###===     ###++####++####++###===
   ####################====    ####################====
   %%%%%%#########DDDD#=====   %%%%%%#########DDDD#=====
   %oooo%#       #DDDD#=  =    %oooo%#       #DDDD#=  =
   %oooo%#  -.-  #DDDD#=  =    %oooo%#  -.-  #DDDD#=  =
   %oooo%#       #DD*D#=  =    %oooo%#       #DD*D#=  =
   %oooo%#       #DDDD#=====   %oooo%#       #DDDD#=====
   %%%%%%#########DDDD#= = =   %%%%%%#########DDDD#= = =
   %%%%%%#########DDDD#=====   %%%%%%#########DDDD#=====
  House 1                     House 2

  The end. To see it again: --seed 1 home versus home
