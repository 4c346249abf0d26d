
  House 1: bridge hay
    Lumps: 308 aboard (19 dented, 65 streaked), 8 by the road.
    The door is on the ground floor, of all places.
    Places that differ: 166 from the neat house.

    ^^^HHH
    ^^^HHH
   ^^^^
   ^^^^
  ^^^^^^
  ^^^^^^^^
   ^^^^^^^^^
    ^^^^^^^^^^^
    """"^^^^^^^^^^H
    """"""""^^^^^^^^
    """""""""""""""";;;;
     ###+""""""""""""""""
     ###++####+"""""""""""""
     ################""""""""
     %%%%%%#########DDDD#=====
     %oooo%#       #DDDD#=  =
     %oooo%#  -.-  #DDDD#=  =
     %oooo%#       #DD*D#=  =
     %oooo%#       #DDDD#=====
     %%%%%%#########DDDD#= = =
     %%%%%%#########DDDD#=====
  House 1

  The end. To see it again: --seed 1 bridge hay
