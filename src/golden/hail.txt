
  House 1: hail
    Lumps: 270 aboard (25 dented, 0 streaked), 46 by the road.
    The door is on the ground floor, of all places.
    Places that differ: 71 from the neat house.

           ;;    ;;
         ;;^^;;  ^H
        ;^^^^^^; ^^
      ;;^^^^^^^^;^^
    ;;^^^^^^^^^^^^^;
  ;;################;;
  ###++####++####++###
  ###++####++####++###;
  ####################=;;
  %%%%%%#########DDDD#===;
  %oooo%#       #DDDD#=  =
  %oooo%#  -.-  #DDDD#=  =
  %oooo%#       #DD*D#=  =
  %oooo%#       #DDDD#====;
  %%%%%%#########DDDD#= = =
  %%%%%%#########DDDD#=====
  House 1

  The end. To see it again: --seed 1 hail
