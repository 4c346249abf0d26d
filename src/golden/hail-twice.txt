
  House 1: hail hail
    Lumps: 226 aboard (25 dented, 0 streaked), 90 by the road.
    The door is on the ground floor, of all places.
    Places that differ: 115 from the neat house.

           ;;    ;;
         ;;^^;;; ^^
        ;^^^^^^^ ^^
      ;;########;##
    ;;+####++####++;
  ;;#++####++####++#;;
  ####################;
  %%%%%%#########DDDD#=;;
  %oooo%#       #DDDD#=  ;
  %oooo%#  -.-  #DDDD#=  =
  %oooo%#       #DD*D#=  =
  %oooo%#       #DDDD#====
  %%%%%%#########DDDD#= = ;
  %%%%%%#########DDDD#=====
  House 1

  The end. To see it again: --seed 1 hail hail
