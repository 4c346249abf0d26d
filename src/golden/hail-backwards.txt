
  House 1: goose hail
    Lumps: 251 aboard (48 dented, 0 streaked), 65 by the road.
    The door is on the ground floor, of all places.
    Places that differ: 113 from the neat house.

  House 2: hail goose
    Lumps: 249 aboard (48 dented, 0 streaked), 67 by the road.
    The door is on the ground floor, of all places.
    Places that differ: 115 from the neat house, 4 from house 1.

         ;;;;    ;;                   ;;    ;;
         ^^^^;;  ^H                 ;;^^;;  ^H
        ;^^^^^^; ^^                ;^^^^^^; ^^
      ;;^^^^^^^^;^^              ;;^^^^^^^^;^^
    ;;^^^;;^^^^^^^^;           ;;^^^;;^^^^^^^^;
  ;;;;##;  ;########;;       ;;;;##;  ;########;;
  #;  ;;   ;;####++###       #;  ;;   ;;####++###
  ;          ;###++###;      ;          ;###++###;
  #;;;;    ;;#########=;;    #;;;;    ;;#########=;;
  %%%%%;;;;######DDDD#===;   %%%%%;;;;######DDDD#===;
  %oooo%#       #DDDD#=  =   %oooo%#       #DDDD#=  =
  %oooo%#  -.-  #DDDD#=  =   %oooo%#  -.-  #DDDD#=  =
  %oooo%#       #DD*D#=  =   %oooo%#       #DD*D#=  =
  %oooo%#       #DDDD#====;  %oooo%#       #DDDD#====;
  %%%%%%#########DDDD#= = =  %%%%%%#########DDDD#= = =
  %%%%%%#########DDDD#=====  %%%%%%#########DDDD#=====
  House 1                    House 2

  The end. To see it again: --seed 1 goose hail versus hail goose
