
  House 1: toll hay
    Lumps: 312 aboard (11 dented, 71 streaked), 4 by the road.
    The door is on the ground floor, of all places.
    Places that differ: 233 from the neat house.

  House 2: hay toll
    Lumps: 312 aboard (11 dented, 67 streaked), 4 by the road.
    The door is on the ground floor, of all places.
    Places that differ: 233 from the neat house, 73 from house 1.

              ^                            ^
           ^^^^^                        ^^^^^
           ^^^^^^                       ^^^^^^
         ^^^^^^^^                     ^^^^^^^^
        ^^^^^^^^^   HH               ^^^^^^^^^   HH
       ^^^^^^^^^^^  HH              ^^^^"^^^^^^  HH
      ^^^^^#^^^^^^^ HH             """"""^^^^^^^ HH
      ^^#######^^^^^^H             """""""""^^^^^^H
      ##++####+##^^^^^^            ""+""#"""""^^^^^^
    """"+####++#^^^^^^^^==       ""##++####+""^^^^^^^
  """"""""""+#^^^^^^^^^=       """"#####%###""^^^^^^ ===
    """"""""""""""""####===      ""##;%oo%%%##"""####====
     #;;o"""""""""""""""""""      #;;ooooooo%%""""""""===
     #;;ooooooo""""""""""""""     #;;ooooooo%%"""""""""""
    ;#;%%%%%%%%%%####""""""""    ;#;%%%%%%%%%%####""""""""
           #########DDDD#=;             #########DDDD#=;
           #       #DDDD#=;             #       #DDDD#=;
           #  -.-  #DDDD#=;             #  -.-  #DDDD#=;
           #       #DD*D#=;             #       #DD*D#=;
           #       #DDDD#=              #       #DDDD#=
           #########DDDD#=              #########DDDD#=
           #########DDDD#=              #########DDDD#=
  House 1                      House 2

  The end. To see it again: --seed 1 toll hay versus hay toll
