
  House 1: hail toll hay
    Lumps: 266 aboard (35 dented, 67 streaked), 50 by the road.
    The door is on the ground floor, of all places.
    Places that differ: 230 from the neat house.

  House 2: hay hail toll
    Lumps: 265 aboard (37 dented, 54 streaked), 51 by the road.
    The door is on the ground floor, of all places.
    Places that differ: 222 from the neat house, 79 from house 1.

  House 3: toll hail hay
    Lumps: 268 aboard (34 dented, 68 streaked), 48 by the road.
    The door is on the ground floor, of all places.
    Places that differ: 232 from the neat house, 14 from house 1.

             ;                         ;
          ;;;^;                     ;;;^;
          ^^^^^;                    ^^^^^;
        ;;^^^^^^                  ;;"^^^^^
       ;^^#^^^^^   ;;            """"^^^^^   ;;
      ;#######^^;  ^H           """"""""^^;  ^H
     ;#++####+##^; ^^          ""+""#"""""^; ^^
    """+####++#^^;^^           ##++####+""^^;^^
  """""""""+#^^^^^; =;       ";#####%###""^^^^^;
   """"""""""""""""##;;==    ""##o%%oo%%##"""### =;=
    #;;o"""""""""""""""""""   #;;ooooooo%%"""""""===
    #;;oooo%oo"""""""""""""   #;;oooo%oo%%""""""""==;
    #;;%%%%%%%%%####"""""""   #;;%%%%%%%%%####"""""""
          #########DDDD#=;          #########DDDD#=;
          #       #DDDD#=;          #       #DDDD#=;
          #  -.-  #DDDD#=;          #  -.-  #DDDD#=;
          #       #DD*D#=;          #       #DD*D#=;
          #       #DDDD#=           #       #DDDD#=
          #########DDDD#=           #########DDDD#=
          #########DDDD#=           #########DDDD#=
  House 1                    House 2

             ;
           ;;^;
          ;^^^^;
        ;;^^^^^^
      ;;^^#^^^^^   ;;
     ;^#######^^;  ^H
     ##++####+##^; ^^
    """+####++#^^;^^
  """""""""+#^^^^^;   ;
   """"""""""""""""##;;;=
    #;;o"""""""""""""""""""
    #;;ooooooo"""""""""""""
   ;#;%%%%%%%%%%####""""""""
          #########DDDD#=;
          #       #DDDD#=;
          #  -.-  #DDDD#=;
          #       #DD*D#=;
          #       #DDDD#=
          #########DDDD#=
          #########DDDD#=
  House 3

  The end. To see it again: --seed 1 hail toll hay versus hay hail toll versus toll hail hay
