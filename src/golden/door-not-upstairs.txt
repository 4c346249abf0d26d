
  House 1: toll stop hail stop stop
    Lumps: 253 aboard (52 dented, 0 streaked), 63 by the road.
    The door is out in front, in midair.
    Places that differ: 344 from the neat house.

                    ;;;;;
                  ^^^^^
                ;;^^^^^;
             ;;;^#^^^^
          ;#######^^^
         ;#++####+##
         ##++####++
      ;####%###+#^^
     ;##;%oo%%%###
     #;;ooooooo%%#+#^^#^^;^D^;D^DD^^^;D*;D
  ;;;ooooooo%%###  ^###^+^^#;D;DD;D^D;;DDDD
  #;%%%%%%%%%%###  #++###D#^         ==;;;;#
        #########  ###D#DDDD          DD=;=;;
        #       #   #DD                  =;=;D
        #  -.-  #                         ;D
        #       #
        #       #
        #########
        #########
  House 1

  The end. To see it again: --seed 1 toll stop hail stop stop
