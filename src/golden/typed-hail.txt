
  House 1: bridge hail roundabout
    Lumps: 263 aboard (40 dented, 0 streaked), 53 by the road.
    The door is upstairs.
    Places that differ: 271 from the neat house.

        ;
       ^;
    ;^^;
   ^^^;
   ^^^;;
  ^^^^^^^
    ^^^^^^
       ^^^^^=%===
         ^^====DD#####
         #;;;=###DDDDD#%
        #;;#;;+#D*DDDDD%o%
      #^#;#+DDDDDDD%%%%o%#
      ^;;;###DDDDD%D%oooo%#;;
      ;;;;###########%ooo%#==;
      ;;;;###       #ooo%#%  =
      ;^;##D#  -.-  #%ooo#%  =
      ;^;#+##       #%o%%+%  =
      ^^;++##       #%%##+##==;
      ^;#+###########%%#+## = =
      ;;#################;+;===
  House 1

  The end. To see it again: --seed 3 bridge hail roundabout
