
  House 1: hail stop roundabout hail roundabout hail stop
    Lumps: 179 aboard (61 dented, 0 streaked), 137 by the road.
    The door is out in front, in midair.
    Places that differ: 319 from the neat house.

            o;;;
            oo#;;
             o%#+;;
           oooo%##    #  ;;^#;;;;DD;;D;
         ;%%######DDDD##;#^;DDDDD;D;D;D;*D;
      ;;;o%%###++   D#^#;DD;         ==;;DDD
     ;#o#########   ^D#^;               ;DDD#
    ##+%#       #                        ;;D;
    ##%%#  -.-  #                         =
   ;###%#       #
   ^;##%#       #
   ;#+###########
  #;;+###########
  House 1

  The end. To see it again: --seed 1 hail stop roundabout hail roundabout hail stop
