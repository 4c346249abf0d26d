
  House 1: hay stop bridge roundabout thumb stop bridge
    Lumps: 280 aboard (78 dented, 57 streaked), 36 by the road.
    The door is out in front, in midair.
    Places that differ: 359 from the neat house.

        ^H
    ^^"^^%D
   ^^;";^%
   ^^";%
  ^^^;;
  ^^^;""%
  ^^^^;%%%D
   ^^"%%oD%D#
    #"";;oDD##D"
    ^"";o;;;%%D"D#"";
     ^H^;"""";""""""""#
     #;;;"""";;;;;;;; ;;D;;;;DDDD;DD;DD*;;""""D
     ^^^^"""##%%%%o%oDDD%%o"D";         =======#
     ^^^"""#########  #%##"#DD;          =D=====
     ^^^"""#       #   +#+#                D===="
     ^^""+##  -.-  #                        #="
     ^""####       #
     ^""####       #
     ^"#############
     ""+%%%#########
  House 1

  The end. To see it again: --seed 1 hay stop bridge roundabout thumb stop bridge
