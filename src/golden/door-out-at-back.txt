
  House 1: goose hay roundabout bridge
    Lumps: 277 aboard (40 dented, 53 streaked), 39 by the road.
    The door is out at the back, in midair.
    Places that differ: 294 from the neat house.

      ^HH^^
     ^HHH==^
    "^=#^#%
   ==#^^=
   ^^^^^^#
  DD"^^^^^^
   D""^^^^^^=
   D*"^^^^#^^^%^
    D"D^^^"#^^"^^;%
    DDDD^^"""#="D^""^%#
     ^D%"%o#""o"""D=DDD"
      ^;;""%%"%DDDDDD;;;;;""""
      ^^""DD;;;######D%oo%^====
      ^^""#D#       #%oo%;%  =
      ^^""###  -.-  #D%oo;;  =
      ^^""###       #%oo%""  =
      ^^""";#       #%oo;""^===
      ^^""";#########%o%""" = =
      ^^"";%#########%%""^^^===
  House 1

  The end. To see it again: --seed 1 goose hay roundabout bridge
