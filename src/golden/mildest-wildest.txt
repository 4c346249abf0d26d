
  House 1: hay stop toll bridge
    Lumps: 299 aboard (29 dented, 60 streaked), 17 by the road.
    The door is out in front, in midair.
    Places that differ: 367 from the neat house.

  House 2: stop hay toll bridge
    Lumps: 296 aboard (43 dented, 73 streaked), 20 by the road.
    The door is on the ground floor, of all places.
    Places that differ: 319 from the neat house, 235 from house 1.

  House 3: hay toll stop bridge
    Lumps: 299 aboard (32 dented, 57 streaked), 17 by the road.
    The door is out in front, in midair.
    Places that differ: 373 from the neat house, 78 from house 1.

      ^^^^H
    ^^^^^^HH
    ^^^^^^H
   ^^^^^^
  ^^^^^^^^
  ^^""^^^^^^
  """"^"^^^^^^
   "+""""^^^^^^H
    ##+"""""^^^^^HH
    ###"##"""^"^^^^^^^^
     #+##%####+#"""""^"^
      ";;;;;;;;;;;"""";;;;
      ;;oooooooo%%""""""""D   DDDDDD""#""""
      #;;oooo%oo%%"""""""DDDDDDDD ;;#=#=#==""""
      #;;%%%%%%%%%####"" DDDD*D          =======
            #########   DDDD                =====
            #       #    DD                  ====
            #  -.-  #     D                   =
            #       #
            #       #
            #########
            #########
  House 1

     ^^^^^^^H
     ^^^^^^HH
    ^^^^^^^HH
   ^^^^"^^^
  ^^^###^^#^^
  ^^^^^^^^^^"^^
  ^"""""^^"^^^^HH
   ""#"""""^^^^^^^^
   ###++""#""^""^^^^"^
    ####"#%###""+^""^^^^^
     o#%#%o#o#oo#%%##"%"""
     ;o#;;;;;;;;;;;""""""""""""""""""""""""""""
      ;#;;%%%%%%%%%####""""""  ""         """"""
        oooo%#########DDDD#                   ===
             #       #DDDD                     ==
             #  -.-  #DDDD
             #       #DD*D
             #       #DDDD
             #########DDDD
             #########DDDD
  House 2

      ^^^^^
    ^^^^^^HH
    ^^^^^^H
   ^^^^^^
  ^^^^^^^^
  ^^^"^^^^^^
  ^^^^^"^^^^H^
   ^#"""^^"^^^^H
    """+""""^"^^^HH
    "#"++""#""""^^^"^^^
     ######%#####"#"+^"^
      "";;;;;;;;;;;""";;;;
       #;;ooooooo%%""""""DD   DDDD"""#"="==
      #;;ooooooo%%"""""""DDDD*DDD;;D##=#=""===
     ;#;%%%%%%%%%%####""DDDDDDD#         ==="===
            #########   DDDDD               =;""=
            #       #     D                  =;"
            #  -.-  #                         ;
            #       #
            #       #
            #########
            #########
  House 3

  The end. To see it again: --seed 1 hay stop toll bridge versus stop hay toll bridge versus hay toll stop bridge
