
  House 1: hay goose stop thumb bridge
    Lumps: 282 aboard (55 dented, 55 streaked), 34 by the road.
    The door is out in front, in midair.
    Places that differ: 299 from the neat house.

    H^H^^
   ^^^^H
  ^^^^
  ^^^^
  ^^^^
  "^^^^^
   "^^^^;H
    "^^;^^^^^
    ""^^^^^^^^^HHH
     "^""^;^^^^^^^^^^^
    """"""""^;""""""       ;;D
    ^#;  ""   """"""""   ;;DDDDD"D##"""""
    ;          """"""""DDDD*DDD;D;#=#=#==""""
    #;;;;    ;;#####"""DDDDD#D         =======
    %%%%%;;;;###### ^^DDDDD               =====
    %oooo%#       #  ##"D"                 ====
    %oooo%#  -.-  #                         =
    %oooo%#       #
    %oooo%#       #
    %%%%%%#########
    %%%%%%#########
  House 1

  The end. To see it again: --seed 2276 hay goose stop thumb bridge
