
  House 1: bridge toll stop hay pothole roundabout goose thumb bridge
    Lumps: 250 aboard (77 dented, 86 streaked), 66 by the road.
    The door is on top of the house.
    Places that differ: 348 from the neat house.

        DD
    ;DDDD*D
   ^^^DDD#
   ^^"^D
  ^^^^;"
  ^^^^^^;
  ^^^^^^""D
   ^^^^^^^D;D
   "^^^D"^^DDDDD
    ""^;^"^"^DD""D"""
     ^;;;^^;#;"""^D"DD"
    "";;;o^;;^;;"""""         """"""";";";"";
     ^^;;;;;;D;" ;";""%       "         =;=;
           ##;;;;###          "
           #       #         ""
        #^"#  -.-  #o%"     ""
      ##+^##       #"""%"  ""
      ;#+#%#       #""%"+;;"
      ###+%#########""""+;^
      +##%%;;;;;;;;;%%##+;^
  House 1

  The end. To see it again: --seed 2 bridge toll stop hay pothole roundabout goose thumb bridge
