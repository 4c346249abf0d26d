
  House 1: roundabout toll thumb goose pothole
    Lumps: 277 aboard (63 dented, 0 streaked), 39 by the road.
    The door is on top of the house.
    Places that differ: 328 from the neat house.

  House 2: pothole goose thumb toll roundabout
    Lumps: 272 aboard (70 dented, 0 streaked), 44 by the road.
    The door is on top of the house.
    Places that differ: 322 from the neat house, 311 from house 1.

                                DD
                              DDD
                               DD
                                DD
      ^       DD^                DDDD
     ^^D        ^^                 ^^         D
   D^#^DD       ^^^                ^^^^       D
   D^^^D*       ^#^              ^^^^^;       D
   D^#^DD       ^^^           ^^^;;;;      DDDD
    ^^DDDDDDD    =^^         ;;   ^;      DD
   ^#^DD DDDD   ##=H         %   ;^     D*D
   ^#^D  DD     ##==         ;%%% ;^     DH
   #^^^         H+ H        ;;%o=^^      ;DH
   #^^^;       ;+# ^        ;;##H^^^^# #===;D ===
    ^#^;       ;H##   =      #;;;;^### ###==; ##==#
    ;^#^      ;^^^^  === =     %;;^^^### +###=;;====
    ##^+;     ;===%^^^^===    %;^^^^### #+#;;=+;;#==
   ^^####     ####=%##^^^=  ;^^^^^### +##+;;;#^;;;
  ^;;;#;    ;;% %oooo%^===  ;;^^##;## +###;+#;#===
       ;;;;;#####%ooo%^;        ;;;;#####;;#%##;
       ##       #ooo%#%;        #       #;;%%o##
    ;#%%#  -.-  #%ooo##;        #  -.-  ##;%oo%o
  ;^;#%##       #%o%%+#;        #       #+%%oooo
  ^^%%o##       #%%##++#        #       #;%oooo
  ;;%%%##########%%#+##=        #########;%oo%o
   ;;;;;;;;;;;;;;;;;;;;;;       ;;;;;;;;;;;%%;%
  House 1                   House 2

  The end. To see it again: --seed 7 roundabout toll thumb goose pothole versus pothole goose thumb toll roundabout
