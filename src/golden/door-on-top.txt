
  House 1: pothole pothole bridge toll
    Lumps: 298 aboard (63 dented, 0 streaked), 18 by the road.
    The door is on top of the house.
    Places that differ: 345 from the neat house.

  House 2: roundabout thumb
    Lumps: 307 aboard (18 dented, 0 streaked), 9 by the road.
    The door is on top of the house.
    Places that differ: 283 from the neat house, 348 from house 1.

        D
        ^
        D
        *                             ^         H
       DDDD^H^                       ^^         ^^
        DD^^^H%                     ^=^         ^^^
       DD^^^^^H^                    ^#^         H=H
       D^^^;;;^^                   ^#^^         ^H=^
       D^;;^^%;;H                  ###^         H==^
     DDD^^^^^%%%^                  ###^         ^D==
     DD^;^^^^#o%;                  #^^           #D=
    DDD ^^^^#%oo%^                ^#^^          ^DD##
    DDD;^^###%ooo;        ==      #^^^^         ^^*DD
     DD ^^^##%ooo        =^^      +^^^^         =%^^^^
     DD ^^^+#%ooo%      ^==^^     #^^^^;       ;#=%##^^^
      ^;^^^###ooo%      ##=#^      ###^;       DD##%%###
       ;^^^+##o%%%     ======^     #^^^#;;   DDDDD%o%##
       ^^^#;;%%;%%H^H^H^;#;;=;   #^^##+DDDDDDD;%%%o%^===
  ^^^^#;;;;;;;;;;;;;;;;;;;;;;;;  ^^^####DDDDD%D%oooo%^===
            ##############=;     ^^^############%ooo%^====
            #       ######=;     ^^^####       #ooo%#%  =
            #  -.-  ####+#=;     ^^###D#  -.-  #%ooo##  =
            #       #++#+#=;     ^^##+##       #%o%%+#  =
            #       ######=      ^^#++##       #%%##++^===
            #########+##+#=      ^##+###########%%#+## = =
            ;;;;;;;;;;;;;;;      ^###################^^===
  House 1                        House 2

  The end. To see it again: --seed 1 pothole pothole bridge toll versus roundabout thumb
