
  House 1: goose pothole
    Lumps: 290 aboard (45 dented, 0 streaked), 26 by the road.
    The door is on top of the house.
    Places that differ: 226 from the neat house.

  House 2: pothole goose
    Lumps: 290 aboard (52 dented, 0 streaked), 26 by the road.
    The door is on top of the house.
    Places that differ: 243 from the neat house, 69 from house 1.

               DDDD                           DDDD
               DDDD                           DDDD
               DDDD                           DDDD
               DD*D                           DD*D
               DDDD                           DDDD
               DDDD                           DDDD
               DDDD                           DDDD
              ^^    HH                       ^^    HH
            ^^^^^^  HH                     ^^^^^^  HH
           ^^^^^^^^ HH                    ^^^^^^^^ HH
         ^^^^^^^^^^^^H                  ^^^^;;^^^^^^H
       ^^^^^^^^^^^^^^^^               ^;;^^;  ;^^^^^^^
     ^^^^^^^^^^^^^^^^^^^^           ^^;  ;;   ;;^^^^^^^^
    ^^^^^^^^;;^^^^^^^^^^^^         ^^;          ;^^^^^^^^
     #;;;;    ;;#########====       ##;;;;    ;;########====
     %%%%%;;;;########  #=====      %%%%%%;;;;##########=====
     %oooo%#       ######=  =      #%oooo%#       ######=# =
    ;%oooo%#  -.-  ######=# =    ###%oooo%#  -.-  ####+#=##=
  ;;;%oooo%#       ##+###=#==   ####%oooo%#       #++#+#=##=#
   ##%oooo%#       ###+##=====  #+##%oooo%#       ######======
   ;;%%%%%%###########+##=====  #+##%%%%%%#########+##+#=#=#==
   ;;;;;;;;;;;;;;;;;;;;;;;;;;;   ;;;;;;;;;;;;;;;;;;;;;;;;;;;;;
  House 1                       House 2

  The end. To see it again: --seed 3 goose pothole versus pothole goose
