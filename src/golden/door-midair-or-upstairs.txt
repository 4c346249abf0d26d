
  House 1: stop stop
    Lumps: 306 aboard (6 dented, 0 streaked), 10 by the road.
    The door is out in front, in midair.
    Places that differ: 197 from the neat house.

  House 2: toll toll
    Lumps: 310 aboard (18 dented, 0 streaked), 6 by the road.
    The door is upstairs.
    Places that differ: 360 from the neat house, 377 from house 1.

                                                          ^^
                                                          ^^   HH
                                                         ^^^   HH
                                                      ^^^^^^^^ HH
                                                      ^^^^^^^^^^H
                                                    ^^^^^^^^^^^^^^
                 ^^                                ^^^^^^^^#^^^^^^
               ^^^^^^                             ^^^^^^^^##^^^^^^^^
              ^^^^^^^^                           ^^^^^#^^^+#^#####^^=
          ^^^^^^^^^^^^H                          ^^#######+####++###^
        ^^^^^^^^^^^^^^^                          ##++####+#%###++###=
      ^^^^^^^^^^^^^^^^                          ^##++####+%%########==
   ^^^^^^^^^^^^^^^^^^                          ^^#####%###%%#DDD#=##==
    ################                            ###;%oo%%%%DDDDDD#=;===
    ###++####++####+D#D+######^#^#^^^=^^#^      #;;ooooooo DDDDD##=;;==
  ###++####++####++#DDDDDDD#;;;;##;#===^===     #;;oooooooDDD*DDD#==;===
  #################DDDDD*DD;         =======   ;#;%%%%%%%%DDDDDDD##==
  %%%%%%#########  DDDDDDDD           ======#         ;########
  %oooo%#       #   DDD                  ====         ;       #
  %oooo%#  -.-  #                         =           ;  -.-  #
  %oooo%#       #                                     ;       #
  %oooo%#       #                                     ;       #
  %%%%%%#########                                     ;########
  %%%%%%#########                                     ;########
  House 1                                      House 2

  The end. To see it again: --seed 1 stop stop versus toll toll
