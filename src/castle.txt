room: The Gatehouse
story: You've brought the printer's proofs to a castle where the orders are written on the floor. Roll that blot into a gap, and see what the servants make of it.
hint: RED describes the gates as well as the doors. A comma before AND would stop it.
solution: llllllllkljjkllllllllljljjjllk
##################################################
##                                    ##        ##
##  @           o,                    dr        ##
##                                    ##        ##
##  OPEN__RED __DOORS __AND __GATES   ####gr######
##                                    ##    ##>>##
##                                    db    gb  ##
##################################################

room: The Drawbridge
story: Two orders have run together, and the servants ignore nonsense. A blot with a tail hatches into a comma, but a round one hatches into a period.
hint: End the first order where it ought to end. Blots can be rolled upward too.
solution: kklllljjllllllllklkhhhhjhkjjlllllllllllllllkkkl
##########################################################
##                                        ~~~~##        ##
##  LOWER __BRIDGES __DISMISS __GUARDS    ~~~~##    >>  ##
##                                        ~~~~##        ##
##        ##                o.            ~~~~####mb######
##  @     ##                              brbr          ##
##        ##                              ~~~~          ##
##########################################################

room: The Scullery
story: The cook wants her blue doors shut, and a later order overrules an earlier one. Not every sentence deserves to be fixed.
hint: A comma in the wrong place turns a whole sentence into nonsense.
solution: klllllljjklllllllllkllljjjjjhhh
################################################
####OPEN__DOORS __AND __GATES ##################
##                                ##          ##
##    @           o,              dr    ##    ##
##                                ##    ##    ##
##      SHUT__BLUE__DOORS         ########gb####
##                                ##    ##    ##
##                                ##>>  db    ##
################################################

room: The Guardroom
story: The captain has put his period on the wrong side of NEVER. Push a mark out of its gap, and it curls up into a blot again.
hint: NEVER has to belong to somebody. Let it be the hounds.
solution: jhhhhhhhjkllllljjhhhhhhhhjhkhhhhkkkhhhhhhh
################################################################
##    ##                                              ##      ##
##>>  mr                                      @       hb      ##
##    ##                                              ##  hr  ##
########DISMISS __GUARDS__NEVER _.DISMISS __HOUNDS##############
########                                              ##      ##
########                                              hr      ##
########                                              ##  hb  ##
################################################################

room: The Kennels
story: The kennel master began so well, and then he went on. If only he had known where to stop.
hint: A period can cut off the tail of a sentence, and leave it as nonsense.
solution: hhhhhhhhkhjjkhhhhhhhhhhhhhh
################################################################
##########################OPEN__GATES ##########################
##      ##    ##                                        ##    ##
##  >>  gr    hb                  o.              @     gb  hr##
##      ##    ##                                        ##    ##
################DISMISS __HOUNDS__AND __SHUT__RED __GATES ######
################                                        ##    ##
################                                        gr  hb##
################################################################

room: The Belfry
story: A bell rings while you or a blot stands on it. One of these two commands will have to wait for the bell, and you choose which.
hint: You can step from the bell to the bridge, but not from the bell to the guard.
solution: lllllllllllllllkljjhhhjjjhjjlllllllll
################################################################
##                                                            ##
##    @                   o.                                  ##
##                                                            ##
##  LOWER __BRIDGES __IF__BELLS __RING__DISMISS __GUARDS      ##
##                                                            ##
##                            er                              ##
##~~~~~~~~~~~~~~~~~~~~~~~~~~~~bb~~~~~~~~~~~~~~~~~~~~~~~~~~~~~~##
##~~~~~~~~~~~~~~~~~~~~~~~~              mr      >>##~~~~~~~~~~##
################################################################

room: The Long Gallery
story: The doors are waiting for the bell, and the bell is behind the doors. The household has been stuck like this since Tuesday.
hint: A condition doesn't reach back past a comma and an AND. Then ring with a blot.
solution: klllllllllljljhhhhkhjhhhhjjljjjlllllkhhhhhkklllllllllllllllllljjjllll
##############################################################
##                                                          ##
##  @                   o,                                  ##
##                                                          ##
##  OPEN__DOORS __AND __LOWER __BRIDGES __IF__BELLS __RING  ##
##                                                          ##
##########db##############################~~~~br~~~~~~~~~~~~##
##                        ################~~~~br~~~~~~~~~~~~##
##      ##    o,      eb  ################~~          >>  ~~##
##                        ################~~~~~~~~~~~~~~~~~~##
##############################################################

room: The Watchtower
story: Nobody can reach the lookout on his island, except in writing. One guard at his post is enough to count as watching.
hint: Free the gates from the condition, fetch the comma, and send the lookout home.
solution: klllllljljhkhjkkklllllllllllllllkllljhhhhhhhhhhhjhkjjjlljjlllllllllllllllllkk
######################################################################
##                                        ##          ##~~~~######~~##
##  DISMISS __RED __HOUNDS__AND __GUARDS  ##          ##~~~~##mb##~~##
##                                        gb    o,    ##~~~~######~~##
##                                        ##          ##~~~~~~~~~~~~##
##  @           o.                        ################~~~~      ##
##                                                        ~~~~  >>  ##
##OPEN__GATES __UNLESS__GUARDS__WATCH __LOWER __BRIDGES   ~~~~##gr####
##                                                        brbr      ##
##                                                        ~~~~      ##
######################################################################

room: The Portcullis
story: Raising a gate opens it, and raising a bridge does quite the opposite. There's no spare ink here, but not every comma is earning its keep.
hint: Without its comma, the second order raises only the red bridges.
solution: kkllllkkllllllljjjjkkkklllllllllljjjlllllkkk
##############################################################
######LOWER __BRIDGES ########################################
##                                          ##  ~~~~~~      ##
##                                          gr  ~~~~~~  >>  ##
######RAISE __RED __GATES _,AND __BRIDGES ####  ~~~~~~      ##
##                                          ##  ~~~~~~##hb####
##                                          ##  bbbbbb      ##
##  @                                       ##  ~~~~~~##mb####
##  DISMISS __RED __GUARDS__AND __HOUNDS    ##  ~~~~~~      ##
##                                          ##  brbrbr      ##
##############################################################

room: The Armory
story: Three faulty orders, and only two blots. Work out your way to the stairs before you spend them.
hint: You can do without the bridges and the blue gates. Go in by the blue door.
solution: kllllkkkllllllkljjllljjhhhjjllllllllllllllllklkkkkkklllllljjjh
############################################################################
##                                              ~~~~    ##      ##        ##
##  OPEN__RED __DOORS __AND __GATES             brbr    gb      hr        ##
##                                              ~~~~    ##      ########  ##
##                o,                            ############hb####        ##
##                                              ##      ##      ##    >>  ##
##  DISMISS __BLUE__GUARDS__AND __HOUNDS        dr      gb      mr        ##
##                                              ############gr########db####
##  @                     o.                    ##      ##      ~~~~      ##
##                                              db      hr      bbbb      ##
##LOWER __BRIDGES __NEVER __OPEN__BLUE__DOORS   ##      ##      ~~~~      ##
############################################################################

room: The Postern
story: You'll need this comma twice. The servants may be literal, but they have never yet shut a gate on anyone, or on any blot.
hint: When the comma has opened the gates, keep pushing.
solution: llllllllkljjjjjjhjllkljllllllljlllllkkkh
######################################################
##                                            ########
##  @       o,                                ########
##                                            ########
####OPEN__RED __DOORS __AND __GATES ######gb##########
######################gb################      ##    ##
##                                            ##>>  ##
##                                            ##    ##
##                                            ####hb##
##  DISMISS __RED __GUARDS__AND __HOUNDS            ##
##                                            ########
######################################################

room: The Buttery
story: Doors or bridges, says the butler, and never both. A comma is no use to his sentence, but ink is good for more than writing.
hint: Open the door and leave the spare blot in the doorway. Then move the period.
solution: lllllkljjlllljjjllllllllkhhhhhhhhhhhhkjhhhhkklllllllkljlllljjjllllllkkkkllllll
##############################################################
##                                        ##      ~~~~      ##
##  @       o.                            ##      brbr  >>  ##
##                                        ##      ~~~~      ##
##  OPEN__DOORS __NEVER __LOWER __BRIDGES ##      ~~~~########
##                                        ##      ~~~~########
##                            o,          db      ~~~~########
##                                        ##      ~~~~########
##############################################################

room: The Throne Room
story: The Queen is just past the steward's masterpiece. Four things need doing and you have three blots, so one of them will have to work twice.
hint: Ring the bell with a comma, which frees the other. The period is for the gates.
solution: lllljlkklllkkkkllllllllllllllkhhkhjljhhhkhjjhjlkljjjjhjlkljkkhkkkklljllllkhhhhhhjjjjhhhhhhhhhhhhkkkkhkllllljlkjjjlljjjjlllllllllllllllllllllkkhkk
############################################################################
##DISMISS __RED __GUARDS__AND __HOUNDS####            ########~~~~######~~##
##                                      ##  o.    eb  ########~~~~##mb##~~##
##                            o,        db            ########~~~~######~~##
##                                      ##            ########~~~~~~~~~~~~##
##                                      ######################~~    >>    ##
##OPEN__DOORS __AND __LOWER __BRIDGES __IF__BELLS __RING####~~~~####gr######
##                                                          ~~~~##        ##
##  @     o,                                                ~~~~######hb####
##                                                          brbr          ##
##SUMMON__HOUNDS__UNLESS__GUARDS__WATCH __OPEN__GATES ######~~~~          ##
############################################################################
