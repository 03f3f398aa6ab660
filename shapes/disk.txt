                              # # # #
                       # # # #       # # # #
                  # # #                     # # #
               # #                               # #
              #                                     #
           # #                                       # #
          #                                             #
         #                                               #
      # #                                                 # #
     #                                                       #
    #                                                         #
   #                                                           #
    #                                                         #
   #                                                           #
  #                                                             #
 #                                                               #
  #                                                             #
 #                                                               #
#                                                                 #
 #                                                               #
#                                                                 #
 #                                                               #
  #                                                             #
 #                                                               #
  #                                                             #
   #                                                           #
    #                                                         #
   #                                                           #
    #                                                         #
     #                                                       #
      # #                                                 # #
         #                                               #
          #                                             #
           # #                                       # #
              #                                     #
               # #                               # #
                  # # #                     # # #
                       # # # #       # # # #
                              # # # #
