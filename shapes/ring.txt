                            # # # # # # # # # # # #
                         # #                       # #
                    # # #                             # # #
                   #                                       #
                # #                                         # #
             # #                                               # #
            #                                                     #
           #                                                       #
          #                                                         #
         #                                                           #
        #                         # # # # # #                         #
       #                     # # #           # # #                     #
      #                     #                     #                     #
     #                   # #                       # #                   #
    #                   #                             #                   #
   #                   #                               #                   #
  #                   #                                 #                   #
   #                 #                                   #                 #
  #                 #                                     #                 #
   #                 #                                   #                 #
  #                 #                                     #                 #
 #                 #                   x                   #                 #
  #                 #                                     #                 #
   #                 #                                   #                 #
  #                 #                                     #                 #
   #                 #                                   #                 #
  #                   #                                 #                   #
   #                   #                               #                   #
    #                   #                             #                   #
     #                   # #                       # #                   #
      #                     #                     #                     #
       #                     # # #           # # #                     #
        #                         # # # # # #                         #
         #                                                           #
          #                                                         #
           #                                                       #
            #                                                     #
             # #                                               # #
                # #                                         # #
                   #                                       #
                    # # #                             # # #
                         # #                       # #
                            # # # # # # # # # # # #
