                                    # # # # # # # #
                             # # # #               # # # #
                          # #                             # #
                       # #                                   # #
                    # #                                         # #
                 # #                                               # #
              # #                                                     # #
             #                                                           #
            #                                                             #
         # #                                                               # #
        #                                                                     #
       #                           # # # # # # # # #                         # #
      #                       # # #                 # # #                 # #
     #                       #                           #               #
    #                     # #                             # #         # #
   #                     #                                   #     # #
  #                     #                                     # # #
   #                   #                                       #
  #                   #
 #                   #
#                   #
 #                 #
#                 #
 #                 #
#                 #
 #               #
#                 #
 #                 #
#                 #
 #                 #
#                   #
 #                   #
  #                   #
   #                   #                                       #
  #                     #                                     # # #
   #                     #                                   #     # #
    #                     # #                             # #         # #
     #                       #                           #               #
      #                       # # #                 # # #                 # #
       #                           # # # # # # # # #                         # #
        #                                                                     #
         # #                                                               # #
            #                                                             #
             #                                                           #
              # #                                                     # #
                 # #                                               # #
                    # #                                         # #
                       # #                                   # #
                          # #                             # #
                             # # # #               # # # #
                                    # # # # # # # #
