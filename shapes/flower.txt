                                            # # # #                                                             # # # #
                                         # #       # #                                                       # #       # #
                                      # #             # #                                                 # #             # #
                                     #                   # #                                           # #                   #
                                    #                       # #                                     # #                       #
                                   #                           #                                   #                           #
                                    #                           # #                             # #                           #
                                   #                               #                           #                               #
                                    #                               # #                     # #                               #
                                   #                                   #                   #                                   #
                                    #                                   #                 #                                   #
                                   #                                     # #           # #                                     #
                                    #                                       #         #                                       #
                                   #                                         # # # # #                                         #
                                    #                                                                                         #
                                     #                                                                                       #
                                    #                                                                                         #
                                     #                                                                                       #
                                      #                                                                                     #
                                     #                                                                                       #
                                      #                                                                                     #
                                       #                                                                                   #
                                        #                                                                                 #
                                       #                                                                                   #
                                        #                                                                                 #
                                         #                                                                               #
                                        #                                                                                 #
                                       #                                                                                   #
                                      #                                                                                     #
                                 # # #                                                                                       # # #
                          # # # #                                                                                                 # # # #
                     # # #                                                                                                               # # #
                # # #                                                                                                                         # # #
             # #                                                                                                                                   # #
          # #                                                                                                                                         # #
       # #                                                                                                                                               # #
    # #                                                                                                                                                     # #
   #                                                                                                                                                           #
  #                                                                                                                                                             #
 #                                                                                                                                                               #
  #                                                                                                                                                             #
 #                                                                                                                                                               #
  #                                                                                                                                                             #
 #                                                                                                                                                               #
  #                                                                                                                                                             #
   #                                                                                                                                                           #
    # #                                                                                                                                                     # #
       # #                                                                                                                                               # #
          # #                                                                                                                                         # #
             # #                                                                                                                                   # #
                # # #                                                                                                                         # # #
                     # # #                                                                                                               # # #
                          # # # #                                                                                                 # # # #
                                 # # #                                                                                       # # #
                                      #                                                                                     #
                                       #                                                                                   #
                                        #                                                                                 #
                                         #                                                                               #
                                        #                                                                                 #
                                       #                                                                                   #
                                        #                                                                                 #
                                       #                                                                                   #
                                      #                                                                                     #
                                     #                                                                                       #
                                      #                                                                                     #
                                     #                                                                                       #
                                    #                                                                                         #
                                     #                                                                                       #
                                    #                                                                                         #
                                   #                                         # # # # #                                         #
                                    #                                       #         #                                       #
                                   #                                     # #           # #                                     #
                                    #                                   #                 #                                   #
                                   #                                   #                   #                                   #
                                    #                               # #                     # #                               #
                                   #                               #                           #                               #
                                    #                           # #                             # #                           #
                                   #                           #                                   #                           #
                                    #                       # #                                     # #                       #
                                     #                   # #                                           # #                   #
                                      # #             # #                                                 # #             # #
                                         # #       # #                                                       # #       # #
                                            # # # #                                                             # # # #
