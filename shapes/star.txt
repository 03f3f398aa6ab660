                                            #
                                           # #
                                            #
                                           # #
                                          #   #
                                         #     #
                                        #       #
                                       #         #
                                      #           #
                                     #             #
                                      #           #
                                     #             #
                                    #               #
                                   #                 #
                                  #                   #
                                 #                     #
                                #                       #
                               #                         #
                        # # # #                           # # # #
         # # # # # # # #                                         # # # # # # # #
# # # # #                                                                       # # # # #
 #                                                                                     #
  #                                                                                   #
   # #                                                                             # #
      #                                                                           #
       # #                                                                     # #
          #                                                                   #
           # #                                                             # #
              #                                                           #
               # #                                                     # #
                  #                                                   #
                   # #                                             # #
                      #                                           #
                       #                                         #
                      #                                           #
                     #                                             #
                      #                                           #
                     #                                             #
                    #                                               #
                     #                                             #
                    #                                               #
                   #                                                 #
                    #                     # # #                     #
                   #                   # #     # #                   #
                  #                 # #           # #                 #
                   #             # #                 # #             #
                  #           # #                       # #           #
                 #         # #                             # #         #
                  #     # #                                   # #     #
                 #   # #                                         # #   #
                # # #                                               # # #
               # #                                                     # #
