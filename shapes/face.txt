                            # # # # # # # # #
                       # # #                 # # #
                  # # #                           # # #
                 #                                     #
              # #                                       # #
             #                                             #
          # #                                               # #
         #                                                     #
        #                                                       #
       #                                                         #
      #             # # # #                   # # # #             #
     #           # #       # #             # #       # #           #
    #           #             #           #             #           #
   #             #           #             #           #             #
  #             #     x       #           #     x       #             #
   #             #           #             #           #             #
  #               #         #               #         #               #
 #                 # #   # #                 # #   # #                 #
  #                   # #                       # #                   #
 #                                                                     #
#                                                                       #
 #                                                                     #
  #                                                                   #
 #                                                                     #
  #           # # #                                   # # #           #
   #         #     # #                             # #     #         #
  #           #       # #                       # #       #           #
   #           #         # #                 # #         #           #
    #           #           # # # # # # # # #           #           #
     #           #                                     #           #
      #           #                 x                 #           #
       #           #                                 #           #
        #           # #                           # #           #
         #             # #                     # #             #
          # #             # # #           # # #             # #
             #                 # # # # # #                 #
              # #                                       # #
                 #                                     #
                  # # #                           # # #
                       # # #                 # # #
                            # # # # # # # # #
