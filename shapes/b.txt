  # # # # # # # # # # # # # # # # # #
 #                                   # # #
  #                                       #
 #                                         # #
  #                                           #
 #                                             #
  #                                             # #
 #               # # # # # # # # #               #
  #             #                 # #             #
 #             #                     #             #
  #             #                     #             #
 #             #                       #             #
  #             #                       #           #
 #             #           x             #           #
  #             #                       #           #
 #             #                         #         #
  #             #                       #           #
 #             #                       #           #
  #             #                   # #           #
 #               # # # # # # # # # #             #
  #                                             #
 #                                             #
  #                                           #
 #                                             #
  #                                             # #
 #                                                 #
  #                                                 # #
 #               # # # # # # # # # # #                 #
  #             #                     # #               #
 #             #                         # #             #
  #             #                           #           #
 #             #                             #           #
  #             #                           #             #
 #             #                             #           #
  #             #             x               #           #
 #             #                             #             #
  #             #                             #           #
 #             #                             #           #
  #             #                           #             #
 #             #                         # #             #
  #             #                       #               #
 #               # # # # # # # # # # # #               #
  #                                                   #
 #                                                   #
  #                                                 #
 #                                               # #
  #                                             #
 #                                         # # #
  #                                   # # #
 # # # # # # # # # # # # # # # # # # #
