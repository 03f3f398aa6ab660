# # # # # # # # # # # # # # # # # # # # # # # # # # # # # #
 #                                                       #
#                                                         #
 #                                                       #
#                                                         #
 #                                                       #
#                                                         #
 #                                                       #
#                 # # # # # # # # # # # # # # # # # # # # #
 #               #
#               #
 #               #
#               #
 #               #
#               #
 #               #
#               #
 #               #
#               #
 #               # # # # # # # # # # # # # # # # # # # # #
#                                                         #
 #                                                       #
#                                                         #
 #                                                       #
#                                                         #
 #                                                       #
#                                                         #
 #               # # # # # # # # # # # # # # # # # # # # #
#               #
 #               #
#               #
 #               #
#               #
 #               #
#               #
 #               #
#               #
 #               #
#                 # # # # # # # # # # # # # # # # # # # # #
 #                                                       #
#                                                         #
 #                                                       #
#                                                         #
 #                                                       #
#                                                         #
 #                                                       #
# # # # # # # # # # # # # # # # # # # # # # # # # # # # # #
