
1144542853 13715 7 4 12056
