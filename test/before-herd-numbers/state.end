
3204667989 2513 8 2 1998
