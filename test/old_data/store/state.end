
1431911931 9675 24 2 4786
