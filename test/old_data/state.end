
1571856480 10290 28 2 3838
