fault,weight
bus_open,700
b_bad_memory,1000
a_babbling,600
healthy,1000000
