fault,a_outvoted,a_memory_check,b_memory_check,bus_traffic
price,900,40,45,25.50
healthy,0,0,0,0
a_halted,1,?,0,0
b_halted,0,0,?,0
a_bad_memory,1,1,0,0
b_bad_memory,0,0,1,0
a_babbling,1,?,0,1
bus_open,0,0,0,0
a_power_short,?,?,?,0
battery_weak,?,?,?,0
