fault,recovery,a_heartbeat,b_heartbeat,outputs_differ,bus_timeout,low_voltage
healthy,none,0,0,0,0,0
a_halted,switch_off_a,1,0,?,0,0
b_halted,switch_off_b,0,1,?,0,0
a_bad_memory,switch_off_a,?,0,1,0,0
b_bad_memory,switch_off_b,0,?,1,0,0
a_babbling,switch_off_a,0,?,?,1,0
bus_open,use_spare_bus,?,?,?,1,0
a_power_short,switch_off_a,1,?,?,?,1
battery_weak,shed_load,?,?,0,0,1
