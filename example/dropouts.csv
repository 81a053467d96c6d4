sample,a_heartbeat,b_heartbeat,outputs_differ,bus_timeout,low_voltage
orbit_7,?,0,0,0,0
orbit_8,?,0,1,0,0
