sample,a_heartbeat,b_heartbeat,outputs_differ,bus_timeout,low_voltage
launch,0,0,0,0,0
orbit_12,1,0,1,0,0
orbit_40,0,0,1,0,0
eclipse,0,1,?,0,0
flare,1,1,0,0,0
