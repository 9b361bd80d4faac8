id,capacity
Pampa,2
Trueno,2
