id,bull
Alba,
Brisa,-
Canela,Pampa
Dalia,
