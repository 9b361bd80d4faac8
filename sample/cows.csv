id
Alba
Brisa
Canela
Dalia
