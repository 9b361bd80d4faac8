id,sex,sire,dam
Viejo,M,,
Indio,M,,
Mora,F,,
Negra,F,,
Overa,F,,
Toro,M,Viejo,Mora
Luna,F,Viejo,Negra
Zaino,M,Indio,Overa
Perla,F,Indio,Negra
Pampa,M,Zaino,Luna
Trueno,M,Toro,Perla
Alba,F,Toro,Luna
Brisa,F,Zaino,Perla
Canela,F,Zaino,Mora
Dalia,F,Toro,
