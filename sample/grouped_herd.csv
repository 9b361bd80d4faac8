id,sex,sire,dam
Toro,M,,
Pampa,M,,
Indio,M,,
Mora,F,,
Luna,F,Norte,Mora
