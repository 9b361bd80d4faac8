group,bull
Norte,Toro
Norte,Pampa
Norte,Indio
