marca = hsl(173 58% 47%)
sombra = #00000040
cartão = linear-gradient(to right, #32bcad, white 70%, #004d40)
