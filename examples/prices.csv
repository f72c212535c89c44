product,price
knuckle,8.90
short loin,17.00
silverside,8.40
sirloin,12.50
strip steak,31.00
striploin,25.20
t-bone steak,21.50
tenderloin,44.00
topside,9.80
trim 50CL,2.10
trim 80CL,5.20
trim 90CL,6.60
