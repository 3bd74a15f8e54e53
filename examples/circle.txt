# Three administrators each remove the next, and one of them crashes before anyone hears of it.
peers ann bob cy

ann invites bob
ann promotes bob
ann invites cy
ann promotes cy
sync

split ann | bob | cy
ann removes bob
bob removes cy
cy removes ann
crash ann

# Without ann's action there's no circle: bob's removal of cy saves ann.
heal
sync
show

restart ann
sync
