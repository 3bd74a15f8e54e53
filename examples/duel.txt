# Two administrators remove each other while they're disconnected.
peers ann bob cy

ann invites bob
ann promotes bob
sync
bob invites cy      # ann sees this before she removes bob, so it's kept.
sync

split ann | bob cy
ann removes bob
bob removes ann
bob promotes cy
sync
cy invites dee      # This depends on bob's promotion of cy.
sync
show

heal
sync
