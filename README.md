# When a Crib Opens

An HTTP service, on Postgres, that follows children moving up through a daycare's rooms to find the
earliest date on which a new baby can be promised a place.
