# neighbors

Finds which hardware address owns a network address, and parks packets while it asks.
