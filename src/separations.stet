// Undoing a separation, which may have taken either business off the map.
