// Blends one rectangle of pixels onto another, in place.
